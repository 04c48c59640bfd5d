// Lists every place where the library has some runs, without reading its text.
//
// The automaton only knows where a run is first. But any later place of a long run lies inside one
// of the repeats that are saved as suffix links, and that repeat's source has an earlier place. So
// one pass over the repeats finds them all.
import ./automaton { Automaton, Repeat }
import ./branches { long_length }
import ./library { Library }
import ./spans { Span }
import ./storage { Unreadable }

// The run that's numbered `run` ends here.
data Place { end: u32, run: u32 }

const block_words = 256

// `places` is in order of their ends. For each block of the text, `blocks` has the first of them
// that doesn't end before it.
pub type Occurrences { lengths: List<Int>, places: List<Place> = [], blocks: List<u32> = [] }

pub fn Occurrences.empty() -> Occurrences { Occurrences { lengths: [] } }

// Returns where the text's words from..to first have this run.
pub fn Occurrences.find(self, run: Int, from: Int, to: Int) -> Size? {
  for place in @places[@first_after(from + @lengths[run] - 1)..] {
    if place.end > to { break }
    if place.run == run { return @start_of(place) }
  }

  none
}

// `found` has all of the places that end by position `done`.
type Sweep { found: Occurrences, steps_left: Int, done: Int = 0 }

data TooMany {}

// `firsts` says where each run is first. Repetitive text may have many runs at every word, so this
// gives up after looking at `max_steps` repeats and places.
pub fn of(approved: Library, graph: Automaton, firsts: [Span], max_steps: Int) -> Occurrences? {
  require firsts.all(first => first.length() >= long_length)

  lengths = firsts.map(first => first.length())
  var sweep = Sweep { found: Occurrences { lengths }, steps_left: max_steps }
  var waiting =
    List.filled_by(firsts.size, run => Place { end: u32(firsts[run].end), run: u32(run) })
  waiting.sort_by_int(place => -Int(place.end))
  graph.each_repeat(approved.saved, repeat => {
    if not (0 <= repeat.source < repeat.start < repeat.end <= approved.text_size) {
      fail Unreadable.damaged
    }

    sweep.take_step()
    while waiting.last()?.end is some(end) and end <= repeat.end {
      sweep.copy_until(end, repeat)
      sweep.found.add(waiting.remove(waiting.size - 1))
    }

    sweep.copy_until(repeat.end, repeat)
  }) catch TooMany(_) {
    return none
  }

  for first in waiting.reversed() { sweep.found.add(first) }
  take sweep.found
}

inline fn Sweep.take_step(edit self) {
  if @steps_left == 0 { fail TooMany {} }
  @steps_left -= 1
}

// Adds the places in this repeat that end after `done`, and by position `end`.
inline fn Sweep.copy_until(edit self, end: Int, repeat: Repeat) {
  if end <= @done { return }
  shift = repeat.start - repeat.source

  // A repeat may overlap its source, and then this goes on to the places that it has just added.
  var next = @found.first_after(max(@done, repeat.start) - shift)
  while next < @found.places.size and @found.places[next].end + shift <= end {
    @take_step()
    place = @found.places[next]
    if @found.start_of(place) >= repeat.source {
      @found.add(Place { ..place, end: u32(place.end + shift) })
    }

    next += 1
  }

  @done = end
}

inline fn Occurrences.add(edit self, place: Place) {
  @blocks.grow_to(place.end / block_words + 1, u32(@places.size))
  @places.push(place)
}

inline fn Occurrences.start_of(self, place: Place) -> Int { place.end - @lengths[place.run] }

// Returns the first place that ends after this position.
inline fn Occurrences.first_after(self, position: Int) -> Int {
  from = @blocks.get(position / block_words) else return @places.size
  to = @blocks.get(position / block_words + 1) else u32(@places.size)
  from + @places[from..to].partition_point(place => place.end <= position)
}
