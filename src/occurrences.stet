// Lists every place where the library has some runs, without reading its text.
//
// The automaton only knows where a run is first. But any later place of a long run lies inside one
// of the repeats that are saved as suffix links, and that repeat's source has an earlier place. So
// one pass over the repeats finds them all.
import ./automaton { Automaton, Repeat }
import ./branches { long_length }
import ./library { Library }
import ./review { Span }
import ./storage { Unreadable }

// The run that's numbered `run` ends here.
data Place { end: u32, run: u32 }

const block_words = 256

// `places` is in order of their ends, and has all that end by position `done`. For each block of
// the text, `blocks` has the first of them that doesn't end before it.
type Sweep {
  firsts: [Span],
  steps_left: Int,
  places: List<Place> = [],
  blocks: List<u32> = [],
  done: Int = 0,
}

// Given where each run is first, returns where each starts, in order. Repetitive text may have many
// runs at every word, so this gives up after looking at `max_steps` places.
pub fn of(approved: Library, graph: Automaton, firsts: [Span], max_steps: Int) -> List<List<u32>>? {
  require firsts.all(first => first.length() >= long_length)

  var sweep = Sweep { firsts, steps_left: max_steps }
  var waiting =
    List.filled_by(firsts.size, run => Place { end: u32(firsts[run].end), run: u32(run) })
  waiting.sort_by_int(place => -Int(place.end))
  graph.each_repeat(approved.saved, repeat => {
    if not (0 <= repeat.source < repeat.start < repeat.end <= approved.text_size) {
      fail Unreadable.damaged
    }

    while waiting.last()?.end is some(end) and end <= repeat.end {
      sweep.copy_until(end, repeat)
      sweep.add(waiting.remove(waiting.size - 1))
    }

    sweep.copy_until(repeat.end, repeat)
  })

  if sweep.steps_left < 0 { return none }
  var starts = firsts.map(_ => List<u32>())
  for place in sweep.places + waiting.reversed() {
    starts[place.run].push(u32(sweep.start_of(place)))
  }

  starts
}

// Adds the places in this repeat that end after `done`, and by position `end`.
inline fn Sweep.copy_until(edit self, end: Int, repeat: Repeat) {
  if end <= @done { return }
  shift = repeat.start - repeat.source

  // A repeat may overlap its source, and then this goes on to the places that it has just added.
  var next = @first_after(max(@done, repeat.start) - shift)
  while next < @places.size and @places[next].end + shift <= end and @steps_left >= 0 {
    place = @places[next]
    if @start_of(place) >= repeat.source { @add(Place { ..place, end: u32(place.end + shift) }) }
    next += 1
    @steps_left -= 1
  }

  @done = end
}

inline fn Sweep.add(edit self, place: Place) {
  @blocks.grow_to(place.end / block_words + 1, u32(@places.size))
  @places.push(place)
}

inline fn Sweep.start_of(self, place: Place) -> Int { place.end - @firsts[place.run].length() }

// Returns the first place that ends after this position.
inline fn Sweep.first_after(self, position: Int) -> Int {
  from = @blocks.get(position / block_words) else return @places.size
  to = @blocks.get(position / block_words + 1) else u32(@places.size)
  from + @places[from..to].partition_point(place => place.end <= position)
}
