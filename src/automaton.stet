// A compact suffix automaton, or CDAWG: a graph whose paths from the root spell exactly the runs of
// words in a text. It has a node only where paths branch, and a chain between two nodes is one edge
// that refers to the text.
//
// A node stands for runs that all end at the same places, so it's named by the first of those
// places and a length, and takes no room. Neither does its edge that goes straight on in the text
// from there. Its other edges are branches, and the root's are the words' first places.
import parallel
import ./branches { Branch, Graph, Shape, long_length }
import ./library { WordId }
import ./numbers { Numbers }
import ./sorted_rows { RowWriter, SortedRows }
import ./storage { Directory, Storage, Unreadable, row_padding }

pub type Automaton {
  first_places: Numbers,
  first_followers: Numbers,  // the word after each first place, which saves reading it
  shape: Shape,
  rows: Directory,
  links: SortedRows<3>,
}

pub fn Automaton.take_from(edit saved: Storage, text_size: Size) -> Automaton {
  Automaton {
    first_places: saved.take_numbers(:first_places),
    first_followers: saved.take_numbers(:first_followers),
    shape: Shape.new(u32(text_size)),
    rows: saved.take_directory(:branches),
    links: SortedRows<3> {
      fences: saved.take_numbers(:link_fences),
      groups: saved.take_directory(:links),
    },
  }
}

// A node, or a place partway along an edge: the run of `length` words that first ends at `end`.
pub data State { end: Int, length: Int }

// Takes the root's edge for this word. Also returns the word that goes straight on from there.
pub inline fn Automaton.from_root(self, word: WordId) -> (State, WordId) {
  follower = u32.of(@first_followers.look_up(word)) else fail Unreadable.damaged
  (State { end: @first_places.look_up(word) + 1, length: 1 }, follower)
}

// Lists the branches for this word from the run and its suffixes that have the same end. Those that
// keep the most of the run come first, and of those the earliest. Any whose start doesn't have the
// word belongs to another node, and has to be passed over.
pub fn Automaton.branches_for(self, saved: Storage, state: State, word: WordId) -> List<Branch> {
  row = @shape.row_of(u32(state.end), word)
  bytes = saved.read_rows(@rows, row, row + 1)
  if (bytes.size - row_padding) % @shape.entry_size != 0 { fail Unreadable.damaged }
  var found = List<Branch>()
  @shape.search(bytes, u32(state.end), word, branch => found.push(branch))
  if found.any(branch => branch.length > branch.start) { fail Unreadable.damaged }
  found.sort_by(branch => (-min(Int(branch.length), state.length), branch.start))
  found
}

// The text's words start..end first appear at `source`, and with one more word they'd be new.
pub data Repeat { start: Int, end: Int, source: Int }

inline fn Repeat.of(row: [Int; 3]) -> Repeat {
  Repeat { start: row[0], end: row[1], source: row[2] }
}

// Returns where the repeat's word at this position is in its source.
inline fn Repeat.source_of(self, position: Int) -> Int {
  if not (0 <= @source < @start <= position) { fail Unreadable.damaged }
  position - (@start - @source)
}

// Suffix links are saved as a Repeat for each long branch. In order of their starts, their ends are
// in order too.
pub fn links_of(graph: Graph, text_size: Size) -> RowWriter<3> {
  share = max(text_size.ceil_div(8), 1 << 20)
  var links = RowWriter.new<3>()
  for part in parallel.filled_by(
    text_size.ceil_div(share),
    i => links_in(graph, i * share, (i + 1) * share),
  ) {
    links.append(part)
  }

  links
}

fn links_in(graph: Graph, from: Int, to: Int) -> RowWriter<3> {
  var long = List<Branch>(), links = RowWriter.new<3>()
  for batch in graph.batches {
    for branch in batch.long {
      start = branch.start - branch.length
      if (from <= start) & (start < to) { long.push(branch) }
    }
  }

  long.sort_by_int(branch => branch.start - branch.length)
  for branch in long {
    links.push([branch.start - branch.length, branch.start, branch.end - branch.length])
  }

  links
}

pub inline fn Automaton.each_repeat<E>(self, saved: Storage, visit: fn(Repeat) fails E) {
  @links.each(saved, row => visit(Repeat.of(row)))
}

// Returns the longest run that ends at `end` and also ends earlier, unless it's a short one.
pub fn Automaton.long_link(self, saved: Storage, end: Int) -> State? {
  // Whatever the index holds, a link leads back to a run that's in the text.
  claim if succeeds and result is some(run) { 0 < run.length <= run.end < end }

  repeat = Repeat.of(try @links.around(saved, row => Repeat.of(row).end < end).1)
  if repeat.start > end - long_length { return none }
  var source = repeat.source_of(repeat.start)
  length = end - repeat.start

  // The run is only the front of that repeat, so it may have appeared earlier still.
  while end < repeat.end
      and @links.around(saved, row => Repeat.of(row).start <= source).0.map(Repeat.of)
        is some(outer)
      and outer.end >= source + length {
    decreases source

    source = outer.source_of(source)
  }

  State { end: source + length, length }
}
