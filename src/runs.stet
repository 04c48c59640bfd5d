// Finds the longest run of a library's words that ends at each word of a draft, in one pass.
import ./automaton { Automaton, Edge, NodeId, root }
import ./library { WordId }

// `source_end` is where the run first ends in the library's text, or 0 if it has no words.
pub data Run { length: u32, source_end: u32 }

// The run so far is one of `node`'s runs, followed by the draft's words from `pending` on. If there
// are any of those, they stop partway along `edge`.
type Cursor {
  graph: read Automaton,
  text: [WordId],
  draft: [WordId],
  run_start: Int = 0,
  node: NodeId = root,
  pending: Int = 0,
  edge: Edge = Edge { start: 0, target: root },
}

pub fn longest(graph: Automaton, text: [WordId], draft: [WordId]) -> List<Run> {
  var cursor = Cursor { graph, text, draft }, found = List<Run>()
  found.reserve(draft.size)
  for at in 0..draft.size { found.push(cursor.read_word(at)) }
  found
}

inline fn Cursor.read_word(edit self, at: Int) -> Run {
  while not @select_edge(at) {
    @shorten(at)
    if @pending > at { return Run { length: 0, source_end: 0 } }
  }

  source_end = u32(@edge.start + (at + 1 - @pending))
  if source_end == @graph.nodes[@edge.target].end {
    @node = @edge.target
    @pending = at + 1
  }

  Run { length: u32(at + 1 - @run_start), source_end }
}

// Returns true if the run can go on with the word at `at`, along `edge`.
inline fn Cursor.select_edge(edit self, at: Int) -> Bool {
  if @pending < at {
    return @text.get(@edge.start + (at - @pending)) == @draft[at]
  }

  @edge = @graph.find_edge(@text, @node, @draft[at]) else return false
  true
}

// Moves to the run's next shorter suffix that takes another path. Its words are known to match, so
// this passes over whole edges. After the empty run, `pending` is past `at`.
fn Cursor.shorten(edit self, at: Int) {
  if @node == root { @pending += 1 } else { @node = @graph.nodes[@node].link }
  @run_start = @pending - @graph.nodes[@node].length
  while @pending < at {
    @edge = @graph.find_edge(@text, @node, @draft[@pending]) else panic("a suffix has no path")
    size = Int(@graph.nodes[@edge.target].end - @edge.start)
    if size > at - @pending { return }
    @pending += size
    @node = @edge.target
  }
}
