// Builds a compact suffix automaton a word at a time, in linear time. Chains are packed from the
// start, so memory goes only to the places where documents differ.
//
// It's the fallback for texts that the parallel builder would take too long on, and what that
// builder is tested against.
//
// The method is from Inenaga and others, "On-line construction of compact directed acyclic word
// graphs" (2005).
import ./branches { Batch, Branch, Graph, Shape }
import ./edge_pool { Block, Edge, EdgePool }
import ./library { WordId }
import ./packed_text { PackedText }

const batch_size = 1 << 18

type NodeId = u32

const root: NodeId = 0

// Edges that run to the end of the text lead here.
const sink: NodeId = 1

// The sink's `end`. It's past any position, so that edges to the sink grow with the text.
const open_end: u32 = 0xffff_ffff

// An edge spells the text from its `start` to its target's `end`.
data Node {
  length: u32,   // the number of words in its longest run
  end: u32,      // where its runs first end in the text
  link: NodeId,  // the node of their longest suffix that also ends somewhere else
  edges: Block,
}

// The active run is the longest suffix of the words so far that also ends earlier in the text. It's
// one of `node`'s runs, followed by the words from position `pending` on. If there are any of
// those, they stop partway along the edge in `slot`.
type Builder {
  text: [WordId],
  nodes: List<Node>,
  pool: EdgePool,
  node: NodeId = root,
  pending: Int = 0,
  slot: Int = 0,
  found: List<Branch> = [],
}

pub fn graph_of(text: PackedText) -> Graph {
  words = List.filled_by(text.size + 1, at => text.word_at(at))
  shape = Shape.new(u32(text.size))
  var builder = Builder.new(words), graph = Graph {}
  for at in 0..text.size {
    builder.add_word(at)
    if builder.found.size >= batch_size {
      graph.batches.push(Batch.of(builder.found.take(), shape))
    }
  }

  graph.node_count = builder.nodes.size
  graph.edge_count = builder.nodes.sum(node => Int(node.edges.count))

  // No draft can take a branch to the text's edge, but the last words need their suffix links.
  builder.add_word(text.size)
  graph.batches.push(Batch.of(builder.found, shape))
  graph
}

fn Builder.new(text: [WordId]) -> Builder {
  var builder = Builder { text, nodes: [], pool: EdgePool.new() }
  for end in [0, open_end] {  // These are the root and the sink.
    builder.nodes.push(Node { length: 0, end, link: root, edges: Block.empty() })
  }

  builder
}

inline fn Builder.add_word(edit self, at: Int) {
  @prefetch(at)
  if @branch_off(at) { @advance(at) }
}

// In wording that the library hasn't had before, most of the time goes to cache misses on the path
// from the root through a pair of words. This loads that path ahead, in three stages.
inline fn Builder.prefetch(self, at: Int) {
  if @nodes[@node].length + (at - @pending) > 3 { return }
  ahead = @text.slice(at, at + 7) else return
  from_root = @nodes[root].edges
  @pool.prefetch(from_root, ahead[6])
  if @pool.find(from_root, ahead[4]) is some(slot) { @nodes.prefetch(@pool.edge(slot).target) }
  if @pool.find(from_root, ahead[2]) is some(slot) {
    @pool.prefetch(@nodes[@pool.edge(slot).target].edges, ahead[3])
  }
}

// Gives the word at `at` an edge from each suffix that it has never followed, longest first.
// Returns true if that leaves an active run which it has followed.
inline fn Builder.branch_off(edit self, at: Int) -> Bool {
  var last_branch: NodeId? = none, last_split_target: NodeId? = none
  while @pending <= at and not @select_edge(at) {
    var branch = @node
    if @pending < at {
      target = @pool.edge(@slot).target
      if last_split_target == target and last_branch is some(shared) {
        // This suffix ends at the same places as the longer one, so they share a node.
        @pool.redirect(@slot, shared)
        @shorten(at)
        continue
      }

      last_split_target = target
      branch = @split_edge(at)
    }

    @add_edge(branch, at, sink)
    @record_branch(@nodes[branch], at)
    if last_branch is some(longer) { @nodes[longer].link = branch }
    last_branch = branch
    @shorten(at)
  }

  if last_branch is some(longer) { @nodes[longer].link = @node }
  @pending <= at
}

// A node shares the branch of a longer one that has the same end. The root's edges aren't branches.
inline fn Builder.record_branch(edit self, node: Node, at: Int) {
  if node.length == 0 { return }
  if @found.last() is some(last) and last.start == at and last.end == node.end { return }
  @found.push(Branch { end: node.end, length: node.length, word: @text[at], start: u32(at) })
}

// Returns true if the active run can go on with the word at `at`, along the edge in `slot`.
inline fn Builder.select_edge(edit self, at: Int) -> Bool {
  if @pending < at { return @text[@place_on_edge(at)] == @text[at] }
  @slot = @pool.find(@nodes[@node].edges, @text[at]) else return false
  true
}

// Returns the position in the text that the active edge has reached after the words before `at`.
inline fn Builder.place_on_edge(self, at: Int) -> Int { @pool.edge(@slot).start + (at - @pending) }

// Puts a new node where the active run stops on its edge.
fn Builder.split_edge(edit self, at: Int) -> NodeId {
  end = @place_on_edge(at)
  length = u32(@nodes[@node].length + (at - @pending))
  middle = @add_node(Node { length, end: u32(end), link: root, edges: Block.empty() })
  @add_edge(middle, end, @pool.edge(@slot).target)
  @pool.redirect(@slot, middle)
  middle
}

// Moves to the active run's next shorter suffix that takes another path. After the empty run,
// `pending` is past `at`.
inline fn Builder.shorten(edit self, at: Int) {
  if @node == root { @pending += 1 } else { @node = @nodes[@node].link }
  while @pending < at {
    @slot = @pool.find(@nodes[@node].edges, @text[@pending]) else panic("a suffix has no path")
    edge = @pool.edge(@slot)
    size = Int(@nodes[edge.target].end - edge.start)
    if size > at - @pending { return }
    @pending += size
    @node = edge.target
  }
}

// Adds the word at `at` to the active run.
inline fn Builder.advance(edit self, at: Int) {
  target = @pool.edge(@slot).target
  if @place_on_edge(at + 1) < @nodes[target].end { return }

  length = u32(@nodes[@node].length + (at + 1 - @pending))
  @node = if @nodes[target].length == length { target } else { @separate(target, length, at) }
  @pending = at + 1
}

// The target's runs of up to `length` words have just ended at a place where its longer ones don't.
// This gives them a node of their own.
fn Builder.separate(edit self, target: NodeId, length: u32, at: Int) -> NodeId {
  original = @nodes[target]
  edges = @pool.duplicate(original.edges)
  twin = @add_node(Node { ..original, length, edges })
  @nodes[target].link = twin
  loop {
    @pool.redirect(@slot, twin)
    @shorten(at)
    if @pending > at { return twin }
    if not @select_edge(at) { panic("a suffix has no path") }
    if @pool.edge(@slot).target != target or @place_on_edge(at + 1) != original.end { return twin }
  }
}

inline fn Builder.add_node(edit self, node: Node) -> NodeId {
  @nodes.push(node)
  u32(@nodes.size - 1)
}

inline fn Builder.add_edge(edit self, node: NodeId, start: Int, target: NodeId) {
  edge = Edge { word: @text[start], start: u32(start), target }
  @nodes[node].edges = @pool.add(@nodes[node].edges, edge)
}
