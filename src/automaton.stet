// A compact suffix automaton, or CDAWG: a graph whose paths from the root spell exactly the runs of
// words in a text. It has a node only where paths branch, and a chain between two nodes is one edge
// that refers to the text.
//
// A node stands for runs that all end at the same places in the text, so each is a suffix of the
// longest of them.
import ./library { WordId }

pub type NodeId = u32

pub const root: NodeId = 0

// Edges that run to the end of the text lead here.
pub const sink: NodeId = 1

// The sink's `end`. It's past any position, so that edges to the sink grow with the text.
pub const open_end: u32 = 0xffff_ffff

pub data Node {
  length: u32,      // the number of words in its longest run
  end: u32,         // where its runs first end in the text
  link: NodeId,     // the node of their longest suffix that also ends somewhere else
  first_edge: u32,  // its edges go on up to the next node's first
}

// An edge spells the text from `start` to its target's `end`.
pub data Edge { start: u32, target: NodeId }

// Each node's edges are sorted by their first words.
pub data Automaton { nodes: List<Node>, edges: List<Edge> }

pub fn Automaton.edges_of(self, node: NodeId) -> [Edge] {
  end: Int = if node + 1 < @nodes.size { @nodes[node + 1].first_edge } else { @edges.size }
  @edges[@nodes[node].first_edge..end]
}

// Returns the node's edge that begins with this word.
pub fn Automaton.find_edge(self, text: [WordId], node: NodeId, word: WordId) -> Edge? {
  edges = @edges_of(node)

  // Words are numbered without gaps and the root has an edge for each, so it needs no search.
  if edges.get(word) is some(direct) and text[direct.start] == word { return direct }
  edge = try edges.get(edges.partition_point(each => text[each.start] < word))
  if text[edge.start] == word { edge } else { none }
}
