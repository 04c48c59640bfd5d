// A plain suffix automaton of a draft, which finds the draft's runs in any text that's fed to it.
// The index's automaton can't do that for one document, since it only knows where a run is first.
import ./edge_pool { Block, Edge, EdgePool }
import ./library { WordId, boundary, unknown }

// A node stands for the runs that end at the same places in the draft, one of each length.
pub type NodeId = u32

const root: NodeId = 0

data Node {
  length: u32,   // the number of words in its longest run
  link: NodeId,  // the node of their longest suffix that also ends somewhere else
  edges: Block,
}

pub type Matcher {
  nodes: List<Node>,
  pool: EdgePool,
  pub readonly prefixes: List<NodeId>,  // the node of the draft's first words, by their number
}

// The longest run of the draft's that a text ends with.
pub data Match { node: NodeId = root, length: Int = 0 }

pub fn Matcher.of(draft: [WordId]) -> Matcher {
  var matcher = Matcher { nodes: [], pool: EdgePool.new(), prefixes: [root] }
  matcher.nodes.push(Node { length: 0, link: root, edges: Block.empty() })

  // The pool can't hold `unknown`, and no document has either of these.
  for word in draft {
    matcher.add_word(if word == unknown { boundary } else { word })
  }

  matcher
}

fn Matcher.add_word(edit self, word: WordId) {
  var suffix = @prefixes[@prefixes.size - 1]
  whole = @add_node(Node { length: u32(@prefixes.size), link: root, edges: Block.empty() })
  @prefixes.push(whole)
  loop {
    if @pool.find(@nodes[suffix].edges, word) is some(slot) {
      link = @separate(suffix, word, @pool.edge(slot).target)
      @nodes[whole].link = link
      return
    }

    @nodes[suffix].edges = @pool.add(@nodes[suffix].edges, Edge { word, start: 0, target: whole })
    if suffix == root { return }
    suffix = @nodes[suffix].link
  }
}

// Returns a node whose longest run is the parent's and this word. If the target has longer ones,
// it's split in two.
fn Matcher.separate(edit self, parent: NodeId, word: WordId, target: NodeId) -> NodeId {
  (original, length) = (@nodes[target], @nodes[parent].length + 1)
  if original.length == length { return target }
  edges = @pool.duplicate(original.edges)
  twin = @add_node(Node { ..original, length, edges })
  @nodes[target].link = twin
  var suffix = parent
  while @pool.find(@nodes[suffix].edges, word) is some(slot) and @pool.edge(slot).target == target {
    @pool.redirect(slot, twin)
    suffix = @nodes[suffix].link
  }

  twin
}

fn Matcher.add_node(edit self, node: Node) -> NodeId {
  @nodes.push(node)
  u32(@nodes.size - 1)
}

pub fn Matcher.node_count(self) -> Size { @nodes.size }

// Returns the match after one more word of the text.
pub inline fn Matcher.step(self, so_far: Match, word: WordId) -> Match {
  var node = so_far.node, length = so_far.length
  loop {
    if @pool.find(@nodes[node].edges, word) is some(slot) {
      return Match { node: @pool.edge(slot).target, length: length + 1 }
    }

    if node == root { return Match {} }
    node = @nodes[node].link
    length = @nodes[node].length
  }
}

// For each node with a run of at least `length` words, returns the node of its last `length`. So
// two runs end with the same `length` words just if their nodes have the same tail.
pub fn Matcher.tails(self, length: Int) -> List<NodeId> {
  var tails = List.filled_by(@nodes.size, node => u32(node))
  @inherit(edit tails, node => @nodes[@nodes[node].link].length >= length)
  tails
}

// Given the longest match that a text had at each node, returns the longest run that it shares with
// the end of each of the draft's prefixes.
pub fn Matcher.shared_lengths(self, take matched: List<u32>) -> List<u32> {
  for node in 0..@nodes.size {
    var suffix = @nodes[node].link
    while matched[node] > 0 and matched[suffix] < @nodes[suffix].length {
      matched[suffix] = @nodes[suffix].length
      suffix = @nodes[suffix].link
    }
  }

  var lengths = copy matched
  @inherit(edit lengths, node => matched[node] == 0)
  @prefixes.map(node => lengths[node])
}

// Gives each heir the value of its link, from the root down.
fn Matcher.inherit(self, edit values: [u32], is_heir: fn(NodeId) -> Bool) {
  var heirs = List.filled_by(@nodes.size, node => u32(node)).filter(is_heir)
  heirs.sort_by_int(node => @nodes[node].length)
  for node in heirs { values[node] = values[@nodes[node].link] }
}
