import random
import ./helpers { Pasting }

// Returns every run that a path from this node spells, each after `prefix`.
fn runs_from(built: Builder, node: NodeId, prefix: [WordId]) -> List<List<WordId>> {
  text = built.text
  var runs = List<List<WordId>>(), edges = List<Edge>()
  built.pool.for_each(built.nodes[node].edges, edge => edges.push(edge))
  for edge in edges {
    slot = built.pool.find(built.nodes[node].edges, text[edge.start])
    expect slot.map(found => built.pool.edge(found)) == edge
    var run = copy prefix
    for word in text[edge.start..min(Int(built.nodes[edge.target].end), text.size)] {
      run.push(word)
      runs.push(run)
    }

    runs.append(runs_from(built, edge.target, run))
  }

  runs
}

// Returns each run of the text, with all the places where it ends.
fn plain_runs(text: [WordId]) -> Map<List<WordId>, List<Int>> {
  var ends = Map<List<WordId>, List<Int>>()
  for end in 1..=text.size {
    for start in 0..end { ends.get_or_insert(copy text[start..end], []).push(end) }
  }

  ends
}

fn check_automaton(text: [WordId]) {
  graph = graph_of(PackedText.of(text, 20))
  var built = Builder.new(text)
  for at in 0..text.size { built.add_word(at) }
  expected = plain_runs(text)
  expect runs_from(built, root, []).sorted() == expected.keys().sorted()

  // Beside the root and the sink, there's one node for each set of places where runs branch.
  var branchings = Set<List<Int>>()
  for _, ends in expected {
    followers = ends.filter(end => end < text.size).map(end => text[end])
    if Set.of(followers).size > 1 { branchings.add(ends) }
  }

  expect graph.node_count == 2 + branchings.size
  expect graph.edge_count <= 2 * text.size
}

test "every short text gets the smallest graph that spells exactly its runs" {
  for size in 0..=7 {
    for digits in 0..3.pow(size) {
      check_automaton(List.filled_by(size, i => u32(digits / 3.pow(i) % 3)))
    }
  }
}

test "a long text that repeats itself gets the smallest graph that spells its runs" (seed: u64) {
  var rng = random.new(seed)
  pasting = Pasting { kinds: [2, 3, 20], longest_paste: [8], most_fresh: 1, is_exact: true }
  check_automaton(helpers.pasted_text(edit rng, 50, pasting))
}

test "a chain without branches is one edge, however often it's repeated" {
  graph = graph_of(PackedText.of(List.filled_by(1000, i => u32(i % 10)), 10))
  expect graph.node_count == 2 and graph.edge_count == 10
}
