import random
import ./helpers { Pasting }

// Compares each place with every earlier one.
fn plain_branches(text: PackedText) -> List<Branch> {
  words = text.words()
  var all = List<Branch>()
  for place in 0..words.size {
    var source = 0, length = 0
    for earlier in 0..place {
      shared = words[earlier..].common_prefix(words[place..]).size
      if shared > length { (source, length) = (earlier, shared) }
    }

    if length > 0 and text.word_at(source - 1) != text.word_at(place - 1) {
      (end, start) = (u32(source + length), u32(place + length))
      all.push(Branch { end, length: u32(length), word: text.word_at(start), start })
    }
  }

  all
}

// Returns a table's entries and long branches, in a fixed order.
fn contents(batches: [Batch], shape: Shape) -> (List<u64>, List<Branch>) {
  parts = List.filled_by(shape.part_count(), i => branches.encode_part(batches, i, shape).bytes)
  entries = parts.flatten().chunks(shape.entry_size).map(entry => entry.load_le64_padded())
  long = batches.flat_map(batch => batch.long)
  (entries.sorted(), long.sorted_by(branch => (branch.start, branch.length)))
}

fn check_builders(symbols: [Int], bucket_bits: Int, copy_block: Int = 20) {
  kinds = Set.of(symbols).keys()
  words = symbols.map(symbol => u32(kinds.find(symbol) else panic("it's there")))
  first_places = kinds.map(kind => u32(symbols.find(kind) else panic("it's there")))
  text = PackedText.of(words, u32(kinds.size))
  shape = Shape.new(u32(text.size))
  expected = contents([Batch.of(plain_branches(text), shape)], shape)
  plain = builder.graph_of(text)
  with_copies =
    build_within(text, first_places, copies.find(text, copy_block, 1), bucket_bits, 1 << 20)
  for graph in [plain, build_within(text, first_places, [], bucket_bits, 1 << 20), with_copies] {
    expect contents(graph.batches, shape) == expected
    expect graph.node_count == plain.node_count and graph.edge_count == plain.edge_count
  }
}

test "both builders find every short text's branches, nodes and edges" {
  for size in 1..=6 {
    for digits in 0..3.pow(size - 1) {
      check_builders(List.filled_by(size, i => digits * 3 / 3.pow(i) % 3), 0)
    }
  }
}

test "the builders agree on long texts that repeat themselves, in any number of jobs" (seed: u64) {
  var rng = random.new(seed)
  pasting = Pasting { kinds: [2, 3, 20], longest_paste: [2, 8, 120], most_fresh: 1, is_exact: true }
  text = helpers.pasted_text(edit rng, 200, pasting).map(word => Int(word))
  check_builders(text, rng.below(7))
}

test "the builders agree on texts with edited copies" (seed: u64) {
  var rng = random.new(seed)
  text = helpers.pasted_text(edit rng, 200).map(word => Int(word))
  check_builders(text, rng.below(3), 10 + rng.below(50))
}

test "a text that would take too long is built a word at a time" {
  text = PackedText.of(List.filled(3000, u32(0)) + [1], 2)
  expect build_within(text, [0, 3000], [], 0, budget_per_word) fails OverBudget {}
  expect build(text, [0, 3000], []) == builder.graph_of(text)
}

test "a repeat can run to the end of the text, just before a stretch of it would" {
  check_builders(List.filled(each(62..=65), 0), 0)
}

test "the builders agree on stock clauses that fill many blocks, and more than one span" {
  set_time_limit(120s)
  var rng = random.new(1), symbols = List<u32>()
  stock = List.filled_by(
    1200,
    _ => List.filled_by(30 + rng.below(170), _ => u32(rng.below(1 << rng.below(12)))),
  )
  while symbols.size < 540_000 {
    symbols.extend(stock[rng.below(stock.size)])
    for _ in 0..rng.below(3) {
      symbols[symbols.size - 1 - rng.below(30)] = u32(rng.below(99))
    }
  }

  words = helpers.renumber(symbols, symbols)
  var first_places = List<u32>()
  for place, word in words {
    if word == first_places.size { first_places.push(u32(place)) }
  }

  text = PackedText.of(words, u32(first_places.size))
  plain = builder.graph_of(text)
  fast = build_within(text, first_places, copies.find(text), 7, budget_per_word)
  expect fast.node_count == plain.node_count and fast.edge_count == plain.edge_count
  shape = Shape.new(u32(text.size))
  expect contents(fast.batches, shape) == contents(plain.batches, shape)
}
