import random

fn row_in(batches: [Batch], shape: Shape, row: Int) -> List<u8> {
  part = encode_part(batches, row / part_rows, shape)
  starts = part.starts + [part.bytes.size]
  part.bytes[starts[row % part_rows]..starts[row % part_rows + 1]] + [u8(0); row_padding]
}

test "a search finds just the branches with its end, among those with its word" (seed: u64) {
  var rng = random.new(seed)
  size = min(8 << rng.below(29), library.max_text_size)
  shape = Shape.new(u32(size))
  ends = List.filled_by(4, _ => u32(rng.below(size)))

  // In this text, the word at each position is its remainder by 3.
  all = List.filled_by(30, _ => {
    start = u32(size - rng.below(size))
    length = u32(1 + rng.below([8, size][rng.below(2)]))
    Branch { end: ends[rng.below(4)], length, word: start % 3, start }
  })

  batches = all.chunks(11).map(some_branches => Batch.of(some_branches, shape))
  expect batches.flat_map(batch => batch.long) == all.filter(each => each.length >= long_length)
  for end in ends {
    for word in [u32(0), 1, 2] {
      var found = List<Branch>()
      shape.search(row_in(batches, shape, shape.row_of(end, word)), end, word, branch => {
        if branch.start % 3 == word { found.push(branch) }
      })

      expect found == all.filter(branch => branch.end == end and branch.word == word)
    }
  }
}

test "for one word, no two ends have the same key" (word: WordId, size: u8) {
  shape = Shape.new(4 * u32(size))
  expect Set.of(List.filled_by(4 * Int(size), end => shape.key(u32(end), word))).size
    == 4 * Int(size)
}
