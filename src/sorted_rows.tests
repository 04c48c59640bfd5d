import random

test "a search agrees with one of a plain list" (seed: u64) {
  var rng = random.new(seed), plain = List<[Int; 2]>(), whole = RowWriter.new<2>(), key = 0
  for _ in 0..rng.below(4) {
    var part = RowWriter.new<2>()
    shift = key
    for _ in 0..[0, 1, group_rows, group_rows + 1][rng.below(4)] {
      key += rng.below(3)
      value = rng.below(1 << rng.below(50))
      plain.push([key, value])
      part.push([key - shift, value])
    }

    whole.append(part, shift)
  }

  var writer = storage.Writer.new(storage.InMemory {})
  writer.put(:rows(:lines, whole.groups()))
  writer.put(:directory(:line_directory))
  bytes = writer.finish().saved
  var saved = storage.open(:memory(Frozen.of(bytes)))
  rows = SortedRows<2> { fences: whole.packed_fences(), groups: saved.take_directory(:lines) }
  for wanted in 0..=key + 1 {
    at = plain.partition_point(row => row[0] < wanted)
    expect rows.around(saved, row => row[0] < wanted) == (plain.get(at - 1), plain.get(at))
  }

  var visited = List<[Int; 2]>()
  rows.each(saved, row => visited.push(row))
  expect visited == plain
}
