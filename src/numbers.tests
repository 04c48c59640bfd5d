import ./hashing

test "numbers of any width read back from their bytes" (seeds: List<u64>, width: Width) {
  values = seeds.map(seed => Int((seed *% hashing.golden_ratio) & mask(width)))
  numbers = Numbers.from_bytes(Numbers.of(values).bytes)
  expect List.filled_by(numbers.size, i => numbers.at(i)) == values
}
