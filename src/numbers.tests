test "numbers of any width read back from their bytes" (seeds: List<u64>, width: Width) {
  values = seeds.map(seed => Int((seed *% 0x9e37_79b9_7f4a_7c15) & mask(width)))
  numbers = Numbers.from_bytes(Numbers.of(values).bytes)
  expect List.filled_by(numbers.size, i => numbers.at(i)) == values
}
