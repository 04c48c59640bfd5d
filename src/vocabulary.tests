import random

test "words that differ in one byte, or only in size, are numbered as a plain set does" (
  seed: u64,
) {
  var rng = random.new(seed), interner = Interner.new(), plain = Set.of([List<u8>()])
  for _ in 0..3 {
    var bytes = List<u8>(), bounds = List<Size>(), expected = List<WordId>()
    for _ in 0..60 {
      var spelling = List.filled(1 + rng.below(15), u8(0))
      spelling[rng.below(spelling.size)] = [u8(0), 0xff][rng.below(2)]
      bounds.extend([bytes.size, bytes.size + spelling.size])
      bytes.extend(spelling)
      plain.add(spelling)
      expected.push(u32(plain.position(spelling) else panic("it was just added")))
    }

    var words = List.filled(expected.size, unknown)
    interner.intern_all(bytes, bounds, edit words)
    expect words == expected
  }

  vocabulary = interner.spellings.to_vocabulary()
  for word in 1..u32(plain.size) {
    spelling = plain.key_at(word)
    expect vocabulary.id_of(spelling) == word and vocabulary.spelling_of(word) == spelling
    expect vocabulary.id_of(spelling + ['x']) == unknown
  }
}

test "long words with the same hash get different numbers" {
  var interner = Interner.new()
  key = slow_key_of("indemnification")
  expect interner.intern("indemnification") == 1
  expect interner.find_or_add(key, "representations") == 2
}
