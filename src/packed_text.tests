import random

test "words of every width read back, between edges" (seed: u64) {
  var rng = random.new(seed)
  for width in 1..=32 {
    kinds = (1 << width) - 1
    words = List.filled_by(rng.below(20), _ => u32(rng.below(kinds)))
    text = PackedText.of(words, u32(kinds))
    expect text.width == width and text.words() == words
    expect text.word_at(-1) == kinds and text.word_at(words.size) == kinds
    for at in 1..words.size {
      expect text.pair_at(at - 1) == u64(words[at - 1]) + (u64(words[at]) << width)
    }
  }
}

test "common lengths agree with a plain count" (seed: u64) {
  var rng = random.new(seed)
  kinds = (4 << rng.below(31)) - 1
  words = List.filled_by(40, _ => u32(if rng.below(12) == 0 { rng.below(kinds) } else { 0 }))
  text = PackedText.of(words, u32(kinds))
  for other in 1..=words.size {
    for one in 0..other {
      expected = words[one..].common_prefix(words[other..]).size
      enough = rng.below(40)
      found = text.common_length(u32(one), u32(other), u32(enough))
      expect if expected <= enough { found == expected } else { enough < found <= expected }
    }
  }
}

test "a text that's packed in chunks is the same" {
  for size in [0, 5, chunk_words - 2, chunk_words - 1, chunk_words, 2 * chunk_words + 9] {
    for kinds in [1, 5, 100_003] {
      words = List.filled_by(size, i => u32(i * i % kinds))
      expect PackedText.of(words, u32(kinds))
        == PackedText.filled_by(size, u32(kinds), (start, end) => copy words[start..end])
    }
  }
}
