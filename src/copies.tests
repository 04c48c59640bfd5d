import random
import ./helpers

test "copies are in order, and each repeats earlier originals" (seed: u64) {
  var rng = random.new(seed)
  words = helpers.pasted_text(edit rng, 400)
  found = find(PackedText.of(words, 60), 1 + rng.below(80), u64(1 + rng.below(4)))
  for i, one in found {
    expect words[one.start..one.end] == words[one.source..one.source_end()]
    expect one.source_end() <= one.start and (i == 0 or found[i - 1].end <= one.start)
    expect found.all(other => other.end <= one.source or one.source_end() <= other.start)
  }
}

test "a clause is found on both sides of a changed word" {
  var words = List.filled_by(400, i => u32(i % 200))
  words[206] = 200
  expect find(PackedText.of(words, 201), 200)
    == [Copied { start: 200, end: 206, source: 0 }, Copied { start: 207, end: 400, source: 7 }]
}
