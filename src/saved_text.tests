import random
import ./helpers

test "any stretch of a text with copies reads back" (seed: u64) {
  var rng = random.new(seed)
  pasted = helpers.pasted_text(edit rng, 600)
  words = helpers.renumber(pasted[..[511, 512, 513, 600][rng.below(4)]], pasted)
  known = helpers.index_of_numbers(words)
  expect known.approved.excerpt(0, words.size).words == words
  for _ in 0..20 {
    start = rng.below(words.size + 1)
    end = start + rng.below(words.size + 1 - start)
    expect known.approved.excerpt(start, end).words == words[start..end]
    longer = known.approved.excerpt(start, end, spare: 99).words
    expect longer.size >= end - start and words[start..].starts_with(longer)
  }
}
