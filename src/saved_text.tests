import random
import ./helpers
import ./index { Index }
import ./numbering { Numbered }

test "any stretch of a text with copies reads back" (seed: u64) {
  var rng = random.new(seed)
  pasted = helpers.pasted_text(edit rng, 600)
  words = helpers.renumber(pasted[..[511, 512, 513, 600][rng.below(4)]], pasted)
  known = helpers.index_of_numbers(words)
  expect known.approved.excerpt(0, words.size).words == words
  for _ in 0..20 {
    start = rng.below(words.size + 1)
    end = start + rng.below(words.size + 1 - start)
    expect known.approved.excerpt(start, end).words == words[start..end]
    longer = known.approved.excerpt(start, end, spare: 99).words
    expect longer.size >= end - start and words[start..].starts_with(longer)
  }
}

test "a copy of a copy is refused, and isn't read as boundaries" {
  copied: List<Copied> = [
    Copied { start: 6, end: 11, source: 1 },
    Copied { start: 11, end: 16, source: 6 },
  ]
  known =
    Index.new(Numbered { ..helpers.numbered([("a.txt", "a b c d e a b c d e a b c d e")]), copied })
  expect known.approved.excerpt(6, 11).words == [1, 2, 3, 4, 5]
  expect known.approved.excerpt(11, 16) fails Unreadable.damaged
}
