import random
import ./helpers

fn has_run(draft: [WordId], run: [WordId]) -> Bool {
  any at in 0..=draft.size { draft[at..].starts_with(run) }
}

test "a match is the longest run of the draft's that the text ends with" (seed: u64) {
  var rng = random.new(seed)
  pasted = helpers.pasted_text(edit rng, 120).map(word => word + 1)
  draft = pasted[..60].map(word => if rng.below(20) == 0 { unknown } else { word })
  (text, matcher) = (pasted[60..120], Matcher.of(draft))
  var found = Match {}
  for end in 1..=text.size {
    found = matcher.step(found, text[end - 1])
    expect has_run(draft, text[end - found.length..end])
    expect found.length == end or not has_run(draft, text[end - found.length - 1..end])
  }
}

test "runs have the same tail just if they end with the same words" (seed: u64) {
  var rng = random.new(seed)
  (draft, length) = (helpers.pasted_text(edit rng, 40), 1 + rng.below(9))
  matcher = Matcher.of(draft)
  tails = matcher.tails(length)
  for one in length..=draft.size {
    for other in length..one {
      expect (tails[matcher.prefixes[one]] == tails[matcher.prefixes[other]])
        == (draft[one - length..one] == draft[other - length..other])
    }
  }
}

test "each prefix of the draft gets the longest ending that the text has" (seed: u64) {
  var rng = random.new(seed)
  pasted = helpers.pasted_text(edit rng, 120)
  (draft, text) = (pasted[..60], pasted[60..120])
  matcher = Matcher.of(draft)
  var found = Match {}, matched = List.filled(matcher.node_count(), u32(0))
  for word in text {
    found = matcher.step(found, word)
    matched[found.node] = max(matched[found.node], u32(found.length))
  }

  for end, length in matcher.shared_lengths(matched) {
    expect has_run(text, draft[end - length..end])
    expect length == end or not has_run(text, draft[end - length - 1..end])
  }
}
