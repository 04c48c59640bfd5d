import random
import ./helpers

test "wording is first found where a plain search finds it, in pieces of any size" (seed: u64) {
  var rng = random.new(seed)
  pasted = helpers.pasted_text(edit rng, 200)
  (text, wording) = (pasted[..150], pasted[rng.below(200)..].first_items(1 + rng.below(20)))
  expected =
    List.filled_by(text.size + 1, end => end).first_where(end => text[..end].ends_with(wording))

  var finder = Finder.new(wording), found: Int? = none, done = 0
  for piece in text.chunks(1 + rng.below(text.size)) {
    if found is none { found = finder.first_end(piece).map(end => done + end) }
    done += piece.size
  }

  expect found == expected
}
