import random
import ./helpers

// Each letter is a word. What's inserted is in round brackets, and what's dropped in square ones.
fn compared(draft: Str, base: Str) -> Text {
  var out = "", done = 0
  for Change { inserted, dropped } in changes(
    draft.bytes.map(c => u32(c)),
    base.bytes.map(c => u32(c)),
  ) {
    out.add(draft[done..inserted.start])
    if inserted.length() > 0 { out.add("({draft[inserted.start..inserted.end]})") }
    if dropped.length() > 0 { out.add("[{base[dropped.start..dropped.end]}]") }
    done = inserted.end
  }

  out
}

test "the longest run is kept, even if shorter ones would keep more" {
  expect compared("abc-def-wxyz", "wxyz+abc+def") == "(abc-def-)wxyz[+abc+def]"
}

test "of runs as long, the earliest in the draft is kept, and then the earliest in the base" {
  expect compared("abc-def", "def+abc") == "[def+]abc(-def)"
  expect compared("abc", "+abc+abc") == "[+]abc[+abc]"
}

test "a run needs three words, unless it begins both texts or ends both" {
  expect compared("-ab-cde-", "+ab+cde+") == "(-ab-)[+ab+]cde(-)[+]"
  expect compared("a-bc-d", "a+bc+d") == "a(-bc-)[+bc+]d"
  expect compared("ab-", "+ab") == "(ab-)[+ab]"
  expect compared("a", "aa") == "a[a]"
  expect compared("ab", "aab") == "[a]ab"
  expect compared("a", "") == "(a)"
}

// This follows the rule as it's written, and tries every run.
fn plain_changes(draft: [WordId], base: [WordId], ours: Span, theirs: Span) -> List<Change> {
  var longest = 0, start = 0, source = 0
  for i in ours.start..ours.end {
    for j in theirs.start..theirs.end {
      length = draft[i..ours.end].common_prefix(base[j..theirs.end]).size
      is_at_edge = (i == 0 and j == 0) or (i + length == draft.size and j + length == base.size)
      if length > longest and (length >= 3 or is_at_edge) {
        (longest, start, source) = (length, i, j)
      }
    }
  }

  if longest == 0 { return [Change { inserted: ours, dropped: theirs }] }
  plain_changes(draft, base, Span { ..ours, end: start }, Span { ..theirs, end: source })
    + plain_changes(
      draft,
      base,
      Span { ..ours, start: start + longest },
      Span { ..theirs, start: source + longest },
    )
}

fn expect_plain_answer(draft: [WordId], base: [WordId]) {
  (ours, theirs) = (Span { start: 0, end: draft.size }, Span { start: 0, end: base.size })
  expect changes(draft, base) == plain_changes(draft, base, ours, theirs)
}

test "the changes agree with a plain version on all short texts of two words" {
  set_time_limit(120s)
  texts = List.filled_by(255, i => (i + 1).to_radix(2, 1).bytes[1..].map(digit => u32(digit)))
  for draft in texts {
    for base in texts { expect_plain_answer(draft, base) }
  }
}

test "the changes agree with a plain version on long texts that repeat themselves" (seed: u64) {
  var rng = random.new(seed)
  text = helpers.pasted_text(edit rng, 300).map(word => word + 1)
  middle = rng.below(text.size)
  draft = text[middle..].map(word => if rng.below(15) == 0 { library.unknown } else { word })
  expect_plain_answer(draft, text[..middle])
}

test "changes that leave out a word, or keep one that differs, aren't taken as complete" {
  draft: List<WordId> = [1, 2, 3, 4, 5, 6, 7, 8, 9]
  base: List<WordId> = [11, 2, 3, 4, 15, 6, 7, 8, 19]
  all = changes(draft, base)
  expect all.size == 3 and not check_complete([], draft, base)
  left_out = each(0..3)
  expect not check_complete(all[..left_out] + all[left_out + 1..], draft, base)
}
