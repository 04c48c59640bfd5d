import random
import ./helpers

fn counts(documents: [Text], draft: Str, min_words: MinWords) -> List<Int> {
  known = helpers.index_of(documents)
  by_document(
    known.approved,
    draft.words().map(word => known.approved.vocabulary.id_of(word)),
    min_words,
  )
}

test "runs may overlap, and one that the draft repeats counts each time" {
  expect counts(["a b c x c d e", "a b c a b c", "", "a b", "c d"], "a b c d e ? a b c", 3)
    == [8, 6, 0, 0, 0]
}

test "a run counts though it's read in two chunks" {
  expect counts(["{"x ".repeat(chunk_words - 2)} a b c d"], "a b c d", 4) == [4]
}

test "nothing is covered if the draft is shorter than a run has to be" {
  expect counts(["a b c"], "a b", each(3, Int.max_value())) == [0]
}

test "the counts of covered words agree with trying every run" (seed: u64) {
  var rng = random.new(seed)
  text = helpers.pasted_text(edit rng, 400).map(word => "{word}")
  documents = List.filled_by(4, _ => copy text[rng.below(text.size)..].first_items(rng.below(250)))
  draft = text[..300].map(word => if rng.below(100) == 0 { "new" } else { word })
  min_words = 1 + rng.below([9, 140][rng.below(2)])
  expected = documents.map(document => {
    var is_covered = List.filled(draft.size, false)
    for start in 0..draft.size {
      for at in 0..document.size {
        length = draft[start..].common_prefix(document[at..]).size
        if length >= min_words { is_covered[start..start + length].fill(true) }
      }
    }

    Int(is_covered.count(word => word))
  })

  expect counts(documents.map(document => document.join(" ")), draft.join(" "), min_words)
    == expected
}
