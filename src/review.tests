import random
import ./helpers

fn review_of(documents: [Text], draft: Str, min_words: MinWords = 3) -> Review {
  known = helpers.index_of(documents)
  ids = draft.words().map(word => known.approved.vocabulary.id_of(word))
  of(known.approved, known.graph, ids, min_words)
}

fn gaps_of(draft: Str) -> List<Gap> {
  review_of(
    ["the seller shall not pay more than 30 dollars a day", "not on a public holiday"],
    draft,
  ).gaps
}

fn span(start: Int, end: Int) -> Span { Span { start, end } }

test "an approved document is unmarked, however it's laid out" {
  expect gaps_of("not  on a\npublic holiday") == [:unmarked, :unmarked]
}

test "a changed number is new, and has the one that it replaces" {
  expect gaps_of("the seller shall not pay more than 300 dollars a day")
    == [:unmarked, :new(span(7, 8), span(8, 9)), :unmarked]
}

test "a dropped word leaves a join, even though both sides come from one document" {
  expect gaps_of("the seller shall pay more than 30 dollars a day")
    == [:unmarked, :join(span(4, 5)), :unmarked]
}

test "a word dropped from an edge leaves a cut" {
  expect gaps_of("on a public holiday") == [:cut, :unmarked]
  expect gaps_of("not on a public") == [:unmarked, :cut]
}

test "passages from two documents, or out of order, leave a join" {
  expect gaps_of("dollars a day not on a") == [:cut, :join(none), :cut]
  expect gaps_of("dollars a day the seller shall") == [:cut, :join(none), :cut]
}

test "an added word replaces nothing" {
  expect gaps_of("the seller shall not not pay more") == [:unmarked, :join(none), :cut]
  expect gaps_of("the seller shall often not pay more") == [:unmarked, :new(span(3, 4), none), :cut]
}

test "a run that's too short is new" { expect gaps_of("the seller") == [:new(span(0, 2), none)] }

test "after any one edit, a draft is unmarked just if it's an approved document" (seed: u64) {
  var rng = random.new(seed)
  choices: List<Text> = ["not", "30"]
  originals = List.filled_by(4, _ => List.filled_by(4 + rng.below(5), _ => choices[rng.below(2)]))
  documents = originals.map(original => original.join(" "))
  original = originals[rng.below(4)]
  for start in 0..=original.size {
    for end in start..=min(start + 1, original.size) {
      for added in ["", "not", "30", "60"] {
        draft = "{original[..start].join(" ")} {added} {original[end..].join(" ")}"
        is_approved = documents.has(draft.words().list().join(" "))
        expect review_of(documents, draft).is_unmarked() == is_approved
      }
    }
  }
}
