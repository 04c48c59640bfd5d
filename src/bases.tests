import ./helpers
import ./index { Index }

fn base_for(documents: [(Str, Str)], draft: Str, against: Str? = none) -> Base {
  known = Index.new(helpers.numbered(documents))
  ids = draft.words().map(word => known.approved.vocabulary.id_of(word))
  choose(known.approved, ids, 3, against)
}

test "the first document with exactly the draft's words is the base, however short" {
  expect base_for([("more", "a b c"), ("other", "b a"), ("same", "a\nb"), ("too", "a b")], "a b")
    == Base { name: "same", start: 8, words: [1, 2] }
}

test "a document with exactly the draft's words beats one as long that covers them all" {
  expect base_for([("swapped", "d e f a b c"), ("same", "a b c d e f")], "a b c d e f").name
    == "same"
}

test "the base is the document that covers the most words, and not the longest run" {
  expect base_for([("run", "a b c d e"), ("most", "a b c x e f g")], "a b c d e f g").name == "most"
}

test "a tie for the base goes to the nearest word count, and then to the first indexed" {
  far = ("far", "a b c x x x")
  longer = ("longer", "a b c x x")
  shorter = ("shorter", "a b c")
  expect base_for([far, longer, shorter], "a b c d").name == "longer"
  expect base_for([far, shorter, longer], "a b c d").name == "shorter"
}

test "if nothing is covered, there's no base" {
  expect base_for([("one", "a b"), ("two", "c d")], "a b c d") fails NoBase.nothing_covered
}

test "a name means the first document that's cited by it" {
  documents: List<(Str, Str)> = [
    ("x\ry", "0"),
    ("x y", "1"),
    ("x y", "2"),
    ("x⟦U+000A⟧", "3"),
    ("x\n", "4"),
    ("empty", ""),
  ]

  for (name, number) in [
    ("x\ry", 0),
    ("x y", 1),
    ("x⟦U+27E6⟧U+000A⟦U+27E7⟧", 3),
    ("x⟦U+000A⟧", 4),
    ("x\n", 4),
    ("empty", 5),
  ] {
    expect base_for(documents, "2", against: name).start == 1 + 2 * number
  }

  expect base_for(documents, "2", against: "x") fails NoBase.unknown_name("x")
}

test "a name can be given as plain brackets cite it, unless a document has that very name" {
  documents: List<(Str, Str)> = [("x\n", "0"), ("y\n", "1"), ("y[[U+000A]]", "2")]
  for (name, number) in [
    ("x[[U+000A]]", 0),
    ("y⟦U+000A⟧", 1),
    ("y[[U+000A]]", 2),
    ("y[[U+005B]][[U+005B]]U+000A[[U+005D]][[U+005D]]", 2),
  ] {
    expect base_for(documents, "2", against: name).start == 1 + 2 * number
  }
}
