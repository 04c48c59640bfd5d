import ./helpers
import ./index { Index }
import ./numbering { Numbered }

fn sample() -> Numbered {
  helpers.numbered([
    ("a.txt", "pay in\n\n30 days"),
    ("empty.txt", " \n"),
    ("b.txt", "\nPay in days"),
  ])
}

test "equal words share a number, and boundaries part the documents" {
  known = Index.new(sample())
  library = known.approved
  expect library.excerpt(-5, 99).words == [0, 1, 2, 3, 4, 0, 0, 5, 2, 4, 0]
  expect sample().documents.size == 3 and sample().word_count() == 7
  expect library.vocabulary.id_of("30") == 3 and library.spelling_of(3) == "30"
  expect library.vocabulary.id_of("30.") == unknown
}

test "a citation has the document and its lines" {
  known = Index.new(sample())
  library = known.approved
  expect library.cite(1, 3)
    == Citation { start: 1, end: 3, document: "a.txt", first_line: 1, last_line: 1 }
  expect library.cite(2, 5)
    == Citation { start: 2, end: 5, document: "a.txt", first_line: 1, last_line: 3 }
  expect library.cite(7, 10)
    == Citation { start: 7, end: 10, document: "b.txt", first_line: 2, last_line: 2 }
}
