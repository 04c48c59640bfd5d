fn sample() -> Library {
  var library = Library.new()
  library.add("a.txt", "pay in\n\n30 days")
  library.add("empty.txt", " \n")
  library.add("b.txt", "\nPay in days")
  library
}

test "equal words share a number, and boundaries part the documents" {
  library = sample()
  expect library.text == [0, 1, 2, 3, 4, 0, 0, 5, 2, 4, 0]
  expect library.document_count() == 3 and library.word_count() == 7
  expect library.id_of("30") == 3 and library.spelling_of(3) == "30"
  expect library.id_of("30.") == unknown
}

test "a citation has the document and its lines" {
  library = sample()
  expect library.cite(1, 3) == Citation { document: "a.txt", first_line: 1, last_line: 1 }
  expect library.cite(2, 5) == Citation { document: "a.txt", first_line: 1, last_line: 3 }
  expect library.cite(7, 10) == Citation { document: "b.txt", first_line: 2, last_line: 2 }
}

test "a library that's too large to number is refused" {
  var full = Library.new(), overfull = Library.new()
  expect full.add("a.txt", "one two", max_size: 4) succeeds
  expect overfull.add("a.txt", "one two three", max_size: 4) fails TooLarge {}
}
