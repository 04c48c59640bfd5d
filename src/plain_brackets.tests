test "a mark's brackets are replaced, and nothing else is" {
  expect rewrite("") == ""
  expect rewrite("“é”⟦1⟧ ⟦NEW: a⟦U+200B⟧⟧\n") == "“é”[[1]] [[NEW: a[[U+200B]]]]\n"
  expect rewrite("a\u{1b}[36m⟦1⟧\u{1b}[0m") == "a\u{1b}[36m[[1]]\u{1b}[0m"
}

test "square brackets that can't pass for a mark's stay as they are" {
  expect rewrite("[a] [] [b][c] [ [d] ] ［e］") == "[a] [] [b][c] [ [d] ] ［e］"
  expect rewrite("[a]⟦1⟧ ⟦NEW: [b] c[⟧") == "[a][[1]] [[NEW: [b] c[]]"
}

test "a text's double brackets can't fake a mark or end one" {
  expect rewrite("a[[1]]") == "a[[U+005B]][[U+005B]]1[[U+005D]][[U+005D]]"
  expect rewrite("⟦NEW: a]] b⟧") == "[[NEW: a[[U+005D]][[U+005D]] b]]"
}

test "a single bracket that would run into a mark's is spelled out" {
  expect rewrite("[⟦U+200B⟧]") == "[[U+005B]][[U+200B]][[U+005D]]"
  expect rewrite("a[\u{1b}[36m⟦1⟧\u{1b}[0m") == "a[[U+005B]]\u{1b}[36m[[1]]\u{1b}[0m"
}

test "a bracket that would run into a spelled-out one is spelled out too" {
  expect rewrite("][[]") == "][[U+005B]][[U+005B]][[U+005D]]"
  expect rewrite("[]][") == "[[U+005B]][[U+005D]][[U+005D]]["
}

test "brackets that only look doubled are spelled out" {
  expect rewrite("［[1］］") == "[[U+FF3B]][[U+005B]]1[[U+FF3D]][[U+FF3D]]"
  expect rewrite("[\u{2009}[1]\u{307}]")
    == "[[U+005B]]\u{2009}[[U+005B]]1[[U+005D]]\u{307}[[U+005D]]"
}

test "a bracket that only touches the end of its mark stays, and a space follows it" {
  expect rewrite("⟦NEW: [a]⟧ ⟦WAS: ［b］⟧ ⟦BASE: []⟧")
    == "[[NEW: [a] ]] [[WAS: ［b］ ]] [[BASE: [] ]]"
  expect rewrite("⟦NEW: a]\u{307}⟧") == "[[NEW: a]\u{307} ]]"
}

test "a spelled-out bracket at the end of a mark gets no space" {
  expect rewrite("⟦NEW: a]]⟧") == "[[NEW: a[[U+005D]][[U+005D]]]]"
  expect rewrite("⟦NEW: ⟦U+200B⟧]⟧") == "[[NEW: [[U+200B]][[U+005D]]]]"
  expect rewrite("⟦NEW: [[]⟧") == "[[NEW: [[U+005B]][[U+005B]][[U+005D]]]]"
}

// Takes each [[ and ]] for a mark's from left to right, as a reader would.
fn read_back(plain: Str) -> Text {
  plain
    .replace("[[", "⟦")
    .replace("]]", "⟧")
    .replace("] ⟧", "]⟧")
    .replace("⟦U+005B⟧", "[")
    .replace("⟦U+005D⟧", "]")
}

test "a reader finds just the report's own marks, whatever stands in and around them" {
  pieces: List<Text> = ["[", "]", "a", "⟦1⟧", "⟦NEW: ", "⟧"]
  var reports: List<Text> = [""]
  for _ in 0..6 {
    reports = reports.flat_map(report => pieces.map(piece => report + piece))
    for report in reports { expect read_back(rewrite(report)) == report }
  }
}

test "any text without square brackets only has its escapes rewritten" (text: Text) {
  escaped = marks.escape(
    text.char_list().filter(char => not "[]［］".contains("{char}")).map(char => "{char}").join("")
  )
  expect rewrite(escaped) == escaped.replace("⟦", "[[").replace("⟧", "]]")
}
