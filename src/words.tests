import unicode

fn spellings(text: Str) -> List<Str> { split(text).map(word => text[word.start..word.end]) }

test "signs and punctuation stay with their word" {
  expect spellings("  pay -$1,000.50, (not\u{a0}€5)\r\n") == ["pay", "-$1,000.50,", "(not", "€5)"]
  expect spellings(" \t\n").is_empty()
}

test "each word knows its line" {
  expect split("a b\r\n\nc\n").map(word => Int(word.line)) == [1, 1, 3]
}

test "words are split where Unicode has white space" (text: Text) {
  expect spellings(text) == unicode.words(text)
}

test "only white space ends a word" {
  for code in 0..0x3100 {
    char = try Char.of(u32(code))
    expect split("a{char}b").size == if char.is_space() { 2 } else { 1 }
  }
}
