import random
import unicode

fn spellings(text: Str) -> List<Str> { split(text).map(word => text[word.start..word.end]) }

test "signs and punctuation stay with their word" {
  expect spellings("  pay -$1,000.50, (not\u{a0}€5)\r\n") == ["pay", "-$1,000.50,", "(not", "€5)"]
  expect spellings(" \t\n").is_empty()
}

fn lines_of(text: Str) -> List<(Int, Int)> {
  var found = List<(Int, Int)>()
  scan(text, _ => {}, (number, words_before) => found.push((number, words_before)))
  found
}

test "each word's line is known" { expect lines_of("a b\r\n\nc\n") == [(1, 0), (3, 2)] }

test "long texts have the words and lines that a plain split finds" (seed: u64) {
  var rng = random.new(seed), text = ""
  pieces = [
    "a",
    "b",
    " ",
    "\n",
    "\u{a0}",
    "\u{2003}",
    "\u{3000}",
    "“",
    "£",
    "\u{0}",
    "indemnification",
  ]
  kinds = 3 + rng.below(pieces.size - 2)
  for _ in 0..rng.below(2000) { text.add(pieces[rng.below(kinds)]) }
  expect spellings(text) == unicode.words(text)

  var expected = List<(Int, Int)>(), words_before = 0
  for i, line in text.lines() {
    count = unicode.words(line).size
    if count > 0 { expected.push((i + 1, words_before)) }
    words_before += count
  }

  expect lines_of(text) == expected
}

fn without_false_spaces(text: Str) -> Text {
  text.replace("\u{200a}", "<h>").replace("\u{1680}", "<o>")
}

test "words are split where Unicode has white space, except for two characters" (text: Text) {
  expected = without_false_spaces(text)
  expect spellings(text).map(word => without_false_spaces(word))
    == unicode.words(expected).map(word => "{word}")
}

test "only white space ends a word" {
  for code in 0..0x3100 {
    char = try Char.of(u32(code))
    expect split("a{char}b").size
      == if char.is_space() and code is not 0x200a | 0x1680 { 2 } else { 1 }
  }
}
