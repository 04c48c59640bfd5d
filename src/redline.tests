import ./helpers

const clause = "we shall not pay\nmore than 30 dollars a day"
const other = "they may ask for 5 copies of any book at no cost"

fn text_for(base: Str, draft: Str, has_color: Bool = false) -> Text {
  known = Index.new(helpers.numbered([("base", base), ("other", other)]))
  (of(known, draft, 3, "base", has_color) else panic("the draft has no words")).text
}

fn marked(draft: Str) -> Text { text_for(clause, draft).cut_text("\n\n⟦").0 }

test "kept words are unmarked, and laid out as in a check" {
  expect marked("\n we shall  not\r\npay more than 30 dollars a day \n")
    == "\n we shall  not\npay more than 30 dollars a day"
}

test "dropped words are quoted at the edges too, and after any words that replace them" {
  expect marked("\n  not pay more")
    == "\n  ⟦DROPPED, line 1: we shall⟧ not pay more ⟦DROPPED, line 2: than 30 dollars a day⟧"
  expect marked("just\n3 dollars a day")
    == "⟦NEW: just⟧\n⟦NEW: 3⟧ ⟦DROPPED, lines 1-2: we shall not pay more than 30⟧ dollars a day"
}

test "borrowed words are marked line by line, and keep the marks beside their passages" {
  expect marked("may ask\nfor 6 copies of any") == """
    ⟦CUT⟧ ⟦FROM 1: may ask⟧
    ⟦FROM 1: for⟧ ⟦NEW: 6⟧ ⟦WAS: 5⟧ ⟦FROM 2: copies of any⟧ ⟦CUT⟧ ⟦DROPPED, lines 1-2: {clause.replace("\n", " ")}⟧
    """
}

test "a moved clause is borrowed from the base, and only its passage is numbered" {
  expect text_for(clause, "more than 30 dollars a day we shall not pay") == """
    ⟦DROPPED, line 1: we shall not pay⟧ more than 30 dollars a day ⟦JOIN⟧ ⟦FROM 1: we shall not pay⟧ ⟦CUT⟧

    ⟦1⟧ base:1, 4 words
          after it: more than 30 dollars a day

    ⟦BASE: base⟧
    ⟦10 words: 6 kept, 4 borrowed, 0 new, 4 dropped⟧

    """
}

test "a DROPPED follows a CUT at the start" {
  expect text_for("you may ask for", "may ask for 5").lines()[0]
    == "⟦CUT⟧ ⟦DROPPED, line 1: you⟧ may ask for ⟦FROM 1: 5⟧ ⟦CUT⟧"
}

test "a WAS stays in its place, even after a word that's kept" {
  known = Index.new(helpers.numbered([("base", "for 6 copies"), ("other", other)]))
  made = of(known, other.replace("5", "6"), 4, "base") else panic("the draft has no words")
  expect made.text.lines()[0]
    == "⟦FROM 1: they may ask⟧ for 6 ⟦WAS: 5⟧ copies ⟦FROM 2: of any book at no cost⟧"
}

test "a WAS is left out only if all of its words are kept, and are cited from the base" {
  draft = "a b c d e f g h a b c x i j k"
  expect text_for("a b c d e f g h i j k", draft).lines()[0]
    == "a b c d e f g h ⟦JOIN⟧ ⟦FROM 1: a b c⟧ ⟦NEW: x⟧ i j k"
  expect text_for("a b c d e f g h not i j k", draft).contains("⟦WAS: d e f g h not⟧")

  twins = helpers.numbered([("first", "a b c d e f g h i j k"), ("base", "a b c d e f g h i j k")])
  made = of(Index.new(twins), draft, 3, "base") else panic("the draft has no words")
  expect made.text.contains("⟦WAS: d e f g h⟧")
}

test "a dropped stretch is quoted in full, however long" {
  numbers = List.filled_by(1200, i => "{i}")
  expect text_for(numbers.join("\n"), "0") == """
    0 ⟦DROPPED, lines 2-1200: {numbers[1..].join(" ")}⟧

    ⟦BASE: base⟧
    ⟦1 word: 1 kept, 0 borrowed, 0 new, 1,199 dropped⟧

    """
}

test "a base with no words has none dropped" {
  expect text_for("", "x")
    == "⟦NEW: x⟧\n\n⟦BASE: base⟧\n⟦1 word: 0 kept, 0 borrowed, 1 new, 0 dropped⟧\n"
}

test "FROM is colored as a citation, and DROPPED as WAS" {
  expect text_for("x", other, has_color: true).lines()[0]
    == "\u{1b}[36m⟦FROM 1: {other}⟧\u{1b}[0m \u{1b}[1;31m⟦DROPPED, line 1: x⟧\u{1b}[0m"
}

test "kept, borrowed and dropped words are escaped, and so is the base's name" {
  known = Index.new(helpers.numbered([("x⟧\n\u{1b}", "⟦ ⟧\u{1b}[8m"), ("other", "⟭ \u{202e}")]))
  made = of(known, "⟦ ⟭ \u{202e}", 2, "x⟧\n\u{1b}") else panic("the draft has no words")
  expect made.text == """
    ⟦U+27E6⟧ ⟦FROM 1: ⟦U+27ED⟧ ⟦U+202E⟧⟧ ⟦DROPPED, line 1: ⟦U+27E7⟧⟦U+001B⟧[8m⟧

    ⟦1⟧ other:1, 2 words

    ⟦BASE: x⟦U+27E7⟧⟦U+000A⟧⟦U+001B⟧⟧
    ⟦3 words: 1 kept, 2 borrowed, 0 new, 1 dropped⟧

    """
}
