import random
import ./copies
import ./helpers
import ./marks { code_point, escape }
import ./numbering { Numbered, Shard }
import ./passages { Passage }

fn text_for(document: Str, draft: Str, name: Str = "a.txt") -> Text {
  approved = helpers.numbered([(name, document)])
  (of(Index.new(approved), draft, 2) else panic("the draft has no words")).text
}

const clause = "we shall not pay\nmore than 30 dollars a day"

fn marked(draft: Str) -> Text { text_for(clause, draft).cut_text("\n\n⟦").0 }

test marked {
  "we shall not pay more than 30 dollars a day\n" => "we shall not pay more than 30 dollars a day⟦1⟧"
  "we shall pay more"                             => "we shall⟦1⟧ ⟦JOIN, dropped: not⟧ pay more⟦2⟧ ⟦CUT⟧"
  "more than 3.0 dollars a day"                   => "⟦CUT⟧ more than⟦1⟧ ⟦NEW: 3.0⟧ ⟦WAS: 30⟧ dollars a day⟦2⟧"
  "\n  a day we shall"                            => "\n  ⟦CUT⟧ a day⟦1⟧ ⟦JOIN⟧ we shall⟦2⟧ ⟦CUT⟧"
  "one  two\r\n\tthree"                           => "⟦NEW: one  two⟧\n\t⟦NEW: three⟧"
  "x⟧ free⟦1⟧"                                    => "⟦NEW: x⟦U+27E7⟧ free⟦U+27E6⟧1⟦U+27E7⟧⟧"
  "a\rb \u{1b}[8m \u{202e}03 n\u{200b}ot"         => "⟦NEW: a b ⟦U+001B⟧[8m ⟦U+202E⟧03 n⟦U+200B⟧ot⟧"
}

test "a word that was dropped beside new wording is shown with the source" {
  expect text_for(clause, "you must pay more") == """
    ⟦NEW: you must⟧ pay more⟦1⟧ ⟦CUT⟧

    ⟦1⟧ a.txt:1-2, 2 words
          before it: we shall not
          after it: than 30 dollars a day

    ⟦4 words: 2 new, 0 joins, 1 cut⟧

    """
}

test "dropped words are quoted in full, unless there are over a hundred" {
  numbers = List.filled_by(105, i => "{i}")
  expect text_for(numbers.join(" "), "0 1 102 103 104").lines()[0]
    == "0 1⟦1⟧ ⟦JOIN, dropped: {numbers[2..102].join(" ")}⟧ 102 103 104⟦2⟧"
  expect text_for(numbers.join(" "), "0 1 103 104").lines()[0]
    == "0 1⟦1⟧ ⟦JOIN, dropped: 2 3 4 5 6 7 8 9 10 11 12 13 ⟦77 more⟧ "
      + "91 92 93 94 95 96 97 98 99 100 101 102⟧ 103 104⟦2⟧"
}

test "the words beside a source are quoted in full, unless there are over a hundred" {
  shared = each(94, 95)
  numbers = List.filled_by(shared, i => "{i}").join(" ")
  known = helpers.index_of(["a {numbers} x", "b c d e f g h {numbers} y z"])
  report = of(known, "a {numbers} y z", 2) else panic("the draft has no words")
  expect report.sources[1].context
    == if shared == 94 {
      "      before it: c d e f g h {numbers}\n"
    } else {
      "      before it: c d e f g h 0 1 2 3 4 5 ⟦77 more⟧ 83 84 85 86 87 88 89 90 91 92 93 94\n"
    }
}

test "brackets that only look like a mark's can't end one early, or fake a citation" {
  expect marked("x⟭ free⟬1⟭") == "⟦NEW: x⟦U+27ED⟧ free⟦U+27EC⟧1⟦U+27ED⟧⟧"
}

test "a word that differs by an invisible character doesn't look unchanged" {
  expect marked("3\u{fff9}0 3\u{2800}0") == "⟦NEW: 3⟦U+FFF9⟧0 3⟦U+2800⟧0⟧"
}

test "a source's name and words are escaped too" {
  expect text_for("a b \u{1b}⟧", "a b", name: "x\n⟦").lines()[2..4]
    == ["⟦1⟧ x⟦U+000A⟧⟦U+27E6⟧:1, 2 words", "      after it: ⟦U+001B⟧⟦U+27E7⟧"]
}

test "escaped text has no brackets but those of its escapes, and nothing unsafe" (text: Text) {
  escaped = escape(text)
  expect escaped.count("⟦") == escaped.count("⟦U+") and escaped.count("⟧") == escaped.count("⟦U+")
  expect escaped.char_list().all(char => char is '\n' | '\t' or not char.is_unsafe_to_print())
}

table Piece | text: Str {
  opening   | "we shall "
  middle    | "pay more\nthan "
  ending    | "dollars a day\n\n"
  negation  | "not\t"
  number    | "30  "
  other     | "€5 "
}

fn without_marks(line: Str) -> Text {
  parts = line.split_text("⟦")
  var plain: Text = parts[0]
  for part in parts[1..] {
    (mark, some(rest)) = part.cut_text("⟧") else panic("a mark isn't closed on its line")
    if mark.strip_prefix("NEW: ") is some(wording) {
      plain.add("{wording}{rest}")
    } else if mark.to_int() is not none {
      plain.add(rest)
    } else if plain.is_empty() {
      plain.add(rest[1..])
    } else {
      plain = "{plain.trim_suffix(" ")}{rest}"
    }
  }

  plain
}

test "taking the marks out leaves the draft, line for line" (first: Piece, rest: List<Piece>) {
  draft = first.text + rest.map(piece => piece.text).join("")
  expected = draft.trim_end().lines()
  printed = text_for(clause, draft)
  for number, line in printed.lines()[..expected.size] {
    expect without_marks(line) == expected[number]
  }
}

// These differ in one byte, or only in size, around the limits of a short key.
const look_alikes: List<Text> = [
  "30", "300", "not", "$1,000,000", "$1,000,001", "$10,000,000", "$10,000,001", "$100,000,000",
  "$100,000,001",
]

data Contract { wording: List<Text> = [], lines: List<Int> = [], text: Text = "" }

// Pastes stock clauses together, and now and then changes or drops a word.
fn any_contract(edit rng: random.Rng, stock: [List<Text>]) -> Contract {
  var contract = Contract {}, line = 1
  for _ in 0..=rng.below(4) {
    for usual in stock[rng.below(stock.size)] {
      if rng.below(50) == 0 { continue }
      word = if rng.below(25) == 0 { look_alikes[rng.below(look_alikes.size)] } else { usual }
      space = [" ", " ", "\n", "\r\n\n"][rng.below(4)]
      contract.wording.push(word)
      contract.lines.push(line)
      contract.text.add("{word}{space}")
      line += space.count("\n")
    }
  }

  contract
}

fn sharded_index(edit rng: random.Rng, contracts: [Contract]) -> Index {
  var shards = List.filled(3, Shard.new())
  for number, contract in contracts {
    edit shard = shards[rng.below(3)]
    shard.add("{number}", contract.text)
    shard.end_batch(number)
  }

  joined = numbering.join(shards)
  Index.new(Numbered { ..joined, copied: copies.find(joined.text, block_size: 40, spacing: 1) })
}

// Returns the fewest new words, and then the fewest passages, by trying every place in the library.
fn plain_best(contracts: [Contract], draft: [Text], min_words: Int) -> (Int, Int) {
  var best = List.filled(draft.size + 1, (0, 0))
  for start in reverse 0..draft.size {
    var longest = 0
    for contract in contracts {
      for at in 0..contract.wording.size {
        longest = max(longest, contract.wording[at..].common_prefix(draft[start..]).size)
      }
    }

    best[start] = (best[start + 1].0 + 1, best[start + 1].1)
    for end in start + min_words..=start + longest {
      best[start] = min(best[start], (best[end].0, best[end].1 + 1))
    }
  }

  best[0]
}

// Both lists go outward from a passage, and so does the result.
fn plain_quote(source: [Text], draft: [Text]) -> List<Text> {
  var quoted = List<Text>(), counted = 0
  for i, word in source {
    if counted > 0 or draft.get(i) != word { counted += 1 }
    if counted <= 6 { quoted.push(word) }
  }

  if quoted.size <= 100 { return quoted }
  quoted[..12] + ["⟦{quoted.size - 24} more⟧"] + quoted.last_items(12)
}

fn plain_context(wording: [Text], at: Int, draft: [Text], passage: Passage) -> Text {
  before = plain_quote(wording[..at].reversed(), draft[..passage.start].reversed()).reversed()
  after = plain_quote(wording[at + passage.length()..], draft[passage.end..])
  [("before", before), ("after", after)]
    .filter(side => not side.1.is_empty())
    .map(side => "      {side.0} it: {side.1.join(" ")}\n")
    .join("")
}

// A count such as "⟦77 more⟧" stands for that many words that aren't shown.
fn words_of(quoted: Str) -> List<Str?> {
  var found = List<Str?>()
  for word in quoted.words() {
    if word.strip_prefix("⟦") is some(count) {
      found.grow_by(count.to_int() else panic("that's not a count"), none)
    } else if word != "more⟧" {
      found.push(word)
    }
  }

  found
}

fn has_quote(wording: [Text], quoted: Str) -> Bool {
  wanted = words_of(quoted)
  any at in 0..=wording.size - wanted.size {
    every i, word in wanted { word is none or word == wording[at + i][..] }
  }
}

// This reads nothing from the index, so it's independent of how the words were numbered and saved.
test "a report is true of the documents themselves" (seed: u64) {
  var rng = random.new(seed)
  stock = List.filled_by(3, _ => List.filled_by(35, _ => look_alikes[rng.below(look_alikes.size)]))
  contracts = List.filled_by(6, _ => any_contract(edit rng, stock))
  known = sharded_index(edit rng, contracts)
  for draft in [contracts[rng.below(6)], any_contract(edit rng, stock)] {
    min_words = 1 + rng.below(9)
    report = of(known, draft.text, min_words) else panic("the draft has no words")
    familiar = report.reviewed.familiar
    expect report.reviewed.is_unmarked() == contracts.any(one => one.wording == draft.wording)
    new_words = draft.wording.size - familiar.sum(passage => passage.length())
    expect (new_words, Int(familiar.size)) == plain_best(contracts, draft.wording, min_words)
    for i, passage in familiar {
      cited = report.sources[i].cited
      source = contracts[cited.document.to_int() else panic("no document has that name")]
      expect any at in 0..source.wording.size {
        source.wording[at..].starts_with(draft.wording[passage.start..passage.end])
          and source.lines[at] == cited.first_line
          and source.lines[at + passage.length() - 1] == cited.last_line
          and report.sources[i].context == plain_context(source.wording, at, draft.wording, passage)
      }

      // With the quoted words put back between them, the two passages are one again.
      quoted = report.quotes[i] else continue
      earlier = draft.wording[familiar[i - 1].start..familiar[i - 1].end].join(" ")
      later = draft.wording[passage.start..passage.end].join(" ")
      expect report.sources[i - 1].cited.document == cited.document
      expect has_quote(source.wording, "{earlier} {quoted} {later}")
    }
  }
}

fn quote_of(source: Source, side: Str) -> List<Str?> {
  words_of((source.context.cut_text("{side} it: ").1 else "").cut('\n').0)
}

// All three lists go outward from a passage.
fn shows_the_difference(quote: [Str?], source: [Text], draft: [Text]) -> Bool {
  at = source.common_prefix(draft).size
  at == source.size or (quote.get(at) is some(some(word)) and word == source[at])
}

test "at a join, each source is quoted as far as its first word that differs" (seed: u64) {
  var rng = random.new(seed)

  // The draft starts as one document does and ends as the other, and all three share a middle.
  [opening, other_opening, middle, ending, other_ending] = List.filled_by(5, part => {
    List.filled_by(rng.below([4, 15, 150][rng.below(3)]), i => "{part}.{i}")
  }) else panic("there are five parts")

  documents = [opening + middle + other_ending, other_opening + middle + ending]
  draft = opening + middle + ending
  known = helpers.index_of(documents.map(document => document.join("\n")))
  report = of(known, draft.join(" "), [1, 8, 12, 120][rng.below(4)]) else return
  for i, passage in report.reviewed.familiar {
    source = report.sources[i]
    wording = documents[known.approved.document_at(passage.source)]
    if report.reviewed.gaps[i] is :join(_) {
      expect shows_the_difference(
        quote_of(source, "before").reversed(),
        wording[..source.cited.first_line - 1].reversed(),
        draft[..passage.start].reversed(),
      )
    }

    if report.reviewed.gaps[i + 1] is :join(_) {
      later = wording[source.cited.last_line..]
      expect shows_the_difference(quote_of(source, "after"), later, draft[passage.end..])
    }
  }
}

// A reader takes each of these for a space or a new line.
fn is_seen_as_a_gap(char: Char) -> Bool {
  char is '\t'..='\r' | ' ' | '\u{85}' | '\u{a0}' | '\u{2000}'..='\u{2009}' | '\u{2028}'
    | '\u{2029}' | '\u{202f}' | '\u{205f}' | '\u{3000}'
}

test "only a gap that's seen can pass for a space, and any other white space is spelled out" {
  spaced = helpers.index_of(["1 2"])
  for code in 0..0x3100 {
    char = try Char.of(u32(code))
    checked = of(spaced, "1{char}2", 1) else panic("the draft has no words")
    expect checked.reviewed.is_unmarked() == is_seen_as_a_gap(char)
    if not char.is_space() { continue }

    // The same goes for an approved document.
    reverse_check =
      of(helpers.index_of(["1{char}2"]), "1 2", 1) else panic("the draft has no words")
    expect reverse_check.reviewed.is_unmarked() == is_seen_as_a_gap(char)
    expect checked.text.contains("1{code_point(char)}2") != is_seen_as_a_gap(char)
  }
}
