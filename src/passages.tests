import random
import ./helpers

// Each letter is a word, and a bar is a boundary.
fn ids(letters: Str) -> List<WordId> {
  letters.bytes.map(letter => if letter == '|' { boundary } else { u32(letter) })
}

fn find_in(text: Str, draft: Str, min_words: MinWords) -> List<Passage> {
  parts = text.split('|').map(letters => letters.char_list().map(letter => "{letter}").join(" "))
  known = helpers.index_of(parts[1..parts.size - 1])
  numbered = draft.bytes.map(letter => known.approved.vocabulary.id_of([letter]))
  find(known.approved, known.graph, numbered, min_words)
}

// Returns each passage's letters, and their position in the text.
fn passages_of(text: Str, draft: Str, min_words: MinWords) -> Text {
  find_in(text, draft, min_words)
    .map(passage => "{draft[passage.start..passage.end]}@{passage.source}")
    .join(" ")
}

test passages_of {
  "|abcdef|", "abc", 3                      => "abc@1"
  "|abcdef|", "abc", 4                      => ""
  "|abcdef|", "abc", Int.max_value()        => ""
  "|abcdef|", "", 1                         => ""
  "|", "abc", 1                             => ""

  // A word was changed or dropped.
  "|abcdefg|", "abcXefg", 3                 => "abc@1 efg@5"
  "|abcdefg|", "abcefg", 3                  => "abc@1 efg@5"

  // A passage doesn't run on from one document into the next.
  "|abc|def|", "abcdef", 3                  => "abc@1 def@5"
  "|abc|def|", "abcdef", 4                  => ""

  // Overlapping runs meet as late as they can while both are long enough.
  "|abcdef|cdefghi|", "abcdefghi", 3        => "abcdef@1 ghi@12"
  "|abcdef|cdefg|", "abcdefg", 3            => "abcd@1 efg@10"

  // A whole document is cited in preference to an earlier one that contains it.
  "|xabcx|abcx|xabc|abc|", "abc", 3         => "abc@17"

  // A document that has both neighbors is cited in preference to an earlier one that has either.
  "|efg|abcdefg|", "abcefg", 3              => "abc@5 efg@9"
  "|abc|abcdefg|", "abcXefg", 3             => "abc@5 efg@9"
  "|abcdefg|abcdefghijk|", "abcefgijk", 3   => "abc@9 efg@13 ijk@17"

  // So is one that has them all, even if each is in an earlier one too.
  "|abcx|xefg|abcdefg|", "abcefg", 3        => "abc@11 efg@15"
  "|abcx|xefg|efgabc|abcdefg|", "abcefg", 3 => "abc@18 efg@22"

  // Of those, the fewest CUTs come first, then one that's cited anyway, and then the first indexed.
  "|abcdefgh|abcdefg|", "abcXefg", 3        => "abc@10 efg@14"
  "|abcdefgh|abcdefg|", "abcXefgX", 3       => "abc@1 efg@5"
  "|abc|efg|abcyyefg|abcyefg|", "abcefg", 3 => "abc@9 efg@14"
  "|abcd|hij|abcdyefgyhij|abcdydefgyhij|", "abcdefghij", 3 => "abcd@23 efg@29 hij@33"

  // An edge of the document comes before a place that's nearer to the neighbor.
  "|abcdefgxefg|", "abcefg", 3              => "abc@1 efg@9"

  // If none has them all without overlap, each keeps its own source.
  "|abc|cde|abcde|", "abcXcde", 3           => "abc@1 cde@5"
}

test "within the one document, passages are still cited near their neighbors" {
  far = "x".repeat(70)
  expect passages_of("|abc|efg|xabc{far}abcdefg|", "abcefg", 3) == "abc@83 efg@87"

  // That doesn't go so far as to add a CUT.
  expect passages_of("|abc|efg|abc{far}abcdefg|", "abcefg", 3) == "abc@9 efg@86"
}

test "and one that matched longest there stays where it was" {
  far = "x".repeat(70)
  expect passages_of("|abcd|abcd{far}efg{far}defg|", "abcdefgX", 3) == "abcd@6 efg@154"
}

test "the last check refuses a wrong passage" {
  excerpt = Excerpt { start: 0, words: ids("|abc|def|") }
  expect matches_excerpt(Passage { start: 0, end: 3, source: 1, excerpt }, ids("abc"), 3)
  expect not matches_excerpt(Passage { start: 0, end: 2, source: 1, excerpt }, ids("abc"), 3)
  expect not matches_excerpt(Passage { start: 0, end: 3, source: 1, excerpt }, ids("abX"), 3)
  expect not matches_excerpt(Passage { start: 0, end: 3, source: 3, excerpt }, ids("c|d"), 3)
  expect not matches_excerpt(Passage { start: 0, end: 3, source: 8, excerpt }, ids("abc"), 3)
}

// Returns the fewest new words, and then the fewest passages, by trying every stretch of the draft.
fn plain_best(text: Str, draft: Str, min_words: Int) -> (Int, Int) {
  var best = List.filled(draft.size + 1, (0, 0))
  for start in reverse 0..draft.size {
    best[start] = (best[start + 1].0 + 1, best[start + 1].1)
    for end in start + min_words..=draft.size {
      option = (best[end].0, best[end].1 + 1)
      if text.contains(draft[start..end]) and option < best[start] { best[start] = option }
    }
  }

  best[0]
}

fn random_letters(edit rng: random.Rng, alphabet: Str, size: Int) -> Text {
  var letters = ""
  for _ in 0..size { letters.push_char(Char(alphabet[rng.below(alphabet.size)])) }
  letters
}

test "no other choice has fewer new words, or as few in fewer passages" (seed: u64) {
  var rng = random.new(seed)
  for min_words in 1..=7 {
    text = "|{random_letters(edit rng, "aaaabbbbc|", 60)}|"
    draft = random_letters(edit rng, "aaaaaabbbbbbcd", 40)
    chosen = find_in(text, draft, min_words)
    new_words = draft.size - chosen.sum(passage => passage.length())
    expect (new_words, Int(chosen.size)) == plain_best(text, draft, min_words)
  }
}

fn plain_after(neighbor: Passage, passage: Passage, text: [WordId]) -> Size? {
  wording = text[passage.source..passage.source_end()]
  for start in neighbor.source_end()..=neighbor.source_end() + 64 {
    if text[start] == boundary { break }
    if text.slice(start, start + wording.size) == wording { return start }
  }

  none
}

fn plain_before(neighbor: Passage, passage: Passage, text: [WordId]) -> Size? {
  wording = text[passage.source..passage.source_end()]
  for end in reverse neighbor.source - 64..neighbor.source + 1 {
    if text[end - 1] == boundary { break }
    if text.slice(end - wording.size, end) == wording { return end - wording.size }
  }

  none
}

// Searches the whole text, for one pair after another.
fn plain_shared_sources(edit chosen: List<Passage>, text: [WordId]) {
  for i in 1..chosen.size {
    if plain_after(chosen[i - 1], chosen[i], text) is some(source) { chosen[i].source = source }
  }

  for i in reverse 1..chosen.size {
    if plain_after(chosen[i - 1], chosen[i], text) == chosen[i].source { continue }
    if plain_before(chosen[i], chosen[i - 1], text) is some(source) {
      chosen[i - 1].source = source
    }
  }
}

test "shared sources are those that a plain search finds" (seed: u64) {
  var rng = random.new(seed), draft = List<WordId>(), chosen = List<Passage>()
  letters = ids("|{random_letters(edit rng, "ab".repeat(40) + "|", 300)}|")
  text = helpers.renumber(letters, letters)
  for _ in 0..50 {
    length = 1 + rng.below(8)
    source = rng.below(text.size - length)
    if text[source..source + length].has(boundary) { continue }
    chosen.push(Passage { start: draft.size, end: draft.size + length, source })
    draft.extend(text[source..source + length])
  }

  var expected = copy chosen
  plain_shared_sources(edit expected, text)
  all = Span { start: 0, end: chosen.size }
  prefer_shared_sources(edit chosen, helpers.index_of_numbers(text).approved, draft, all)
  expect chosen == expected
}

// Returns the fewest CUTs of any way that the document has these passages in order from `at` on.
fn plain_cuts(document: Str, at: Int, draft: Str, chosen: [Passage]) -> Int? {
  passage = chosen.first() else return 0
  var fewest: Int? = none
  for start in at..document.size {
    if not document[start..].starts_with(draft[passage.start..passage.end]) { continue }
    end = start + passage.length()
    later = plain_cuts(document, end, draft, chosen[1..]) else break
    cuts = later
      + Int(passage.start == 0 and start > 0)
      + Int(passage.end == draft.size and end < document.size)
    fewest = min(fewest else cuts, cuts)
  }

  fewest
}

// Returns a few stock clauses, each of which is now and then followed by some other words.
fn any_clauses(edit rng: random.Rng, stock: [Text], most: Int, others: Str) -> Text {
  var letters = ""
  for _ in 0..=rng.below(most) {
    letters.add(stock[rng.below(stock.size)])
    letters.add(random_letters(edit rng, others, [0, 0, 1, 2, 70][rng.below(5)]))
  }

  letters
}

test "if a document has all the passages, one is cited for all, with the fewest CUTs" (seed: u64) {
  var rng = random.new(seed)
  (min_words, alphabet) = (1 + rng.below(9), ["ab", "abcdefgh"][rng.below(2)])
  stock = List.filled_by(3, _ => random_letters(edit rng, alphabet, min_words + rng.below(6)))
  documents = List.filled_by(8, _ => any_clauses(edit rng, stock, 5, "xyz"))
  text = "|{documents.join("|")}|"
  for _ in 0..5 {
    draft = any_clauses(edit rng, stock, 3, "N")
    chosen = find_in(text, draft, min_words)
    fewest = documents.filter_map(document => plain_cuts(document, 0, draft, chosen)).min()
    if fewest is none or chosen.is_empty() { continue }

    (first, last) = (chosen[0], chosen[chosen.size - 1])
    expect every i in 1..chosen.size { chosen[i - 1].source_end() <= chosen[i].source }
    expect not text[first.source..last.source_end()].has('|')
    expect fewest
      == Int(first.start == 0 and text[first.source - 1] != '|')
        + Int(last.end == draft.size and text[last.source_end()] != '|')
  }
}
