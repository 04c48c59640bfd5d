import random
import ./helpers { ids, random_letters }

// Each letter is a word, and a bar in `text` is a boundary.
pub fn find_in(text: Str, draft: Str, min_words: MinWords) -> List<Passage> {
  parts = text.split('|').map(letters => letters.char_list().map(letter => "{letter}").join(" "))
  known = helpers.index_of(parts[1..parts.size - 1])
  numbered = draft.bytes.map(letter => known.approved.vocabulary.id_of([letter]))
  find(known.approved, known.graph, numbered, min_words)
}

// Returns each passage's letters, and their position in the text.
pub fn passages_of(text: Str, draft: Str, min_words: MinWords) -> Text {
  find_in(text, draft, min_words)
    .map(passage => "{draft[passage.start..passage.end]}@{passage.source}")
    .join(" ")
}

test passages_of {
  "|abcdef|", "abc", 3               => "abc@1"
  "|abcdef|", "abc", 4               => ""
  "|abcdef|", "abc", Int.max_value() => ""
  "|abcdef|", "", 1                  => ""
  "|", "abc", 1                      => ""

  // A word was changed or dropped.
  "|abcdefg|", "abcXefg", 3          => "abc@1 efg@5"
  "|abcdefg|", "abcefg", 3           => "abc@1 efg@5"

  // A passage doesn't run on from one document into the next.
  "|abc|def|", "abcdef", 3           => "abc@1 def@5"
  "|abc|def|", "abcdef", 4           => ""

  // Overlapping runs meet as late as they can while both are long enough.
  "|abcdef|cdefghi|", "abcdefghi", 3 => "abcdef@1 ghi@12"
  "|abcdef|cdefg|", "abcdefg", 3     => "abcd@1 efg@10"
}

test "a passage that's too short, or differs from its source, doesn't match its excerpt" {
  excerpt = Excerpt { start: 0, words: ids("|abc|def|") }
  expect matches_excerpt(Passage { start: 0, end: 3, source: 1, excerpt }, ids("abc"), 3)
  expect not matches_excerpt(Passage { start: 0, end: 2, source: 1, excerpt }, ids("abc"), 3)
  expect not matches_excerpt(Passage { start: 0, end: 3, source: 1, excerpt }, ids("abX"), 3)
  expect not matches_excerpt(Passage { start: 0, end: 3, source: 3, excerpt }, ids("c|d"), 3)
  expect not matches_excerpt(Passage { start: 0, end: 3, source: 8, excerpt }, ids("abc"), 3)
}

// Returns the fewest new words, and then the fewest passages, by trying every stretch of the draft.
fn plain_best(text: Str, draft: Str, min_words: Int) -> (Int, Int) {
  var best = List.filled(draft.size + 1, (0, 0))
  for start in reverse 0..draft.size {
    best[start] = (best[start + 1].0 + 1, best[start + 1].1)
    for end in start + min_words..=draft.size {
      option = (best[end].0, best[end].1 + 1)
      if text.contains(draft[start..end]) and option < best[start] { best[start] = option }
    }
  }

  best[0]
}

test "no other passages leave fewer words new, or as few in fewer passages" (seed: u64) {
  var rng = random.new(seed)
  for min_words in 1..=7 {
    text = "|{random_letters(edit rng, "aaaabbbbc|", 60)}|"
    draft = random_letters(edit rng, "aaaaaabbbbbbcd", 40)
    chosen = find_in(text, draft, min_words)
    new_words = draft.size - chosen.sum(passage => passage.length())
    expect (new_words, Int(chosen.size)) == plain_best(text, draft, min_words)
  }
}
