import random
import ./helpers { random_letters }
import ./passages { Passage, find_in, passages_of }

test passages_of {
  // A whole document is cited in preference to an earlier one that contains it.
  "|xabcx|abcx|xabc|abc|", "abc", 3                        => "abc@17"

  // A document that has both neighbors is cited in preference to an earlier one that has either.
  "|efg|abcdefg|", "abcefg", 3                             => "abc@5 efg@9"
  "|abc|abcdefg|", "abcXefg", 3                            => "abc@5 efg@9"
  "|abcdefg|abcdefghijk|", "abcefgijk", 3                  => "abc@9 efg@13 ijk@17"

  // So is one that has them all, even if each is in an earlier one too.
  "|abcx|xefg|abcdefg|", "abcefg", 3                       => "abc@11 efg@15"
  "|abcx|xefg|efgabc|abcdefg|", "abcefg", 3                => "abc@18 efg@22"

  // Of those, the fewest CUTs come first, then one that's cited anyway, and then the first indexed.
  "|abcdefgh|abcdefg|", "abcXefg", 3                       => "abc@10 efg@14"
  "|abcdefgh|abcdefg|", "abcXefgX", 3                      => "abc@1 efg@5"
  "|abc|efg|abcyyefg|abcyefg|", "abcefg", 3                => "abc@9 efg@14"
  "|abcd|hij|abcdyefgyhij|abcdydefgyhij|", "abcdefghij", 3 => "abcd@23 efg@29 hij@33"

  // An edge of the document comes before a place that's nearer to the neighbor.
  "|abcdefgxefg|", "abcefg", 3                             => "abc@1 efg@9"

  // If none has them all without overlap, each keeps its own source.
  "|abc|cde|abcde|", "abcXcde", 3                          => "abc@1 cde@5"
}

test "within the one document, passages are still cited near their neighbors" {
  far = "x".repeat(70)
  expect passages_of("|abc|efg|xabc{far}abcdefg|", "abcefg", 3) == "abc@83 efg@87"

  // That doesn't go so far as to add a CUT.
  expect passages_of("|abc|efg|abc{far}abcdefg|", "abcefg", 3) == "abc@9 efg@86"
}

test "within the one document, a passage that matched longest there stays where it was" {
  far = "x".repeat(70)
  expect passages_of("|abcd|abcd{far}efg{far}defg|", "abcdefgX", 3) == "abcd@6 efg@154"
}

// Returns the fewest CUTs of any way that the document has these passages in order from `at` on.
fn plain_cuts(document: Str, at: Int, draft: Str, chosen: [Passage]) -> Int? {
  passage = chosen.first() else return 0
  var fewest: Int? = none
  for start in at..document.size {
    if not document[start..].starts_with(draft[passage.start..passage.end]) { continue }
    end = start + passage.length()
    later = plain_cuts(document, end, draft, chosen[1..]) else break
    cuts = later
      + Int(passage.start == 0 and start > 0)
      + Int(passage.end == draft.size and end < document.size)
    fewest = min(fewest else cuts, cuts)
  }

  fewest
}

// Returns a few stock clauses, each of which is now and then followed by some other words.
fn any_clauses(edit rng: random.Rng, stock: [Text], most: Int, others: Str) -> Text {
  var letters = ""
  for _ in 0..=rng.below(most) {
    letters.add(stock[rng.below(stock.size)])
    letters.add(random_letters(edit rng, others, [0, 0, 1, 2, 70][rng.below(5)]))
  }

  letters
}

test "if a document has all the passages, one is cited for all, with the fewest CUTs" (seed: u64) {
  var rng = random.new(seed)
  (min_words, alphabet) = (1 + rng.below(9), ["ab", "abcdefgh"][rng.below(2)])
  stock = List.filled_by(3, _ => random_letters(edit rng, alphabet, min_words + rng.below(6)))
  documents = List.filled_by(8, _ => any_clauses(edit rng, stock, 5, "xyz"))
  text = "|{documents.join("|")}|"
  for _ in 0..5 {
    draft = any_clauses(edit rng, stock, 3, "N")
    chosen = find_in(text, draft, min_words)
    fewest = documents.filter_map(document => plain_cuts(document, 0, draft, chosen)).min()
    if fewest is none or chosen.is_empty() { continue }

    (first, last) = (chosen[0], chosen[chosen.size - 1])
    expect every i in 1..chosen.size { chosen[i - 1].source_end() <= chosen[i].source }
    expect not text[first.source..last.source_end()].has('|')
    expect fewest
      == Int(first.start == 0 and text[first.source - 1] != '|')
        + Int(last.end == draft.size and text[last.source_end()] != '|')
  }
}
