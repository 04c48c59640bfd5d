import random
import ./helpers { Pasting }

// Tries every place in the text, for every word of the draft.
fn plain_longest(text: [WordId], draft: [WordId]) -> List<Run> {
  List.filled_by(draft.size, at => {
    var best = Run { length: 0, source_end: 0 }
    for last in 0..text.size {
      var length = 0
      while length <= min(at, last) and draft[at - length] == text[last - length] { length += 1 }
      if length > best.length {
        best = Run { length: u32(length), source_end: u32(last + 1) }
      }
    }

    best
  })
}

fn fast_longest(
  text: [WordId],
  draft: [WordId],
  min_words: Int = 1,
  part_words: Int = 500,
) -> List<Run> {
  known = helpers.index_of_numbers(text)
  longest(known.approved, known.graph, helpers.renumber(draft, text), min_words, part_words)
}

test "a run falls back to its longest familiar suffix" {
  found = fast_longest([1, 2, 3, 0, 2, 3, 4], [1, 2, 3, 4, 4, library.unknown, 3])
  expect found.map(run => Int(run.length)) == [1, 2, 3, 3, 1, 0, 1]
  expect found.map(run => Int(run.source_end)) == [1, 2, 3, 7, 7, 0, 3]
}

test "every short text of two words agrees with a plain search" {
  // This has every run of five such words.
  draft = "000001000110010100111010110111110000".bytes.map(digit => u32(digit - '0'))
  for size in 0..=11 {
    for bits in 0..1 << size {
      text = List.filled_by(size, i => u32((bits >> i) & 1))
      expect fast_longest(text, draft + text) == plain_longest(text, draft + text)
    }
  }
}

test "texts and drafts that were pasted together agree with a plain search" (seed: u64) {
  var rng = random.new(seed)
  pasting = Pasting { longest_paste: [2, 8, 40], fewest_fresh: 0, most_fresh: 1, is_exact: true }
  pasted = helpers.pasted_text(edit rng, 700, pasting)
  expected = plain_longest(pasted[..400], pasted[380..])
  expect fast_longest(pasted[..400], pasted[380..]) == expected

  // Runs that are too short are left out, and dividing the draft changes nothing.
  min_words = 1 + rng.below(14)
  expect fast_longest(pasted[..400], pasted[380..], min_words, 1 + rng.below(200))
    == expected.map(run => if run.length < min_words {
      Run { length: 0, source_end: 0 }
    } else {
      run
    })
}
