// Finds some wording in a text by the search of Knuth, Morris and Pratt. That never goes back, so a
// repetitive text doesn't slow it, and the text can come a piece at a time.
import ./library { WordId }

// For each number of the wording's first words, `borders` has the most that both start and end
// those, short of them all. The text so far ends with `matched` of its first words.
pub type Finder { wording: [WordId], borders: List<Int>, matched: Int = 0 }

pub fn Finder.new(wording: [WordId]) -> Finder {
  var borders = List.filled(wording.size + 1, 0)
  for at in 1..wording.size {
    borders[at + 1] = extended(wording, borders, borders[at], wording[at])
  }

  Finder { wording, borders }
}

// Goes on through the text's next piece, and returns where the wording first ends in that piece.
// The search is over once it has been found.
pub fn Finder.first_end(edit self, piece: [WordId]) -> Int? {
  var matched = @matched
  for at, word in piece {
    matched = extended(@wording, @borders, matched, word)
    if matched == @wording.size { return at + 1 }
  }

  @matched = matched
  none
}

// A text ended with `matched` of the wording's first words. Returns how many it does after `word`.
inline fn extended(wording: [WordId], borders: [Int], matched: Int, word: WordId) -> Int {
  var length = matched
  while wording[length] != word {
    if length == 0 { return 0 }
    length = borders[length]
  }

  length + 1
}
