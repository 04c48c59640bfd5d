import random
import ./copies
import ./index { Index }
import ./library { WordId, boundary }
import ./numbering { Numbered, Shard }
import ./packed_text { PackedText }
import ./vocabulary { Interner }

// Numbers documents, each of which is a name and its contents.
pub fn numbered(documents: [(Str, Str)]) -> Numbered {
  var shard = Shard.new()
  for (name, contents) in documents { shard.add(name, contents) }
  shard.end_batch(0)
  numbering.join([shard])
}

pub fn index_of(documents: [Text]) -> Index {
  Index.new(numbered(documents.map(document => ("approved.txt", document[..]))))
}

// Numbers words as an index of `text` does, in the order that they first appear there.
pub fn renumber(words: [WordId], text: [WordId]) -> List<WordId> {
  kinds = Set.of(text)
  words.map(word => kinds.position(word).map(number => u32(number)) else library.unknown)
}

// This text needs no boundaries, and its copies are found though it's short.
pub fn index_of_numbers(words: [WordId]) -> Index {
  kinds = Set.of(words).keys()
  var interner = Interner.new()
  for number in 1..kinds.size { _ = interner.intern("{number}") }
  text = PackedText.of(renumber(words, words), u32(kinds.size))
  copied = copies.find(text, block_size: 50, spacing: 2)
  first_places = kinds.filter_map(kind => words.find(kind)).map(place => u32(place))
  Index.new(Numbered { ..numbered([]), text, copied, first_places, spellings: interner.spellings })
}

// How a text is pasted together. One number is drawn from each list, for the whole text.
pub data Pasting {
  kinds: List<Int> = [2, 3, 5, 60],  // how many different words there are
  longest_paste: List<Int> = [8, 40, 120],
  fewest_fresh: Int = 1,  // how many words are drawn between two pastes
  most_fresh: Int = 12,
  is_exact: Bool = false,
}

// Returns at least `size` words, which repeat earlier stretches. An exact paste comes from
// anywhere.
// Any other is like a stock clause: it tends to come from early in the text, and has a change or
// two.
pub fn pasted_text(edit rng: random.Rng, size: Int, pasting: Pasting = Pasting {}) -> List<u32> {
  kinds = pasting.kinds[rng.below(pasting.kinds.size)]
  longest_paste = pasting.longest_paste[rng.below(pasting.longest_paste.size)]
  var text: List<u32> = [0]
  while text.size < size {
    fresh = pasting.fewest_fresh + rng.below(pasting.most_fresh + 1 - pasting.fewest_fresh)
    for _ in 0..fresh { text.push(u32(rng.below(kinds))) }
    reach = if pasting.is_exact { text.size } else { min(text.size, 1 + rng.below(size)) }
    start = rng.below(reach)
    for i in 0..rng.below(longest_paste) {
      is_changed = not pasting.is_exact and rng.below(20) == 0
      text.push(if is_changed { u32(rng.below(kinds)) } else { text[start + i] })
    }
  }

  text
}

// Each letter is a word, and a bar is a boundary.
pub fn ids(letters: Str) -> List<WordId> {
  letters.bytes.map(letter => if letter == '|' { boundary } else { u32(letter) })
}

pub fn random_letters(edit rng: random.Rng, alphabet: Str, size: Int) -> Text {
  var letters = ""
  for _ in 0..size { letters.push_char(Char(alphabet[rng.below(alphabet.size)])) }
  letters
}
