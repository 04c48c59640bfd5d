// A text of numbered words, each in as few bits as its vocabulary needs. An index saves these same
// bytes.
import ./library { WordId }

pub type Width = Int where 1 <= it <= 32

// The bytes go on this far past the last word, so that reading or comparing needs no special case.
const padding = 16

// `edge` stands at positions -1 and `size`. It has every bit set, and no word has its number.
pub type PackedText {
  pub readonly bytes: List<u8>,
  pub readonly size: Size,
  pub readonly width: Width,
  pub readonly edge: WordId,
}

// Every word has to be below `vocabulary_size`.
pub fn PackedText.of(words: [WordId], vocabulary_size: u32) -> PackedText {
  width = max(vocabulary_size.bit_width(), 1)
  edge = u32(mask(width))
  var bytes = List.filled(first_bit(words.size + 1, width).ceil_div(8) + padding, u8(0))
  for at in -1..=words.size {
    bit = first_bit(at, width)
    word = u64(words.get(at) else edge)
    bytes.store_le64(bit >> 3, bytes.load_le64(bit >> 3) | (word << (bit & 7)))
  }

  PackedText { bytes, size: words.size, width, edge }
}

pub inline fn first_bit(position: Int, width: Width) -> Int { (position + 1) * width }

// Returns the 57 or more bits from this one on, lowest first.
pub inline fn bits_from(bytes: [u8], bit: Int) -> u64 { bytes.load_le64(bit >> 3) >> (bit & 7) }

pub inline fn mask(bits: Int) -> u64 { (u64(1) << bits) - 1 }

pub inline fn PackedText.word_at(self, position: Int) -> WordId {
  u32(bits_from(@bytes, first_bit(position, @width)) & u64(@edge))
}

pub fn PackedText.words(self) -> List<WordId> { List.filled_by(@size, at => @word_at(at)) }

pub inline fn PackedText.prefetch(self, position: Int) {
  @bytes.prefetch(first_bit(position, @width) >> 3)
}

// Counts the words that are the same from two different positions on. It may stop anywhere past
// `enough` of them.
pub inline fn PackedText.common_length(self, one: u32, other: u32, enough: u32) -> Int {
  (one_bit, other_bit) = (first_bit(one, @width), first_bit(other, @width))
  var same = 0
  loop {
    difference = bits_from(@bytes, one_bit + same) ^ bits_from(@bytes, other_bit + same)
    if difference & mask(56) != 0 { return (same + difference.trailing_zeros()) / @width }
    same += 56
    if same >= (Int(enough) + 1) * @width { return Int(enough) + 1 }
  }
}

// Returns two words as one number, with the first in its low bits.
pub inline fn PackedText.pair_at(self, position: Int) -> u64 {
  if 2 * @width <= 56 {
    return bits_from(@bytes, first_bit(position, @width)) & mask(2 * @width)
  }

  u64(@word_at(position)) | (u64(@word_at(position + 1)) << @width)
}
