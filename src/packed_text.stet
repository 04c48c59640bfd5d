// A text of numbered words, each in as few bits as its vocabulary needs.
import ./library { WordId }

pub type Width = Int where 1 <= it <= 32

// The bytes go on this far past the last word, so that reading or comparing needs no special case.
const padding = 16

const chunk_words = 4096

// `edge` stands at positions -1 and `size`. It has every bit set, and no word has its number.
pub type PackedText {
  pub readonly bytes: List<u8>,
  pub readonly size: Size,
  pub readonly width: Width,
  pub readonly edge: WordId,
}

// Every word has to be below `vocabulary_size`.
pub fn PackedText.of(words: [WordId], vocabulary_size: u32) -> PackedText {
  var text = PackedText.blank(words.size, vocabulary_size)
  edge: List<WordId> = [text.edge]
  pack_words(edit text.bytes, edge + words + edge, text.width)
  text
}

// Packs a text on all cores. `fill(start, edit words)` has to give the words from `start` on.
pub inline fn PackedText.filled_by(
  size: Size,
  vocabulary_size: u32,
  fill: pure fn(Int, edit [WordId]),
) -> PackedText {
  var text = PackedText.blank(size, vocabulary_size)
  (width, edge) = (text.width, text.edge)
  used = text.bytes.size - padding
  text.bytes[..used].parallel_chunks(chunk_words / 8 * width, (offset, edit chunk) => {
    first = offset / width * 8 - 1
    var words = List.filled(min(chunk_words, size + 1 - first), edge)
    start = max(first, 0)
    fill(start, edit words[start - first..min(words.size, size - first)])
    pack_words(edit chunk, words, width)
  })

  text
}

fn PackedText.blank(size: Size, vocabulary_size: u32) -> PackedText {
  width = width_for(vocabulary_size)
  bytes = List.filled(first_bit(size + 1, width).ceil_div(8) + padding, u8(0))
  PackedText { bytes, size, width, edge: u32(mask(width)) }
}

pub simd fn pack_words(edit bytes: [u8], words: [WordId], width: Width) {
  // Narrow words go in twos, as far as a multiple of eight, which ends on a whole byte.
  paired = if 2 * width <= 56 { words.size / 8 * 8 } else { 0 }
  if paired > 0 {
    pack(
      edit bytes,
      paired / 2,
      2 * width,
      i => u64(words[2 * i]) | (u64(words[2 * i + 1]) << width),
    )
  }

  pack(edit bytes[paired / 8 * width..], words.size - paired, width, i => u64(words[paired + i]))
}

// Writes `count` values of `width` bits each.
pub inline fn pack(edit bytes: [u8], count: Int, width: Int, value: fn(Int) -> u64) {
  require 0 <= width <= 56

  var at = 0, pending: u64 = 0, pending_bits = 0
  for i in 0..count {
    pending |= value(i) << pending_bits
    if at + 8 <= bytes.size {
      bytes.store_le64(at, pending)
    } else {
      for k in 0..bytes.size - at { bytes[at + k] = u8.wrap(pending >> (8 * k)) }
    }

    whole_bytes = (pending_bits + width) >> 3
    pending >>= 8 * whole_bytes
    pending_bits = (pending_bits + width) & 7
    at += whole_bytes
  }
}

pub fn width_for(vocabulary_size: u32) -> Width { max(vocabulary_size.bit_width(), 1) }

inline fn first_bit(position: Int, width: Width) -> Int { (position + 1) * width }

// Returns the 57 or more bits from this one on, lowest first.
pub inline fn bits_from(bytes: [u8], bit: Int) -> u64 { bytes.load_le64(bit >> 3) >> (bit & 7) }

pub inline fn mask(bits: Int) -> u64 { (u64(1) << bits) - 1 }

pub inline fn PackedText.word_at(self, position: Int) -> WordId {
  u32(bits_from(@bytes, first_bit(position, @width)) & u64(@edge))
}

pub fn PackedText.words(self) -> List<WordId> { List.filled_by(@size, at => @word_at(at)) }

pub inline fn PackedText.prefetch(self, position: Int) {
  @bytes.prefetch(first_bit(position, @width) >> 3)
}

// Counts the words that are the same from two different positions on. It may stop anywhere past
// `enough` of them.
pub inline fn PackedText.common_length(self, one: u32, other: u32, enough: u32) -> Int {
  (one_bit, other_bit) = (first_bit(one, @width), first_bit(other, @width))
  var same = 0
  loop {
    difference = bits_from(@bytes, one_bit + same) ^ bits_from(@bytes, other_bit + same)
    if difference & mask(56) != 0 { return (same + difference.trailing_zeros()) / @width }
    same += 56
    if same >= (Int(enough) + 1) * @width { return Int(enough) + 1 }
  }
}

// Returns two words as one number, with the first in its low bits.
pub inline fn PackedText.pair_at(self, position: Int) -> u64 {
  if 2 * @width <= 56 {
    return bits_from(@bytes, first_bit(position, @width)) & mask(2 * @width)
  }

  u64(@word_at(position)) | (u64(@word_at(position + 1)) << @width)
}

// Hashes the few words from this position on.
pub inline fn PackedText.hash_at(self, position: Int) -> u64 {
  (bits_from(@bytes, first_bit(position, @width)) <<% 8) *% 0x9e37_79b9_7f4a_7c15
}
