// A text of numbered words, each in as few bits as its vocabulary needs.
part proofs/packed_text

import ./hashing
import ./library { WordId }

pub type Width = Int where 1 <= it <= 32

// The bytes go on this far past the last word, so that reading or comparing needs no special case.
const padding = 16

const chunk_words = 4096

// `edge` stands at positions -1 and `size`. It has every bit set, and no word has its number.
pub type PackedText {
  pub readonly bytes: List<u8>,
  pub readonly size: Size,
  pub readonly width: Width,
  pub readonly edge: WordId,
}
  claim @edge == (1 << @width) - 1

pub spec fn PackedText.word(self, position: Int) -> Int { unpacked(@bytes, @width, position + 1) }

// Value `i` of some that are packed from the lowest bit on, `width` bits each.
pub spec fn unpacked(bytes: [u8], width: Int, i: Int) -> Int {
  opaque

  claim result >= 0

  number_at(bytes, i * width, width)
}

// Every word has to be below `vocabulary_size`.
pub fn PackedText.of(words: [WordId], vocabulary_size: u32) -> PackedText {
  claim result.size == words.size and every at in 0..words.size { result.word(at) == words[at] }

  var text = PackedText.blank(words.size, vocabulary_size)
  edge: List<WordId> = [text.edge]
  pack_words(edit text.bytes, edge + words + edge, text.width)
  text
}

// A chunk of the text starts and ends on a whole byte, given the edge before the first.
spec fn chunk_start(at: Int) -> Int { max((at + 1) / chunk_words * chunk_words - 1, 0) }

spec fn chunk_end(at: Int, size: Int) -> Int {
  min(((at + 1) / chunk_words + 1) * chunk_words - 1, size)
}

// Packs a text on all cores. `words_in(start, end)` has to give its words start..end.
pub inline fn PackedText.filled_by(
  size: Size,
  vocabulary_size: u32,
  words_in: pure fn(Int, Int) -> List<WordId>,
) -> PackedText {
  claim result.size == size
  claim every at in 0..size {
    words_in(chunk_start(at), chunk_end(at, size)).get(at - chunk_start(at)) is some(word)
      and result.word(at) == word
  }

  var text = PackedText.blank(size, vocabulary_size)
  (width, edge) = (text.width, text.edge)
  used = text.bytes.size - padding
  edit bytes = text.bytes[..used]
  bytes.parallel_chunks(chunk_words / 8 * width, (offset, edit chunk) => {
    invariant every at in 0..size {
      if at + 1 < offset.ceil_div(chunk_words / 8 * width) * chunk_words {
        words_in(chunk_start(at), chunk_end(at, size)).get(at - chunk_start(at)) is some(word)
          and unpacked(bytes, width, at + 1) == word
      }
    }

    first = offset / width * 8 - 1
    var words = words_in(max(first, 0), min(first + chunk_words, size))
    if words.size != min(first + chunk_words, size) - max(first, 0) {
      panic("a chunk has the wrong size")
    }

    if first < 0 { words.insert(0, edge) }
    if first + chunk_words > size { words.push(edge) }
    spec number = offset / (chunk_words / 8 * width)
    prove offset == number * (chunk_words / 8 * width)
    prove offset.ceil_div(chunk_words / 8 * width) == number
    prove (offset + chunk.size).ceil_div(chunk_words / 8 * width) == number + 1
    prove first + 1 == number * chunk_words
    spec before = bytes
    pack_words(edit chunk, words, width)
    proof chunk_is_packed(before, bytes, offset, offset + chunk.size, width, first + 1, words)
    prove every at in max(first, 0)..min(first + chunk_words, size) {
      chunk_start(at) == max(first, 0) and chunk_end(at, size) == min(first + chunk_words, size)
    }
  })

  text
}

fn PackedText.blank(size: Size, vocabulary_size: u32) -> PackedText {
  width = width_for(vocabulary_size)
  bytes = List.filled(first_bit(size + 1, width).ceil_div(8) + padding, u8(0))
  PackedText { bytes, size, width, edge: u32(mask(width)) }
}

pub simd fn pack_words(edit bytes: [u8], words: [WordId], width: Width) {
  require words.size * width <= 8 * bytes.size
  claim every i in 0..words.size { unpacked(bytes, width, i) == words[i] }

  var largest: u32 = 0
  for word in words { largest = max(largest, word) }
  _ = fitting(largest, width)
  prove every word in words { word <= largest }

  // Narrow words go in twos, as far as a multiple of eight, which ends on a whole byte.
  paired = if 2 * width <= 56 { words.size / 8 * 8 } else { 0 }
  if paired > 0 {
    pack(
      edit bytes,
      paired / 2,
      2 * width,
      i => u64(words[2 * i]) | (u64(words[2 * i + 1]) <<% width),
    )
  }

  prove every i in 0..paired { unpacked(bytes, width, i) == words[i] } by {
    pair_splits(bytes, width, i / 2, u64(words[i / 2 * 2]), u64(words[i / 2 * 2 + 1]))
  }

  spec pairs = bytes
  rest = paired / 8 * width
  pack(edit bytes[rest..], words.size - paired, width, i => u64(words[paired + i]))
  proof chunk_is_packed(pairs, bytes, rest, bytes.size, width, paired, words[paired..])
}

// Writes `count` values of `width` bits each.
pub inline fn pack(edit bytes: [u8], count: Int, width: Int, value: fn(Int) -> u64) {
  require 0 <= width <= 56
  require count * width <= 8 * bytes.size
  claim every i in 0..count { unpacked(bytes, width, i) == value(i) }

  var at = 0, pending: u64 = 0, pending_bits = 0
  for i in 0..count {
    invariant 0 <= at and 0 <= pending_bits < 8 and 8 * at + pending_bits == i * width
    invariant pending >> pending_bits == 0 and word_matches(pending, bytes, 8 * at, 0, pending_bits)
    invariant every j in 0..i { unpacked(bytes, width, j) == value(j) }

    spec (before, waiting) = (bytes, pending)
    next = fitting(value(i), width)
    pending |= next << pending_bits
    store_what_fits(edit bytes, at, pending)
    proof {
      value_is_appended(before, bytes, at, waiting, pending_bits, next, width)
      earlier_values_stay(before, bytes, width, i)
      prove unpacked(bytes, width, i) == next
    }

    whole_bytes = (pending_bits + width) >> 3
    pending >>= 8 * whole_bytes
    pending_bits = (pending_bits + width) & 7
    at += whole_bytes
  }
}

// A value that was too wide would change the next one.
inline fn fitting(value: u64, width: Int) -> u64 {
  if value >> width != 0 { panic("a value is too wide to pack") }
  value
}

inline fn store_what_fits(edit bytes: [u8], at: Int, word: u64) {
  claim has_stored(old bytes, bytes, at, word)

  if at + 8 <= bytes.size {
    bytes.store_le64(at, word)
  } else {
    for k in 0..bytes.size - at { bytes[at + k] = u8.wrap(word >> (8 * k)) }
  }
}

pub fn width_for(vocabulary_size: u32) -> Width { max(vocabulary_size.bit_width(), 1) }

inline fn first_bit(position: Int, width: Width) -> Int { (position + 1) * width }

// Returns the 57 or more bits from this one on, lowest first.
pub inline fn bits_from(bytes: [u8], bit: Int) -> u64 { bytes.load_le64(bit >> 3) >> (bit & 7) }

// Returns the number in the `width` bits from this one on.
pub inline fn field_at(bytes: [u8], bit: Int, width: Int) -> u64 {
  require 0 <= width <= 56
  claim result == number_at(bytes, bit, width)

  field = bits_from(bytes, bit) & mask(width)
  proof load_is_number(bytes, bit, width)
  field
}

pub inline fn mask(bits: Int) -> u64 { (u64(1) << bits) - 1 }

pub inline fn PackedText.word_at(self, position: Int) -> WordId {
  claim result == @word(position)

  bits = bits_from(@bytes, first_bit(position, @width))
  proof load_is_number(@bytes, (position + 1) * @width, @width)
  u32(bits & u64(@edge))
}

pub fn PackedText.words(self) -> List<WordId> { List.filled_by(@size, at => @word_at(at)) }

pub inline fn PackedText.prefetch(self, position: Int) {
  @bytes.prefetch(first_bit(position, @width) >> 3)
}

// Counts the words that are the same from two different positions on. It may stop anywhere past
// `enough` of them.
pub inline fn PackedText.common_length(self, one: u32, other: u32, enough: u32) -> Int {
  claim every k in 0..result { @word(one + k) == @word(other + k) }

  (one_bit, other_bit) = (first_bit(one, @width), first_bit(other, @width))
  var same = 0
  loop {
    difference = bits_from(@bytes, one_bit + same) ^ bits_from(@bytes, other_bit + same)
    proof more_bits_are_same(@bytes, one_bit, other_bit, same, difference)
    if difference & mask(56) != 0 {
      length = (same + difference.trailing_zeros()) / @width
      proof same_bits_are_same_words(self, one, other, length)
      return length
    }

    same += 56
    if same >= (Int(enough) + 1) * @width {
      proof same_bits_are_same_words(self, one, other, enough + 1)
      return Int(enough) + 1
    }
  }
}

// Returns two words as one number, with the first in its low bits.
pub inline fn PackedText.pair_at(self, position: Int) -> u64 {
  if 2 * @width <= 56 {
    return bits_from(@bytes, first_bit(position, @width)) & mask(2 * @width)
  }

  u64(@word_at(position)) | (u64(@word_at(position + 1)) << @width)
}

// Hashes the few words from this position on.
pub inline fn PackedText.hash_at(self, position: Int) -> u64 {
  (bits_from(@bytes, first_bit(position, @width)) <<% 8) *% hashing.golden_ratio
}
