// Lemmas on numbers that are packed into bytes.
part of packed_text

import cursor/low_bits { bit_at, number_at, word_matches }

proof fn load_is_number(bytes: [u8], bit: Int, width: Int) {
  require 0 <= bit, bit / 8 + 8 <= bytes.size, 0 <= width <= 56
  claim (bytes.load_le64(bit / 8) >> (bit % 8)) & ((u64(1) << width) - 1)
    == number_at(bytes, bit, width)

  low_bits.shifted_load_matches(bytes, bit)
  low_bits.field_is_number(bytes.load_le64(bit / 8) >> (bit % 8), bytes, bit, 0, width)
}

// `after` is `before` with as much of the word stored at `at` as fits.
spec fn has_stored(before: [u8], after: [u8], at: Int, word: u64) -> Bool {
  after.size == before.size
    and (every k in 0..min(at, after.size) { after[k] == before[k] })
    and every k in max(at, 0)..min(at + 8, after.size) {
      after[k] == u8.wrap(word >> (8 * (k - at)))
    }
}

proof fn stored_bit(before: [u8], after: [u8], at: Int, word: u64, j: Int) {
  require 0 <= at, has_stored(before, after, at, word), 0 <= j < 64, 8 * at + j < 8 * after.size
  claim bit_at(after, 8 * at + j) == Int(has_bit(word, j))

  prove Int(u8.wrap(word >> (8 * (j / 8))) >> (j % 8)) % 2 == Int(has_bit(word, j))
}

proof fn joined_fields(low: u64, count: Int, high: u64, width: Int) {
  require 0 <= count < 8, 0 <= width <= 56, low >> count == 0, high >> width == 0

  spec word = low | (high <<% count)
  claim word & low_bits.low_mask(count) == low
  claim (word >> count) & low_bits.low_mask(width) == high
  claim word >> (count + width) == 0
  claim every j in 0..count { has_bit(word, j) == has_bit(low, j) }
}

// One step of `pack` adds a value, and keeps the bits before it.
proof fn value_is_appended(
  before: [u8],
  after: [u8],
  at: Int,
  pending: u64,
  count: Int,
  value: u64,
  width: Int,
) {
  require 0 <= at, 0 <= count < 8, 0 <= width <= 56, 8 * at + count + width <= 8 * after.size
  require pending >> count == 0,
    value >> width == 0,
    word_matches(pending, before, 8 * at, 0, count)

  spec word = pending | (value <<% count)
  spec moved = 8 * ((count + width) / 8)

  require has_stored(before, after, at, word)

  claim number_at(after, 8 * at + count, width) == value
  claim every bit in 0..8 * at + count { bit_at(after, bit) == bit_at(before, bit) }
  claim word_matches(word >> moved, after, 8 * at + moved, 0, count + width - moved)
  claim (word >> moved) >> (count + width - moved) == 0

  joined_fields(pending, count, value, width)
  prove every j in 0..count + width { Int(has_bit(word, j)) == bit_at(after, 8 * at + j) } by {
    stored_bit(before, after, at, word, j)
  }

  low_bits.field_is_number(word, after, 8 * at, count, width)
}

proof fn earlier_values_stay(before: [u8], after: [u8], width: Int, count: Int) {
  require 0 <= width, every bit in 0..count * width { bit_at(after, bit) == bit_at(before, bit) }
  claim every i in 0..count { unpacked(after, width, i) == unpacked(before, width, i) }
}

// A slice that starts at a value has the values that the whole has there.
pub proof fn slice_has_value(bytes: [u8], start: Int, end: Int, width: Int, first: Int, i: Int) {
  require 0 <= start <= end <= bytes.size, 0 <= width, 8 * start == first * width, first <= i
  require (i + 1) * width <= 8 * end
  claim unpacked(bytes[start..end], width, i - first) == unpacked(bytes, width, i)

  low_bits.slice_has_same_number(bytes, start, end, (i - first) * width, width)
}

proof fn pair_splits(bytes: [u8], width: Int, i: Int, low: u64, high: u64) {
  require 0 <= width <= 28, low >> width == 0, high >> width == 0
  require unpacked(bytes, 2 * width, i) == low | (high <<% width)
  claim unpacked(bytes, width, 2 * i) == low and unpacked(bytes, width, 2 * i + 1) == high

  low_bits.number_is_in_word(bytes, 2 * i * width, 0, 2 * width)
  low_bits.number_is_in_word(bytes, 2 * i * width, 0, width)
  low_bits.number_is_in_word(bytes, 2 * i * width, width, width)
  halves_of(low_bits.word_at(bytes, 2 * i * width), width, low, high)
}

proof fn halves_of(word: u64, width: Int, low: u64, high: u64) {
  require 0 <= width <= 28, low >> width == 0, high >> width == 0
  require word & low_bits.low_mask(2 * width) == low | (high <<% width)
  claim word & low_bits.low_mask(width) == low
    and (word >> width) & low_bits.low_mask(width) == high
}

spec fn has_same_bits(bytes: [u8], one: Int, other: Int, count: Int) -> Bool {
  every bit in one..one + count { bit_at(bytes, bit) == bit_at(bytes, bit + other - one) }
}

proof fn more_bits_are_same(bytes: [u8], one: Int, other: Int, same: Int, difference: u64) {
  spec (a, b) = (one + same, other + same)

  require 0 <= same, 0 <= a, 0 <= b, a / 8 + 8 <= bytes.size, b / 8 + 8 <= bytes.size

  spec x = bytes.load_le64(a / 8) >> (a % 8)
  spec y = bytes.load_le64(b / 8) >> (b % 8)

  require has_same_bits(bytes, one, other, same), difference == x ^ y

  claim has_same_bits(bytes, one, other, same + min(difference.trailing_zeros(), 56))
  claim (difference & 0xff_ffff_ffff_ffff == 0) == (difference.trailing_zeros() >= 56)

  // Each of the two loads has the bits at its own place.
  low_bits.shifted_load_matches(bytes, a)
  low_bits.shifted_load_matches(bytes, b)
  prove every bit in a..a + min(difference.trailing_zeros(), 56) {
    bit_at(bytes, bit) == bit_at(bytes, b + (bit - a))
  }
}

proof fn same_bits_are_same_words(text: PackedText, one: Int, other: Int, count: Int) {
  spec width = text.width

  require has_same_bits(text.bytes, (one + 1) * width, (other + 1) * width, count * width)

  claim every k in 0..count { text.word(one + k) == text.word(other + k) } by {
    low_bits.same_bits_give_same_number(
      text.bytes,
      (one + k + 1) * width,
      text.bytes,
      (other + k + 1) * width,
      width,
    )
  }
}

// Packing one chunk of the bytes gives the whole its values, and keeps those before them.
proof fn chunk_is_packed(
  before: [u8],
  after: [u8],
  start: Int,
  end: Int,
  width: Int,
  first: Int,
  words: [WordId],
) {
  require 0 <= start <= end <= after.size,
    after.size == before.size,
    0 < width,
    8 * start == first * width
  require words.size * width <= 8 * (end - start), after[0..start] == before[0..start]
  require every i in 0..words.size { unpacked(after[start..end], width, i) == words[i] }
  claim every i in 0..first { unpacked(after, width, i) == unpacked(before, width, i) } by {
    slice_has_value(after, 0, start, width, 0, i)
    slice_has_value(before, 0, start, width, 0, i)
  }

  claim every i in first..first + words.size { unpacked(after, width, i) == words[i - first] } by {
    slice_has_value(after, start, end, width, first, i)
  }
}
