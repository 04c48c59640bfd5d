// Why words with the same short key are spelled the same.
part of vocabulary

spec fn Key.byte(self, k: Int) -> u8 {
  require 0 <= k < 12

  if k < 8 { u8.wrap(@low >> (8 * k)) } else { u8.wrap(@high >> (8 * (k - 8))) }
}

// The key either has the spelling's size and all of its bytes, or is marked as a hash.
spec fn Key.stands_for(self, spelling: [u8]) -> Bool {
  opaque

  @high == long_mark
    or (spelling.size <= max_short
      and @high >> 24 == spelling.size
      and every k, byte in spelling { @byte(k) == byte })
}

proof fn a_short_key_has_one_spelling(key: Key, one: [u8], other: [u8]) {
  require key.high != long_mark, key.stands_for(one), key.stands_for(other)
  claim one == other
}

spec fn is_mask_for(mask: Key, size: Int) -> Bool {
  size <= max_short and mask.high >> 24 == 0 and every k in 0..size { mask.byte(k) == 0xff }
}

proof fn masked_key_stands_for(key: Key, bytes: [u8], start: Int, size: Int, mask: Key) {
  require 0 <= start, start + 12 <= bytes.size, 0 <= size <= max_short, is_mask_for(mask, size)
  require key.low == bytes.load_le64(start) & mask.low
  require key.high == (bytes.load_le32(start + 8) & mask.high) | (u32(size) <<% 24)
  claim key.stands_for(bytes[start..start + size])

  prove every k in 0..size { key.byte(k) == bytes[start + k] } by { prove mask.byte(k) == 0xff }
}

spec fn Slot.is_right(self, spellings: Spellings) -> Bool {
  @word == unknown
    or (spellings.spelling(@word) is some(spelling)
      and Key { low: @low, high: @high }.stands_for(spelling))
}

pub proof fn spellings_stay(earlier: Spellings, later: Spellings, word: Int) {
  about later.extends(earlier), earlier.spelling(word)
  claim if later.extends(earlier) and earlier.spelling(word) is not none {
    later.spelling(word) == earlier.spelling(word)
  }
}
