// A list of numbers that's read from its saved bytes as they are, with no decoding.
import ./packed_text { bits_from, mask }

// The bytes begin with the size, in seven bytes, and then the width.
const header_bits = 64

pub type Numbers { pub readonly bytes: List<u8>, pub readonly size: Size, width: Width }

type Width = Int where 0 <= it <= 56

// `value(i)` has to be from 0 to `largest`.
pub inline fn Numbers.filled_by(size: Size, largest: Int, value: fn(Int) -> Int) -> Numbers {
  width = u64(largest).bit_width()
  var bytes = List.filled((header_bits + size * width) / 8 + 8, u8(0))
  bytes.store_le64(0, u64(size) | (u64(width) << 56))
  packed_text.pack(edit bytes[8..], size, width, i => u64(value(i)))
  Numbers { bytes, size, width }
}

pub fn Numbers.of(values: [Int]) -> Numbers {
  Numbers.filled_by(values.size, values.max() else 0, i => values[i])
}

pub fn Numbers.from_bytes(take bytes: List<u8>) -> Numbers {
  Numbers { size: Int(bytes.load_le64(0) & mask(56)), width: bytes[7], bytes }
}

pub inline fn Numbers.at(self, i: Int) -> Int {
  require 0 <= i < @size

  Int(bits_from(@bytes, header_bits + i * @width) & mask(@width))
}

// Returns the first of 0..count that `is_before` is false of, or `count`.
pub inline fn partition_point(count: Int, is_before: fn(Int) -> Bool) -> Int {
  var low = 0, high = count
  while low < high {
    middle = (low + high) / 2
    if is_before(middle) { low = middle + 1 } else { high = middle }
  }

  low
}
