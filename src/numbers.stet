// A list of numbers that's read from its saved bytes as they are, with no decoding.
import cursor/low_bits
import ./packed_text { field_at, mask, unpacked }
import ./storage { Unreadable }

// The bytes begin with the size, in seven bytes, and then the width.
const header_bits = 64

pub type Numbers { pub readonly bytes: List<u8>, pub readonly size: Size, width: Width }

type Width = Int where 0 <= it <= 56

pub const max_value = (1 << 56) - 1

inline fn saved_size(size: Size, width: Width) -> Int { (header_bits + size * width) / 8 + 8 }

pub spec fn Numbers.value(self, i: Int) -> Int {
  opaque

  claim result >= 0

  low_bits.number_at(@bytes, header_bits + i * @width, @width)
}

// `value(i)` has to be from 0 to `largest`.
pub inline fn Numbers.filled_by(size: Size, largest: Int, value: fn(Int) -> Int) -> Numbers {
  claim result.size == size and every i in 0..size { result.value(i) == value(i) }

  width = u64(largest).bit_width()
  var bytes = List.filled(saved_size(size, width), u8(0))
  bytes.store_le64(0, u64(size) | (u64(width) << 56))
  packed_text.pack(edit bytes[8..], size, width, i => u64(value(i)))
  prove every i in 0..size {
    low_bits.number_at(bytes, header_bits + i * width, width) == unpacked(bytes[8..], width, i)
  } by {
    low_bits.slice_has_same_number(bytes, 8, bytes.size, i * width, width)
  }

  Numbers { bytes, size, width }
}

pub fn Numbers.of(values: [Int]) -> Numbers {
  claim result.size == values.size and every i in 0..values.size { result.value(i) == values[i] }

  Numbers.filled_by(values.size, values.max() else 0, i => values[i])
}

pub fn Numbers.from_bytes(take bytes: List<u8>) -> Numbers {
  header = bytes.le64(0) else fail Unreadable.damaged
  size = Int(header & mask(56))
  width = Width.of(bytes[7]) else fail Unreadable.damaged
  if bytes.size != saved_size(size, width) { fail Unreadable.damaged }
  Numbers { size, width, bytes }
}

pub inline fn Numbers.at(self, i: Int) -> Int {
  require 0 <= i < @size
  claim result == @value(i)

  Int(field_at(@bytes, header_bits + i * @width, @width))
}

// Like `at`, for an `i` that was itself read from the index.
pub inline fn Numbers.look_up(self, i: Int) -> Int {
  claim if succeeds { 0 <= i < @size and result == @value(i) }

  if 0 <= i < @size { @at(i) } else { fail Unreadable.damaged }
}

// Part `i` of some bytes, given where each part starts and where the last one ends.
pub spec fn part_at(bytes: [u8], starts: Numbers, i: Int) -> [u8]? {
  (start, end) = (starts.value(i), starts.value(i + 1))
  if 0 <= i < starts.size - 1 and start <= end <= bytes.size {
    some(bytes[start..end])
  } else {
    none
  }
}

pub inline fn part_of(bytes: [u8], starts: Numbers, i: Int) -> [u8] {
  from bytes
  claim if succeeds { part_at(bytes, starts, i) == result }

  bytes.slice(starts.look_up(i), starts.look_up(i + 1)) else fail Unreadable.damaged
}

// Returns the first of 0..count that `is_before` is false of, or `count`.
pub inline fn partition_point(count: Int, is_before: fn(Int) -> Bool) -> Int {
  var low = 0, high = count
  while low < high {
    middle = (low + high) / 2
    if is_before(middle) { low = middle + 1 } else { high = middle }
  }

  low
}
