// The edges that an automaton has to store, and the hash table that they're saved in.
import ./hashing
import ./library { WordId }
import ./packed_text { mask }
import ./storage { Rows, row_padding }

// The `length` words before `end`, where they first appear, are first followed by `word` at
// `start`. So are their suffixes that first appear there, unless a shorter branch has this end and
// word.
pub data Branch { end: u32, length: u32, word: WordId, start: u32 }

// Branches of this length or more are rare, and are the only ones that are kept as suffix links.
pub const long_length = 7

const length_bits = 3

// A text has at most one branch for each word, and a row for each 256 words or so.
const words_per_row_bits = 8

// Each entry that has a search's tag by chance costs a read of the text. With two bits more than
// it takes to count a row's entries, that's at most a quarter of a read on average. It also gives a
// key more bits than an end, which `Shape.key` relies on.
const min_tag_bits = words_per_row_bits + 2

// The table is put together a part at a time, and a part's rows are numbered in one byte.
pub const part_rows = 256

// How the table is laid out for a text of some size. A branch's end and word choose its row and its
// tag. From its lowest bit, an entry has the tag, the length and the start. A long length doesn't
// fit, and is in place of the start in the next entry, whose own length is 0.
pub type Shape { row_bits: Bits, tag_bits: Bits, pub readonly entry_size: Bits }

type Bits = Int where 0 <= it < 32

pub fn Shape.new(text_size: u32) -> Shape {
  start_bits = text_size.bit_width()
  entry_size = (start_bits + length_bits + min_tag_bits).ceil_div(8)
  tag_bits = 8 * entry_size - length_bits - start_bits
  Shape { row_bits: max(start_bits - words_per_row_bits, 0), tag_bits, entry_size }
}

pub fn Shape.part_count(self) -> Int { (1 << @row_bits).ceil_div(part_rows) }

pub fn Shape.row_of(self, end: u32, word: WordId) -> Int { Int(@key(end, word) >> @tag_bits) }

// This has more bits than an end, and multiplies by an odd number. So for one word, no two ends
// have the same key, and an entry needn't hold its end.
inline fn Shape.key(self, end: u32, word: WordId) -> u64 {
  scattered = (u64(word) *% hashing.scrambler) >> 20
  multiplier = (hashing.golden_ratio >> (64 - @row_bits - @tag_bits)) | 1
  ((scattered + u64(end)) *% multiplier) & mask(@row_bits + @tag_bits)
}

// Visits every branch of the row that has this end and word. It may visit others too, but the text
// doesn't have the word at their starts. The row has to have its padding.
pub inline fn Shape.search<E>(self, row: [u8], end: u32, word: WordId, visit: fn(Branch) fails E) {
  tag = @key(end, word) & mask(@tag_bits)
  for at in 0..row.size - row_padding by @entry_size {
    if row.load_le64(at) & mask(@tag_bits) != tag { continue }
    (length, start) = @fields_at(row, at)
    if length == long_length {
      visit(Branch { end, length: @fields_at(row, at + @entry_size).1, word, start })
    } else if length > 0 {
      visit(Branch { end, length, word, start })
    }
  }
}

inline fn Shape.fields_at(self, row: [u8], at: Int) -> (u32, u32) {
  fields = (row.load_le64(at) & mask(8 * @entry_size)) >> @tag_bits
  (u32(fields & mask(length_bits)), u32(fields >> length_bits))
}

// Some of a table's entries, sorted by part. Each follows a byte that has its row in the part.
pub type Batch { entries: List<u8>, part_starts: List<u32>, pub readonly long: List<Branch> }

pub simd fn Batch.of(branches: [Branch], shape: Shape) -> Batch {
  var next = List.filled(shape.part_count() + 1, u32(0))
  for branch in branches {
    part = shape.row_of(branch.end, branch.word) / part_rows
    next[part] += 1 + u32(branch.length >= long_length)
  }

  total = counts_to_starts(edit next)
  part_starts = copy next
  var sorted = List.filled(total, u64(0)), long = List<Branch>()
  long.reserve_exact(total - branches.size)
  for branch in branches {
    key = shape.key(branch.end, branch.word)
    row = key >> shape.tag_bits
    fields = (u64(branch.start) << length_bits) | u64(min(branch.length, long_length))
    entry = (fields << shape.tag_bits) | (key & mask(shape.tag_bits))
    edit slot = next[Int(row / part_rows)]
    sorted[slot] = (entry << 8) | (row % part_rows)
    slot += 1
    if branch.length >= long_length {
      sorted[slot] = (u64(branch.length) << (8 + shape.tag_bits + length_bits)) | (row % part_rows)
      slot += 1
      long.push(branch)
    }
  }

  stride = shape.entry_size + 1
  var entries = List.filled(total * stride + 8, u8(0))
  for i, entry in sorted { entries.store_le64(i * stride, entry) }
  Batch { entries, part_starts, long }
}

pub simd fn encode_part(batches: [Batch], part: Int, shape: Shape) -> Rows {
  var next = [u32(0); part_rows]
  each_entry(batches, part, shape, (row, _) => { next[row] += 1 })
  total = counts_to_starts(edit next)
  starts = next.map(start => start * shape.entry_size)
  var sorted = List.filled(total, u64(0))
  each_entry(batches, part, shape, (row, entry) => {
    sorted[next[row]] = entry
    next[row] += 1
  })

  // Each store spills into the next entry's place, which is filled after it.
  var entries = List.filled(total * shape.entry_size + 8, u8(0))
  for i, entry in sorted { entries.store_le64(i * shape.entry_size, entry) }
  entries.truncate(total * shape.entry_size)
  Rows.new(entries, starts)
}

inline fn each_entry(batches: [Batch], part: Int, shape: Shape, visit: fn(u8, u64)) {
  for number, batch in batches {
    if batches.get(number + 2) is some(later) {
      start = later.part_starts[part] * (shape.entry_size + 1)
      for line in 0..8 { later.entries.prefetch(start + 64 * line) }
    }

    for i in Int(batch.part_starts[part])..batch.part_starts[part + 1] {
      bits = batch.entries.load_le64(i * (shape.entry_size + 1))
      visit(u8.wrap(bits), bits >> 8)
    }
  }
}

// Replaces each count with the sum of those before it, and returns the sum of them all.
pub fn counts_to_starts(edit counts: [u32]) -> Int {
  var total: u32 = 0
  for edit count in counts { total += replace(edit count, total) }
  total
}

// An automaton that has been built, and how many nodes and edges its branches stand for.
pub data Graph { batches: List<Batch> = [], node_count: Int = 0, edge_count: Int = 0 }
