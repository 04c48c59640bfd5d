// One row of the library's saved text. It has the number of its copies, then each one's first and
// last offsets and how far back its source is, and then the row's other words, packed.
import ./library { WordId, unknown }
import ./packed_text { Width, unpacked }
import ./storage { Unreadable }

pub const row_words = 256
const reference_bytes = 6

pub data Reference { first: u8, last: u8, back: u32 }

// What a row says of one place: its word, or that it has the one that's so far back.
pub spec type Entry = word(Int) | repeat(back: Int)

pub spec fn entry_at(row: [u8], width: Int, offset: Int) -> Entry {
  opaque

  references = references_in(row)
  k = references.find_where(reference => offset <= reference.last) else references.size
  if k < references.size and references[k].first <= offset { return :repeat(references[k].back) }
  :word(unpacked(packed_in(row), width, offset - repeats_before(references, k)))
}

spec fn references_in(row: [u8]) -> [Reference] {
  opaque
  spec count = Int(row.get(0) else 0)
  claim result.size == count and every k in 0..count { result[k] == reference_in(row, k) }

  range_list(0, row.get(0) else 0).map(k => reference_in(row, k))
}

spec fn reference_in(row: [u8], k: Int) -> Reference {
  at = 1 + k * reference_bytes
  if at < 0 or at + reference_bytes > row.size { return Reference { first: 0, last: 0, back: 0 } }
  Reference {
    first: row[at],
    last: row[at + 1],
    back: u32(row[at + 2])
      | (u32(row[at + 3]) <<% 8)
      | (u32(row[at + 4]) <<% 16)
      | (u32(row[at + 5]) <<% 24),
  }
}

spec fn packed_in(row: [u8]) -> [u8] {
  row[min(1 + (row.get(0) else 0) * reference_bytes, row.size)..]
}

// How many words the first `k` references stand for.
pub spec fn repeats_before(references: [Reference], k: Int) -> Int {
  if k <= 0 or k > references.size { return 0 }
  repeats_before(references, k - 1) + references[k - 1].last + 1 - references[k - 1].first
}

// Each of these words, from offset `start` on, is either `unknown` or the one that the row has
// there.
pub spec fn has_no_wrong_word(words: [WordId], start: Int, row: [u8], width: Int) -> Bool {
  every i, word in words {
    word == unknown or entry_at(row, width, start + i) == :word(word)
  }
}

spec fn ends_before(row: [u8], k: Int, offset: Int) -> Bool {
  0 <= k <= references_in(row).size and every j in 0..k { references_in(row)[j].last < offset }
}

// Reads the row that's in the first `size` bytes. This fills in the words from offset `start` on,
// apart from those in copies, and lists the row's references.
pub inline fn read_into(
  bytes: [u8],
  size: Size,
  width: Width,
  start: Size,
  edit words: [WordId],
  edit references: List<Reference>,
) {
  require size <= bytes.size
  spec row = bytes[..size]
  proved require every word in words { word == unknown }
  claim if succeeds { has_no_wrong_word(words, start, row, width) }
  claim if succeeds {
    every reference in references {
      every offset in Int(reference.first)..reference.last + 1 {
        entry_at(row, width, offset) == :repeat(reference.back)
      }
    }
  }

  count = Int(bytes[0])
  packed_at = 1 + count * reference_bytes
  if packed_at > size { fail Unreadable.damaged }
  (packed, packed_size) = (bytes[packed_at..], size - packed_at)
  references.clear()
  var at = 0, repeats = 0
  for k in 0..count {
    invariant repeats == repeats_before(references_in(row), k) and ends_before(row, k, at)
    invariant has_no_wrong_word(words, start, row, width)

    place = 1 + k * reference_bytes
    reference = Reference {
      first: bytes[place],
      last: bytes[place + 1],
      back: bytes.load_le32(place + 2),
    }

    if reference.first < at or reference.last < reference.first { fail Unreadable.damaged }
    unpack(
      packed,
      packed_size,
      width,
      start - repeats,
      at - start,
      reference.first - start,
      edit words,
    )
    references.push(reference)
    at = Int(reference.last) + 1
    repeats += at - reference.first
  }

  unpack(packed, packed_size, width, start - repeats, at - start, words.size, edit words)
}

// Fills in those of the words from..to that `words` has a place for. Word `i` is packed at
// `i + shift`.
inline fn unpack(
  packed: [u8],
  size: Size,
  width: Width,
  shift: Int,
  from: Int,
  to: Int,
  edit words: [WordId],
) {
  require size <= packed.size
  claim if succeeds {
    every i, word in words {
      word
        == if from <= i < to { unpacked(packed[..size], width, i + shift) } else { (old words)[i] }
    }
  }

  (first, end) = (max(from, 0), min(to, words.size))
  if first >= end { return }
  if first + shift < 0 or (end + shift) * width > 8 * size { fail Unreadable.damaged }
  for at in first..end {
    words[at] = u32(packed_text.field_at(packed, (at + shift) * width, width))
    proof packed_text.slice_has_value(packed, 0, size, width, 0, at + shift)
  }
}

// A row of these references and other words has this entry.
spec fn will_say(references: [Reference], originals: [WordId], offset: Int, entry: Entry) -> Bool {
  k = references.find_where(reference => offset <= reference.last) else references.size
  if k < references.size and references[k].first <= offset {
    return entry == :repeat(references[k].back)
  }

  originals.get(offset - repeats_before(references, k)) is some(word) and entry == :word(word)
}

// A row that's being put together. `entries` is what it has to say of each place so far.
pub type RowBuilder {
  references: List<Reference> = [],
  originals: List<WordId> = [],
  repeats: Size = 0,
  pub readonly entries: ProofOnly<List<Entry>> = proof_only([]),
}
  claim @entries.size == @originals.size + @repeats
    and @repeats == repeats_before(@references, @references.size)
  claim every reference in @references { reference.last < @entries.size }
  claim every offset, entry in @entries { will_say(@references, @originals, offset, entry) }

pub fn RowBuilder.new() -> RowBuilder { RowBuilder {} }

pub inline fn RowBuilder.push_word(edit self, word: WordId) {
  claim @entries == old @entries + [Entry.word(word)]

  @originals.push(word)
  @entries = proof_only(@entries + [Entry.word(word)])
}

pub inline fn RowBuilder.push_repeats(edit self, count: Size, back: u32) {
  require count > 0
  claim @entries == old @entries + range_list(0, count).map(_ => Entry.repeat(back))

  first = @originals.size + @repeats
  reference = Reference { first: u8(first), last: u8(first + count - 1), back }

  @references.push(reference)
  @repeats += count
  @entries = proof_only(@entries + range_list(0, count).map(_ => Entry.repeat(back)))
}

// Returns the row, and starts another.
pub simd fn RowBuilder.finish(edit self, width: Width) -> List<u8> {
  claim every offset, entry in old @entries { entry_at(result, width, offset) == entry }
  claim @entries.is_empty()

  packed_size = (@originals.size * width).ceil_div(8)
  var row = List<u8>()
  row.reserve(1 + @references.size * reference_bytes + packed_size)
  row.push(u8(@references.size))
  for done, reference in @references {
    invariant row.size == 1 + done * reference_bytes and row[0] == @references.size
    invariant every k in 0..done { reference_in(row, k) == @references[k] }

    row.push(reference.first)
    row.push(reference.last)
    row.put_le32(reference.back)
  }

  packed_at = row.size
  row.grow_by(packed_size, 0)
  packed_text.pack_words(edit row[packed_at..], @originals, width)
  prove references_in(row) == @references and packed_in(row) == row[packed_at..]
  @references.clear()
  @originals.clear()
  (@repeats, @entries) = (0, proof_only([]))
  row
}
