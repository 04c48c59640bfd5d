// The library's text as it's saved, with each copy replaced by a reference to its source.
//
// It's in rows of 256 words. A row has the number of its copies, then each one's first and last
// offsets and how far back its source is, and then the row's other words, packed.
import ./copies { Copied }
import ./library { WordId }
import ./packed_text { PackedText, Width }
import ./storage { Directory, Rows, Storage, Unreadable }

const row_words = 256
const copy_bytes = 6

// One core encodes this many rows at a time.
pub const batch_words = 1024 * row_words

// Encodes the batch that starts at position `first`.
pub simd fn encode(text: PackedText, copied: [Copied], first: Int) -> Rows {
  var bytes = List<u8>(), starts = List<Int>(), originals = List<WordId>()
  var next = copied.partition_point(one => one.end <= first)
  for start in first..min(first + batch_words, text.size) by row_words {
    end = min(start + row_words, text.size)
    count_at = bytes.size
    starts.push(count_at)
    bytes.push(0)
    originals.clear()
    var at = start
    while at < end and copied.get(next) is some(one) and one.start < end {
      for place in at..one.start { originals.push(text.word_at(place)) }
      at = min(Int(one.end), end)
      bytes[count_at] += 1
      bytes.extend([u8(max(one.start - start, 0)), u8(at - 1 - start)])
      bytes.put_le32(one.start - one.source)
      if at == one.end { next += 1 }
    }

    for place in at..end { originals.push(text.word_at(place)) }
    packed_at = bytes.size
    bytes.grow_by((originals.size * text.width).ceil_div(8), 0)
    packed_text.pack_words(edit bytes[packed_at..], originals, text.width)
  }

  Rows.new(bytes, starts)
}

pub data SavedText { rows: Directory, width: Width }

// Reads the words start..end. To save a read, it may stop anywhere from position `needed` on.
pub fn SavedText.words(self, saved: Storage, start: Int, needed: Int, end: Int) -> List<WordId> {
  var words = List.filled(end - start, WordId(0))
  if start == end { return words }
  copied = @read_originals(saved, start, edit words)

  // The parts of a clause on each side of a changed word are read together.
  for parts in copied.chunks_by(part => part.start - part.source) {
    first = parts[0]
    if first.start >= needed {
      words.truncate(first.start - start)
      break
    }

    var source = List.filled(parts[parts.size - 1].end - first.start, WordId(0))
    _ = @read_originals(saved, first.source, edit source)
    for part in parts {
      words[part.start - start..part.end - start].copy_from(
        source[part.start - first.start..part.end - first.start]
      )
    }
  }

  words
}

// Fills in those of the words from `start` on that aren't in copies, and returns the rest's copies.
simd fn SavedText.read_originals(
  self,
  saved: Storage,
  start: Int,
  edit words: [WordId],
) -> List<Copied> {
  end = start + words.size
  (first_row, end_row) = (start / row_words, end.ceil_div(row_words))
  base = @rows.start_of(first_row)
  bytes = saved.read_rows(@rows, first_row, end_row)
  var copied = List<Copied>()
  for number in first_row..end_row {
    row = bytes[@rows.start_of(number) - base..]
    (row_start, count) = (number * row_words, Int(row[0]))
    var at = row_start, bit = 8 * (1 + count * copy_bytes)
    for reference in row[1..1 + count * copy_bytes].chunks(copy_bytes) {
      (copy_start, copy_end) = (row_start + reference[0], row_start + reference[1] + 1)
      unpack(row, bit, @width, at - start, copy_start - start, edit words)
      bit += (copy_start - at) * @width
      at = copy_end
      (from, to) = (u32(max(copy_start, start)), u32(min(copy_end, end)))
      if from < to {
        copied.push(Copied { start: from, end: to, source: from - reference.load_le32(2) })
      }
    }

    unpack(row, bit, @width, at - start, row_start + row_words - start, edit words)
  }

  copied
}

// The words from..to are packed from `bit` on. This unpacks those that `words` has a place for.
inline fn unpack(row: [u8], bit: Int, width: Width, from: Int, to: Int, edit words: [WordId]) {
  (first, end) = (max(from, 0), min(to, words.size))
  if first < end and bit + (end - from) * width > 8 * (row.size - 8) { fail Unreadable.damaged }
  for i in first..end {
    words[i] = u32(packed_text.bits_from(row, bit + (i - from) * width) & packed_text.mask(width))
  }
}
