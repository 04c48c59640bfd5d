// The library's text as it's saved, with each copy replaced by a reference to its source.
import ./copies { Copied }
import ./library { WordId, unknown }
import ./packed_text { PackedText, Width }
import ./storage { Directory, Rows, Snapshot, Storage, Unreadable }
import ./text_row { Entry, Reference, RowBuilder, row_words }

// One core encodes this many rows at a time.
pub const batch_words = 1024 * row_words

spec fn is_true_entry(entry: Entry, text: PackedText, position: Int) -> Bool {
  text.word(position) == match entry {
    :word(word) => word
    :repeat(back) => text.word(position - back)
  }
}

// All that the row says is true of the text's words from `start` on.
pub spec fn is_row_of(row: [u8], text: PackedText, start: Int) -> Bool {
  opaque

  every at in start..min(start + row_words, text.size) {
    is_true_entry(text_row.entry_at(row, text.width, at - start), text, at)
  }
}

// Encodes the batch that starts at position `first`.
pub simd fn encode(text: PackedText, copied: [Copied], first: Int) -> Rows {
  require first <= text.size
  proved require copies.are_true(copied, text)
  claim result.starts.size == min(batch_words, text.size - first).ceil_div(row_words)
  claim every i in 0..result.starts.size {
    is_row_of(storage.row_of(result.bytes, result.starts, i), text, first + i * row_words)
  }

  var bytes = List<u8>(), starts = List<Int>(), builder = RowBuilder.new()
  var next = copied.partition_point(one => one.end <= first)
  for number in 0..min(batch_words, text.size - first).ceil_div(row_words) {
    invariant every start in starts { start <= bytes.size }

    row = encode_row(text, first + number * row_words, copied, edit next, edit builder)
    prove every i in 0..number + 1 {
      storage.row_of(bytes + row, starts + [bytes.size], i)
        == if i < number { storage.row_of(bytes, starts, i) } else { row }
    }

    starts.push(bytes.size)
    bytes.extend(row)
  }

  Rows.new(bytes, starts)
}

// `next` is the first copy that doesn't end before the row.
inline fn encode_row(
  text: PackedText,
  start: Int,
  copied: [Copied],
  edit next: Int,
  edit builder: RowBuilder,
) -> List<u8> {
  proved require copies.are_true(copied, text), builder.entries.is_empty()
  claim is_row_of(result, text, start) and builder.entries.is_empty()

  end = min(start + row_words, text.size)
  var at = start
  while at < end {
    invariant builder.entries.size == at - start
    invariant every offset, entry in builder.entries { is_true_entry(entry, text, start + offset) }

    if copied.get(next) is some(one) and one.start <= at {
      prove copies.is_true(one, text)
      stop = min(Int(one.end), end)
      builder.push_repeats(stop - at, one.back())
      at = stop
      if at == one.end { next += 1 }
    } else {
      stop = min(copied.get(next).map(one => Int(one.start)) else end, end)
      for place in at..stop {
        invariant builder.entries.size == place - start

        builder.push_word(text.word_at(place))
      }

      at = stop
    }
  }

  builder.finish(text.width)
}

// If an index has the rows that `encode` made of a text, no other word is ever read from it.
pub proof fn saved_words_are_the_texts(
  saved_text: SavedText,
  saved: Snapshot,
  text: PackedText,
  position: Int,
) {
  require saved_text.width == text.width, 0 <= position < text.size
  require every number in 0..text.size.ceil_div(row_words) {
    is_row_of(saved.row(saved_text.rows, number), text, number * row_words)
  }

  claim if saved_text.word(saved, position) is some(word) { word == text.word(position) }

  prove every at in 0..text.size { is_true_entry(saved_text.entry(saved, at), text, at) }
}

pub data SavedText { rows: Directory, width: Width }

spec fn SavedText.entry(self, saved: Snapshot, position: Int) -> Entry {
  text_row.entry_at(saved.row(@rows, position / row_words), @width, position % row_words)
}

// The word that was saved at this position. A copy of a copy has none.
pub spec fn SavedText.word(self, saved: Snapshot, position: Int) -> Int? {
  match @entry(saved, position) {
    :word(word) => some(word)
    :repeat(back) => if 0 <= back <= position and @entry(saved, position - back) is :word(word) {
      some(word)
    } else {
      none
    }
  }
}

// Reads the words start..end. To save a read, it may stop anywhere from position `needed` on.
pub fn SavedText.words(self, saved: Storage, start: Size, needed: Int, end: Int) -> List<WordId> {
  claim if succeeds {
    min(needed, end) <= start + result.size <= end and not result.has(unknown)
  }

  claim if succeeds and saved.is_unchanged() {
    every i, word in result { @word(saved.snapshot(), start + i) == Int(word) }
  }

  if start == end { return [] }
  var (words, copied) = @read_originals(saved, start, end)

  // The parts of a clause on each side of a changed word are read together.
  var next = 0
  while copied.get(next) is some(first) and first.start < needed {
    // A word is `unknown` until it's right.
    invariant if saved.is_unchanged() { @has_no_wrong_word(saved.snapshot(), start, words) }

    var last = next
    while copied.get(last + 1) is some(part) and part.back() == first.back() { last += 1 }
    (source, _) = @read_originals(saved, first.source, copied[last].source_end())
    for k in next..last + 1 {
      // Filling in a copy only writes words that are right.
      invariant if saved.is_unchanged() { @has_no_wrong_word(saved.snapshot(), start, words) }

      part = copied[k]

      words[part.start - start..part.end - start].copy_from(
        source[part.source - first.source..part.source_end() - first.source]
      )
    }

    next = last + 1
  }

  if copied.get(next) is some(unread) { words.truncate(unread.start - start) }
  if words.has(unknown) { fail Unreadable.damaged }
  words
}

spec fn SavedText.has_no_wrong_word(self, saved: Snapshot, start: Int, words: [WordId]) -> Bool {
  every i, word in words { word == unknown or @word(saved, start + i) == Int(word) }
}

spec fn SavedText.has_copy(self, saved: Snapshot, one: Copied) -> Bool {
  one.source <= one.start
    and every at in Int(one.start)..one.end { @entry(saved, at) == :repeat(one.start - one.source) }
}

// Returns the words start..end, with `unknown` for those in copies, and the copies.
simd fn SavedText.read_originals(
  self,
  saved: Storage,
  start: Size,
  end: Int,
) -> (List<WordId>, List<Copied>) {
  claim if succeeds { result.0.size == end - start }
  claim if succeeds and saved.is_unchanged() {
    (every i, word in result.0 {
      word == unknown or @entry(saved.snapshot(), start + i) == :word(word)
    }) and every one in result.1 { @has_copy(saved.snapshot(), one) }
  }

  (first_row, end_row) = (start / row_words, end.ceil_div(row_words))
  base = @rows.start_of(first_row)
  bytes = saved.read_rows(@rows, first_row, end_row)
  var words = List.filled(end - start, unknown)
  var copied = List<Copied>()
  var references = List<Reference>()
  for number in first_row..end_row {
    invariant if saved.is_unchanged() {
      every one in copied { @has_copy(saved.snapshot(), one) }
    }

    (row_at, row_start) = (@rows.start_of(number), number * row_words)
    (row, size) = (bytes[row_at - base..], @rows.start_of(number + 1) - row_at)
    (low, high) = (max(row_start, start), min(row_start + row_words, end))

    text_row.read_into(
      row,
      size,
      @width,
      low - row_start,
      edit words[low - start..high - start],
      edit references,
    )
    for reference in references {
      (from, to) =
        (max(row_start + reference.first, start), min(row_start + reference.last + 1, end))
      if from < to {
        source = u32.of(from - reference.back) else fail Unreadable.damaged
        copied.push(Copied { start: u32(from), end: u32(to), source })
      }
    }
  }

  (words, copied)
}
