// The library's text as it's saved, with each copy replaced by a reference to its source.
import ./copies { Copied }
import ./library { WordId, unknown }
import ./packed_text { PackedText, Width }
import ./storage { Directory, Rows, Snapshot, Storage, Unreadable }
import ./text_row { Entry, Reference, row_words }

// One core encodes this many rows at a time.
pub const batch_words = 1024 * row_words

// Encodes the batch that starts at position `first`.
pub simd fn encode(text: PackedText, copied: [Copied], first: Int) -> Rows {
  var bytes = List<u8>(), starts = List<Int>(), originals = List<WordId>()
  var next = copied.partition_point(one => one.end <= first)
  for start in first..min(first + batch_words, text.size) by row_words {
    end = min(start + row_words, text.size)
    count_at = bytes.size
    starts.push(count_at)
    bytes.push(0)
    originals.clear()
    var at = start
    while at < end and copied.get(next) is some(one) and one.start < end {
      for place in at..one.start { originals.push(text.word_at(place)) }
      at = min(Int(one.end), end)
      bytes[count_at] += 1
      bytes.extend([u8(max(one.start - start, 0)), u8(at - 1 - start)])
      bytes.put_le32(one.start - one.source)
      if at == one.end { next += 1 }
    }

    for place in at..end { originals.push(text.word_at(place)) }
    packed_at = bytes.size
    bytes.grow_by((originals.size * text.width).ceil_div(8), 0)
    packed_text.pack_words(edit bytes[packed_at..], originals, text.width)
  }

  Rows.new(bytes, starts)
}

pub data SavedText { rows: Directory, width: Width }

spec fn SavedText.entry(self, saved: Snapshot, position: Int) -> Entry {
  text_row.entry_at(saved.row(@rows, position / row_words), @width, position % row_words)
}

// The word that was saved at this position. A copy of a copy has none.
pub spec fn SavedText.word(self, saved: Snapshot, position: Int) -> Int? {
  match @entry(saved, position) {
    :word(word) => some(word)
    :repeat(back) => if @entry(saved, position - back) is :word(word) { some(word) } else { none }
  }
}

// Reads the words start..end. To save a read, it may stop anywhere from position `needed` on.
pub fn SavedText.words(self, saved: Storage, start: Size, needed: Int, end: Int) -> List<WordId> {
  claim if succeeds {
    min(needed, end) <= start + result.size <= end and not result.has(unknown)
  }

  claim if succeeds and saved.is_unchanged() {
    every i, word in result { @word(saved.snapshot(), start + i) == Int(word) }
  }

  if start == end { return [] }
  var (words, copied) = @read_originals(saved, start, end)

  // The parts of a clause on each side of a changed word are read together.
  var next = 0
  while copied.get(next) is some(first) and first.start < needed {
    invariant words.size == end - start
    invariant if saved.is_unchanged() { @has_no_wrong_word(saved.snapshot(), start, words) }

    var last = next
    while copied.get(last + 1) is some(part) and part.back() == first.back() { last += 1 }
    (source, _) = @read_originals(saved, first.source, copied[last].source_end())
    for k in next..last + 1 {
      invariant words.size == end - start
      invariant if saved.is_unchanged() { @has_no_wrong_word(saved.snapshot(), start, words) }

      part = copied[k]
      prove if saved.is_unchanged() {
        every at in Int(part.start)..part.end {
          if source.get(at - part.start + part.source - first.source) is some(word)
              and word != unknown {
            @word(saved.snapshot(), at) == Int(word)
          }
        }
      }

      words[part.start - start..part.end - start].copy_from(
        source[part.source - first.source..part.source_end() - first.source]
      )
    }

    next = last + 1
  }

  if copied.get(next) is some(unread) { words.truncate(unread.start - start) }
  if words.has(unknown) { fail Unreadable.damaged }
  words
}

spec fn SavedText.has_no_wrong_word(self, saved: Snapshot, start: Int, words: [WordId]) -> Bool {
  every i, word in words { word == unknown or @word(saved, start + i) == Int(word) }
}

spec fn SavedText.has_copy(self, saved: Snapshot, one: Copied) -> Bool {
  every at in Int(one.start)..one.end { @entry(saved, at) == :repeat(one.start - one.source) }
}

// Returns the words start..end, with `unknown` for those in copies, and the copies.
simd fn SavedText.read_originals(
  self,
  saved: Storage,
  start: Size,
  end: Int,
) -> (List<WordId>, List<Copied>) {
  claim if succeeds { result.0.size == end - start }
  claim if succeeds and saved.is_unchanged() {
    (every i, word in result.0 {
      word == unknown or @entry(saved.snapshot(), start + i) == :word(word)
    }) and every one in result.1 { @has_copy(saved.snapshot(), one) }
  }

  (first_row, end_row) = (start / row_words, end.ceil_div(row_words))
  base = @rows.start_of(first_row)
  bytes = saved.read_rows(@rows, first_row, end_row)
  var words = List.filled(end - start, unknown)
  var copied = List<Copied>()
  var references = List<Reference>()
  for number in first_row..end_row {
    invariant words.size == end - start
    invariant every i, word in words {
      if start + i >= number * row_words { word == unknown }
    }

    invariant if saved.is_unchanged() {
      every i, word in words {
        word == unknown or @entry(saved.snapshot(), start + i) == :word(word)
      }
    }

    invariant if saved.is_unchanged() {
      every one in copied { @has_copy(saved.snapshot(), one) }
    }

    (row_at, row_start) = (@rows.start_of(number), number * row_words)
    (row, size) = (bytes[row_at - base..], @rows.start_of(number + 1) - row_at)
    (low, high) = (max(row_start, start), min(row_start + row_words, end))
    prove row[..size] == @rows.row_in(bytes, first_row, number)
    prove if saved.is_unchanged() {
      every at in row_start..row_start + row_words {
        @entry(saved.snapshot(), at) == text_row.entry_at(row[..size], @width, at - row_start)
      }
    }

    text_row.read_into(
      row,
      size,
      @width,
      low - row_start,
      edit words[low - start..high - start],
      edit references,
    )
    for reference in references {
      invariant if saved.is_unchanged() {
        every one in copied { @has_copy(saved.snapshot(), one) }
      }

      (from, to) =
        (max(row_start + reference.first, start), min(row_start + reference.last + 1, end))
      if from < to {
        source = u32.of(from - reference.back) else fail Unreadable.damaged
        copied.push(Copied { start: u32(from), end: u32(to), source })
      }
    }
  }

  (words, copied)
}
