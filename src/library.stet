// The approved documents in a saved index, as one long text of numbered words.
import cores
import ./numbers { Numbers }
import ./packed_text
import ./saved_text { SavedText }
import ./sorted_rows { SortedRows }
import ./storage { Storage, Unreadable }
import ./vocabulary { Vocabulary }

pub type WordId = u32

// This stands before and after each document, and no word of a document or a draft has its number.
pub const boundary: WordId = 0

// This stands for any word of a draft that the library doesn't have.
pub const unknown: WordId = 0xffff_ffff

// An automaton saves at most two entries for each word, and numbers them in 32 bits.
pub const max_text_size = (1 << 31) - 1

pub data TooLarge {}

// The parts that are in memory are shared by the Library that each core gets.
pub type Library {
  pub readonly saved: Storage,
  pub readonly vocabulary: Frozen<Vocabulary>,
  pub readonly text_size: Size,
  text: Frozen<SavedText>,
  documents: Frozen<Documents>,
}

// The last of `starts` is the end of the text.
data Documents { names: List<u8>, name_starts: Numbers, starts: Numbers, lines: SortedRows<2> }

pub data Citation { document: Str, first_line: Size, last_line: Size }

pub fn Library.of(take saved: Storage, take document_starts: Numbers) -> Library {
  vocabulary = Vocabulary {
    spellings: saved.take_section(:spellings),
    starts: saved.take_numbers(:spelling_starts),
    slots: saved.take_numbers(:word_slots),
  }

  width = packed_text.width_for(u32.of(vocabulary.starts.size - 1) else fail Unreadable.damaged)
  text = SavedText { rows: saved.take_directory(:text), width }
  documents = Documents {
    names: saved.take_section(:names),
    name_starts: saved.take_numbers(:name_starts),
    starts: document_starts,
    lines: SortedRows<2> {
      fences: saved.take_numbers(:line_fences),
      groups: saved.take_directory(:lines),
    },
  }

  Library {
    saved,
    vocabulary: Frozen.of(vocabulary),
    text_size: documents.starts.at(documents.starts.size - 1),
    text: Frozen.of(text),
    documents: Frozen.of(documents),
  }
}

const max_parts = 16

// Divides 0..count into parts of at least `part_size`, and calls `work` with each one's bounds, on
// several cores. Returns all their results, in order.
pub inline fn Library.map_parts<T: Copy + Owned, E: Copy>(
  self,
  count: Int,
  part_size: Int,
  work: concurrent fn(Library, Int, Int) -> List<T> fails E,
) -> List<T> {
  parts = min(count / part_size, max_parts)
  if parts <= 1 { return work(self, 0, count) }
  cores
    .map(List.filled_by(parts, i => i), i => {
      (start, end) = (count * i / parts, count * (i + 1) / parts)
      if @reopened() is some(own) { work(own, start, end) } else { work(self, start, end) }
    })
    .flatten()
}

// Like `map_parts`, for items that take a read or two each.
pub inline fn Library.map_each<T: Copy + Owned, E: Copy>(
  self,
  count: Int,
  work: concurrent fn(Library, Int) -> T fails E,
) -> List<T> {
  @map_parts(count, 16, (own, start, end) => List.filled_by(end - start, i => work(own, start + i)))
}

fn Library.reopened(self) -> Library? {
  Library {
    saved: try @saved.reopened(),
    vocabulary: @vocabulary,
    text_size: @text_size,
    text: @text,
    documents: @documents,
  }
}

// The words of the text from position `start` on, for some way.
pub data Excerpt { start: Size = 0, words: List<WordId> = [] }

pub inline fn Excerpt.end(self) -> Int { @start + @words.size }

pub inline fn Excerpt.word_at(self, position: Int) -> WordId { @words[position - @start] }

// A search that stops at the first boundary can only leave the text if that's damaged.
pub inline fn Excerpt.has_boundary_at(self, position: Int) -> Bool {
  (@words.get(position - @start) else fail Unreadable.damaged) == boundary
}

pub inline fn Excerpt.slice(self, start: Int, end: Int) -> [WordId]? {
  @words.slice(start - @start, end - @start)
}

// Reads as many of the words from..to as the text has, and up to `spare` more if they're at hand.
pub fn Library.excerpt(self, from: Int, to: Int, spare: Int = 0) -> Excerpt {
  start = max(from, 0)
  if start > @text_size { fail Unreadable.damaged }
  Excerpt { start, words: @text.words(@saved, start, to, min(to + spare, @text_size)) }
}

// Returns true if the text has this wording from `start` on.
pub fn Library.has_at(self, start: Int, wording: [WordId]) -> Bool {
  var at = start
  for chunk in wording.chunks(256) {
    if @excerpt(at, at + chunk.size).words != chunk { return false }
    at += chunk.size
  }

  true
}

pub fn Library.spelling_of(self, word: WordId) -> Str {
  @vocabulary.spelling_of(word).utf8() else fail Unreadable.damaged
}

// Says where to find the words start..end of the text, which have to be in one document.
pub fn Library.cite(self, start: Int, end: Int) -> Citation {
  name = numbers.part_of(@documents.names, @documents.name_starts, @document_at(start))
  (first_line, line_end) = @line_at(start)
  Citation {
    document: name.utf8() else fail Unreadable.damaged,
    first_line,
    last_line: if end <= line_end { first_line } else { @line_at(end - 1).0 },
  }
}

// Returns the number of the document that has the word at this position.
pub fn Library.document_at(self, position: Int) -> Int {
  numbers.partition_point(@documents.starts.size, i => @documents.starts.at(i) <= position) - 1
}

// Returns the number of the line that has this position, and where the next line's words start.
fn Library.line_at(self, position: Int) -> (Size, Int) {
  (some(line), next) =
    @documents.lines.around(@saved, row => row[0] <= position) else fail Unreadable.damaged
  (Size.of(line[1]) else fail Unreadable.damaged, next.map(row => row[0]) else @text_size)
}
