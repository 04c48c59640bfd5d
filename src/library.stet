// The approved documents in a saved index, as one long text of numbered words.
import cores
import ./numbers { Numbers }
import ./packed_text
import ./saved_text { SavedText }
import ./sorted_rows { SortedRows }
import ./spans { Span }
import ./storage { Snapshot, Storage, Unreadable }
import ./vocabulary { Vocabulary }
import ./words { Word }

pub type WordId = u32

// This stands before and after each document, and no word of a document or a draft has its number.
pub const boundary: WordId = 0

// This stands for any word of a draft that the library doesn't have.
pub const unknown: WordId = 0xffff_ffff

// An automaton saves at most two entries for each word, and numbers them in 32 bits.
pub const max_text_size = (1 << 31) - 1

pub data TooLarge {}

// The parts that are in memory are shared by the Library that each core gets.
pub type Library {
  pub readonly saved: Storage,
  pub readonly vocabulary: Frozen<Vocabulary>,
  pub readonly text_size: Size,
  text: Frozen<SavedText>,
  documents: Frozen<Documents>,
}

// The last of `starts` is the end of the text.
data Documents { names: List<u8>, name_starts: Numbers, starts: Numbers, lines: SortedRows<2> }

// Where the words start..end of the text came from.
pub data Citation { start: Int, end: Int, document: Text, first_line: Size, last_line: Size }

pub fn Library.of(take saved: Storage, take document_starts: Numbers) -> Library {
  vocabulary = Vocabulary {
    spellings: saved.take_section(:spellings),
    starts: saved.take_numbers(:spelling_starts),
    slots: saved.take_numbers(:word_slots),
  }

  width = packed_text.width_for(u32.of(vocabulary.starts.size - 1) else fail Unreadable.damaged)
  text = SavedText { rows: saved.take_directory(:text), width }
  documents = Documents {
    names: saved.take_section(:names),
    name_starts: saved.take_numbers(:name_starts),
    starts: document_starts,
    lines: SortedRows<2> {
      fences: saved.take_numbers(:line_fences),
      groups: saved.take_directory(:lines),
    },
  }

  Library {
    saved,
    vocabulary: Frozen.of(vocabulary),
    text_size: documents.starts.at(documents.starts.size - 1),
    text: Frozen.of(text),
    documents: Frozen.of(documents),
  }
}

// The word that the index had at this position of its text when it was opened.
pub spec fn Library.word(self, position: Int) -> Int? {
  opaque

  if 0 <= position < @text_size { @text.word(@saved.snapshot(), position) } else { none }
}

// Whether all that has been read from the index since then was still the same.
pub spec fn Library.is_unchanged(self) -> Bool { @saved.is_unchanged() }

pub spec fn Library.has(self, excerpt: Excerpt) -> Bool {
  opaque

  every i, word in excerpt.words { @word(excerpt.start + i) == Int(word) and word != unknown }
}

const max_parts = 16
pub const reads_per_part = 16

// Calls `work` with each part's bounds, on several cores, and returns the results in order.
pub inline fn Library.map_parts<T: Copy + Owned, E: Copy>(
  self,
  bounds: [Int],
  work: concurrent fn(Library, Int, Int) -> List<T> fails E,
) -> List<List<T>> {
  if bounds.size == 2 { return [work(self, bounds[0], bounds[1])] }
  cores.map(List.filled_by(bounds.size - 1, i => i), i => {
    (start, end) = (bounds[i], bounds[i + 1])
    if @reopened() is some(own) { work(own, start, end) } else { work(self, start, end) }
  })
}

// Like `map_parts`, for items that take a read or two each.
pub inline fn Library.map_each<T: Copy + Owned, E: Copy>(
  self,
  count: Size,
  work: concurrent fn(Library, Int) -> T fails E,
) -> List<T> {
  bounds = divide(count, reads_per_part)
  join_parts(
    @map_parts(bounds, (own, start, end) => List.filled_by(end - start, i => work(own, start + i))),
    bounds,
  )
}

// Divides 0..count into parts of at least `part_size`. Returns where each starts, and then `count`.
pub fn divide(count: Size, part_size: Int) -> List<Int> {
  claim result.size >= 2 and result[0] == 0 and result[result.size - 1] == count

  parts = (count / part_size).clamp(1, max_parts)
  List.filled_by(parts + 1, i => count * i / parts)
}

// Joins parts that have a result for each of their items.
pub fn join_parts<T: Copy + Owned>(take parts: List<List<T>>, bounds: [Int]) -> List<T> {
  require bounds.size == parts.size + 1, bounds[0] == 0
  require every i, part in parts { part.size == bounds[i + 1] - bounds[i] }
  claim result.size == bounds[parts.size]
  claim every at, item in result {
    any i, part in parts {
      bounds[i] <= at < bounds[i + 1] and identical(item, part[at - bounds[i]])
    }
  }

  var joined = List<T>()
  for done, next in take parts {
    invariant joined.size == bounds[done]

    joined.append(next)
  }

  joined
}

fn Library.reopened(self) -> Library? {
  claim if succeeds and result is some(own) {
    own.saved.is_same_as(@saved)
      and identical(own.vocabulary, @vocabulary)
      and identical(own.documents, @documents)
      and every excerpt: Excerpt { own.has(excerpt) == @has(excerpt) }
  }

  Library {
    saved: try @saved.reopened(),
    vocabulary: @vocabulary,
    text_size: @text_size,
    text: @text,
    documents: @documents,
  }
}

// The words of the text from position `start` on, for some way.
pub data Excerpt { start: Size = 0, words: List<WordId> = [] }

pub inline fn Excerpt.end(self) -> Int { @start + @words.size }

pub inline fn Excerpt.word_at(self, position: Int) -> WordId { @words[position - @start] }

// A search that stops at the first boundary can only leave the text if that's damaged.
pub inline fn Excerpt.has_boundary_at(self, position: Int) -> Bool {
  (@words.get(position - @start) else fail Unreadable.damaged) == boundary
}

pub inline fn Excerpt.slice(self, start: Int, end: Int) -> [WordId]? {
  @words.slice(start - @start, end - @start)
}

// Reads as many of the words from..to as the text has, and up to `spare` more if they're at hand.
pub fn Library.excerpt(self, from: Int, to: Int, spare: Size = 0) -> Excerpt {
  claim if succeeds and @is_unchanged() { @has(result) }
  claim if succeeds {
    result.start == max(from, 0) and result.end() >= min(to, @text_size)
  }

  start = max(from, 0)
  if start > @text_size { fail Unreadable.damaged }
  Excerpt { start, words: @text.words(@saved, start, to, min(to + spare, @text_size)) }
}

// Returns true if the text has this wording from `start` on.
pub fn Library.has_at(self, start: Int, wording: [WordId]) -> Bool {
  var at = start
  for chunk in wording.chunks(256) {
    if @excerpt(at, at + chunk.size).words != chunk { return false }
    at += chunk.size
  }

  true
}

pub fn Library.has_boundary_at(self, position: Int) -> Bool {
  claim if succeeds and @is_unchanged() { result == (@word(position) == Int(boundary)) }

  @excerpt(position, position + 1).has_boundary_at(position)
}

// One document has these words of the draft, spelled the same, from position `source` on.
pub spec fn Library.has_wording(self, source: Int, draft: [u8], wording: [Word]) -> Bool {
  every i, word in wording {
    @word(source + i) is some(id) and @vocabulary.spells(id, word.spelling(draft))
  }
}

// And that's all that it has.
pub spec fn Library.has_document(self, draft: [u8], wording: [Word]) -> Bool {
  any source: Size {
    @word(source - 1) == Int(boundary)
      and @has_wording(source, draft, wording)
      and @word(source + wording.size) == Int(boundary)
  }
}

pub fn Library.ids_of(self, draft: [u8], draft_words: [Word]) -> List<WordId> {
  claim if succeeds { @vocabulary.numbers(draft, draft_words, result) }

  bounds = divide(draft_words.size, 1000)
  parts =
    @map_parts(bounds, (own, start, end) => own.vocabulary.ids_of(draft, draft_words[start..end]))
  prove every i, part in parts {
    0 <= bounds[i] <= bounds[i + 1] <= draft_words.size
      and @vocabulary.numbers(draft, draft_words[bounds[i]..bounds[i + 1]], part)
  }

  join_parts(parts, bounds)
}

pub fn Library.spelling_of(self, word: WordId) -> Str {
  @vocabulary.spelling_of(word).utf8() else fail Unreadable.damaged
}

// The cited words lie in a document of that name, and start and end on those lines.
pub spec fn Library.bears_out(self, cited: Citation) -> Bool {
  @documents.bear_out(@saved.snapshot(), cited)
}

spec fn Documents.bear_out(self, saved: Snapshot, cited: Citation) -> Bool {
  opaque

  @is_on_line(saved, cited.start, cited.first_line)
    and @is_on_line(saved, cited.end - 1, cited.last_line)
    and any document in 0..@starts.size - 1 {
      @starts.value(document) <= cited.start
        and cited.end < @starts.value(document + 1)
        and numbers.part_at(@names, @name_starts, document) == cited.document.bytes
    }
}

// A row of the table has a line's first position and its number.
data Line { row: [Int; 2], next: [Int; 2]? }

spec fn Documents.is_on_line(self, saved: Snapshot, position: Int, number: Int) -> Bool {
  any line: Line {
    @lines.has_pair(saved, line.row, line.next)
      and line.row[1] == number
      and line.row[0] <= position
      and if line.next is some(next) { position < next[0] }
  }
}

// Says where to find the words start..end of the text, which have to be in one document.
pub fn Library.cite(self, start: Int, end: Int) -> Citation {
  claim if succeeds { result.start == start and result.end == end }
  claim if succeeds and @is_unchanged() { @bears_out(result) }

  document = @document_at(start)
  starts = @documents.starts
  if start < starts.look_up(document) or end >= starts.look_up(document + 1) {
    fail Unreadable.damaged
  }

  name = numbers.part_of(@documents.names, @documents.name_starts, document)
  first = @line_at(start)
  last = if first.has(end - 1) { first } else { @line_at(end - 1) }
  Citation {
    start,
    end,
    document: name.utf8() else fail Unreadable.damaged,
    first_line: Size.of(first.row[1]) else fail Unreadable.damaged,
    last_line: Size.of(last.row[1]) else fail Unreadable.damaged,
  }
}

pub fn Library.document_count(self) -> Int {
  // Each start follows a boundary of its own.
  if @documents.starts.size > @text_size { fail Unreadable.damaged }
  @documents.starts.size - 1
}

// Returns where a document's words are in the text.
pub fn Library.span_of(self, document: Int) -> Span {
  (start, end) = (@documents.starts.look_up(document), @documents.starts.look_up(document + 1) - 1)
  if 0 < start <= end < @text_size { Span { start, end } } else { fail Unreadable.damaged }
}

pub fn Library.name_of(self, document: Int) -> Str {
  name = numbers.part_of(@documents.names, @documents.name_starts, document)
  name.utf8() else fail Unreadable.damaged
}

// Returns the number of the document that has the word at this position.
pub fn Library.document_at(self, position: Int) -> Int {
  numbers.partition_point(@documents.starts.size, i => @documents.starts.at(i) <= position) - 1
}

fn Library.line_at(self, position: Int) -> Line {
  claim if succeeds { result.has(position) }
  claim if succeeds and @is_unchanged() {
    @documents.lines.has_pair(@saved.snapshot(), result.row, result.next)
  }

  (some(row), next) =
    @documents.lines.around(@saved, row => row[0] <= position) else fail Unreadable.damaged
  line = Line { row, next }
  if line.has(position) { line } else { fail Unreadable.damaged }
}

fn Line.has(self, position: Int) -> Bool {
  @row[0] <= position and not (@next is some(next) and next[0] <= position)
}
