// The approved documents in a saved index, as one long text of numbered words.
import ./numbers { Numbers }
import ./packed_text
import ./saved_text { SavedText }
import ./sorted_rows { SortedRows }
import ./storage { Storage }
import ./vocabulary { Vocabulary }

pub type WordId = u32

// This stands before and after each document, and no word of a document or a draft has its number.
pub const boundary: WordId = 0

// This stands for any word of a draft that the library doesn't have.
pub const unknown: WordId = 0xffff_ffff

// An automaton saves at most two entries for each word, and numbers them in 32 bits.
pub const max_text_size = (1 << 31) - 1

pub data TooLarge {}

pub type Library {
  pub readonly saved: Storage,
  pub readonly vocabulary: Vocabulary,
  pub readonly text_size: Size,
  text: SavedText,
  names: List<u8>,
  name_starts: Numbers,
  document_starts: Numbers,  // The last is the end of the text.
  lines: SortedRows<2>,
}

pub data Citation { document: Str, first_line: Size, last_line: Size }

pub fn Library.of(take saved: Storage, take document_starts: Numbers) -> Library {
  vocabulary = Vocabulary {
    spellings: saved.take_section(:spellings),
    starts: saved.take_numbers(:spelling_starts),
    slots: saved.take_numbers(:word_slots),
  }

  width = packed_text.width_for(u32(vocabulary.starts.size - 1))
  Library {
    text_size: document_starts.at(document_starts.size - 1),
    text: SavedText { row_starts: saved.take_numbers(:text_starts), width },
    names: saved.take_section(:names),
    name_starts: saved.take_numbers(:name_starts),
    lines: SortedRows<2> { fences: saved.take_numbers(:line_fences), differences: :lines },
    document_starts,
    vocabulary,
    saved,
  }
}

// The words of the text from position `start` on, for some way.
pub data Excerpt { start: Size = 0, words: List<WordId> = [] }

pub inline fn Excerpt.end(self) -> Int { @start + @words.size }

pub inline fn Excerpt.word_at(self, position: Int) -> WordId { @words[position - @start] }

pub inline fn Excerpt.slice(self, start: Int, end: Int) -> [WordId]? {
  @words.slice(start - @start, end - @start)
}

// Reads as many of the words from..to as the text has, and up to `spare` more if they're at hand.
pub fn Library.excerpt(self, from: Int, to: Int, spare: Int = 0) -> Excerpt {
  start = max(from, 0)
  Excerpt { start, words: @text.read(@saved, start, to, min(to + spare, @text_size)) }
}

// Returns true if the text has this wording from `start` on.
pub fn Library.has_at(self, start: Int, wording: [WordId]) -> Bool {
  var at = start
  for chunk in wording.chunks(256) {
    if @excerpt(at, at + chunk.size).words != chunk { return false }
    at += chunk.size
  }

  true
}

pub fn Library.spelling_of(self, word: WordId) -> Str {
  @vocabulary.spelling_of(word).utf8() else panic("a saved word isn't UTF-8")
}

// Says where to find the words start..end of the text, which have to be in one document.
pub fn Library.cite(self, start: Int, end: Int) -> Citation {
  document = @document_at(start)
  name = @names[@name_starts.at(document)..@name_starts.at(document + 1)]
  (first_line, line_end) = @line_at(start)
  Citation {
    document: name.utf8() else panic("a saved name isn't UTF-8"),
    first_line,
    last_line: if end <= line_end { first_line } else { @line_at(end - 1).0 },
  }
}

// Returns the number of the document that has the word at this position.
pub fn Library.document_at(self, position: Int) -> Int {
  numbers.partition_point(@document_starts.size, i => @document_starts.at(i) <= position) - 1
}

// Returns the number of the line that has this position, and where the next line's words start.
fn Library.line_at(self, position: Int) -> (Size, Int) {
  (some(line), next) =
    @lines.around(@saved, row => row[0] <= position) else panic("a word has no line")
  (line[1], next.map(row => row[0]) else @text_size)
}
