// The approved documents, as one long text of numbered words.
import bytes { Bytes }
import ./words

pub type WordId = u32

// This stands before and after each document, and no word of a document or a draft has its number.
pub const boundary: WordId = 0

// This stands for any word of a draft that the library doesn't have.
pub const unknown: WordId = 0xffff_ffff

// An automaton has at most two edges for each word, and numbers them in 32 bits.
pub const max_text_size = (1 << 31) - 1

pub data TooLarge {}

// `start` is a position in the library's text.
data Document { name: Text, start: u32 }
data Line { number: Size, start: u32 }

pub type Library {
  pub readonly text: List<WordId>,
  vocabulary: Set<Text>,  // A word's number is its position here.
  documents: List<Document>,
  lines: List<Line>,  // Only those that have a word.
}

pub Library is Bytes

pub data Citation { document: Str, first_line: Size, last_line: Size }

pub fn Library.new() -> Library {
  var vocabulary = Set<Text>()
  vocabulary.add("")  // No word is empty, so this reserves the boundary's number.
  Library { text: [boundary], vocabulary, documents: [], lines: [] }
}

// After a failure the library holds part of the document, and has to be thrown away.
pub fn Library.add(edit self, name: Str, contents: Str, max_size: Int = max_text_size) {
  @documents.push(Document { name, start: u32(@text.size) })
  start = @text.size
  var lines = List<Line>()
  words.scan(
    contents,
    bounds => {
      for i in 0..bounds.size by 2 {
        @append(@intern(contents[bounds[i]..bounds[i + 1]]), max_size)
      }
    },
    (number, before) => lines.push(Line { number, start: u32(start + before) }),
  )

  @lines.append(lines)
  @append(boundary, max_size)
}

fn Library.append(edit self, word: WordId, max_size: Int) {
  if @text.size >= max_size { fail TooLarge {} }
  @text.push(word)
}

fn Library.intern(edit self, spelling: Str) -> WordId {
  if @vocabulary.position(spelling) is some(position) { return u32(position) }
  @vocabulary.add(spelling)
  u32(@vocabulary.size - 1)
}

pub fn Library.id_of(self, spelling: Str) -> WordId {
  // A word is never taken for one that's spelled differently.
  claim result == unknown or @spelling_of(result) == spelling

  if @vocabulary.position(spelling) is some(position) { u32(position) } else { unknown }
}

pub fn Library.spelling_of(self, word: WordId) -> Str { @vocabulary.key_at(word) }

pub fn Library.document_count(self) -> Int { @documents.size }

pub fn Library.word_count(self) -> Int { @text.size - @documents.size - 1 }

// Says where to find the words start..end of the text, which have to be in one document.
pub fn Library.cite(self, start: Int, end: Int) -> Citation {
  Citation {
    document: @documents[@document_at(start)].name,
    first_line: @line_at(start),
    last_line: @line_at(end - 1),
  }
}

// Returns the number of the document that has the word at this position.
pub fn Library.document_at(self, position: Int) -> Int {
  @documents.partition_point(document => document.start <= position) - 1
}

fn Library.line_at(self, position: Int) -> Size {
  @lines[@lines.partition_point(line => line.start <= position) - 1].number
}
