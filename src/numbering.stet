// Turns documents into one text of numbered words. Each core numbers a shard of them with a
// vocabulary of its own, and joining the shards gives the numbers that one core would have.
import ./copies { Copied }
import ./library { TooLarge, WordId, boundary, max_text_size }
import ./packed_text { PackedText }
import ./sorted_rows { RowWriter }
import ./vocabulary { Interner }
import ./words

// A library that hasn't been saved yet.
pub data Numbered {
  text: PackedText,
  copied: List<Copied>,
  interner: Interner,
  first_places: List<u32>,  // where each word first appears
  documents: List<Document>,
  lines: RowWriter<2>,  // the start and the number of each line that has a word
}

// `start` is a position in the text.
pub data Document { name: Text, start: u32 }

pub fn Numbered.word_count(self) -> Int { @text.size - @documents.size - 1 }

const piece_words = 1 << 14

// Some documents in a row, each with the boundary after it. Their text is `pieces`, then `recent`.
pub type Shard {
  interner: Interner,
  pieces: List<PackedText> = [],
  recent: List<WordId> = [],
  size: Size = 0,
  first_places: List<u32> = [0],
  documents: List<Document> = [],
  lines: RowWriter<2>,
}

pub fn Shard.new() -> Shard {
  Shard { interner: Interner.new(), lines: RowWriter.new<2>() }
}

// After a failure the shard holds part of the document, and has to be thrown away.
pub simd fn Shard.add(edit self, name: Str, contents: Str, max_size: Int = max_text_size) {
  start = @size
  @documents.push(Document { name, start: u32(start) })
  var lines = replace(edit @lines, RowWriter.new<2>())
  words.scan(
    contents,
    bounds => @add_words(contents.bytes, bounds, max_size),
    (number, words_before) => lines.push([start + words_before, number]),
  )

  @lines = lines
  @grow_by(1, max_size)
}

fn Shard.add_words(edit self, bytes: [u8], bounds: [Size], max_size: Int) {
  start = @size
  @grow_by(bounds.size / 2, max_size)
  edit added = @recent.last_items(bounds.size / 2)
  @interner.intern_all(bytes, bounds, edit added)
  var at = 0
  while @first_places.size < @interner.count() {
    at += added[at..].find(u32(@first_places.size)) else panic("a new word isn't in its batch")
    @first_places.push(u32(start + at))
  }
}

// Adds this many boundaries to the text.
fn Shard.grow_by(edit self, count: Size, max_size: Int) {
  if @size + count >= max_size { fail TooLarge {} }
  if @recent.size >= piece_words { @pack_recent() }
  @recent.grow_by(count, boundary)
  @size += count
}

fn Shard.pack_recent(edit self) {
  @pieces.push(PackedText.of(@recent, @interner.count()))
  @recent.clear()
}

data Piece { start: Size, shard: Size, text: PackedText }

pub fn join(take shards: List<Shard>, max_size: Int = max_text_size) -> Numbered {
  if shards.sum(shard => Int(shard.size)) >= max_size { fail TooLarge {} }
  var interner = Interner.new(), first_places: List<u32> = [0], renumberings = List<List<WordId>>()
  var documents = List<Document>(), lines = RowWriter.new<2>(), pieces = List<Piece>(), size = 1
  for number, edit shard in shards {
    shard.pack_recent()
    own = replace(edit shard.interner, Interner.new())
    if number == 0 {
      renumberings.push(List.filled_by(own.count(), word => u32(word)))
      interner = own
    } else {
      renumberings.push(interner.merge(own))
    }

    for own_word, word in renumberings[number] {
      if word == first_places.size { first_places.push(u32(size + shard.first_places[own_word])) }
    }

    for document in shard.documents {
      documents.push(Document { ..document, start: u32(size + document.start) })
    }

    lines.append(shard.lines, size)
    for text in take shard.pieces.take() {
      start = size
      size += text.size
      pieces.push(Piece { start, shard: number, text })
    }
  }

  text = PackedText.filled_by(size, interner.count(), (start, edit part) => {
    renumber(pieces, renumberings, start, edit part)
  })

  pieces = []
  Numbered { copied: copies.find(text), text, interner, first_places, documents, lines }
}

// Fills `part` with the joined text from `start` on.
simd fn renumber(pieces: [Piece], renumberings: [List<WordId>], start: Int, edit part: [WordId]) {
  if start == 0 { part[0] = boundary }
  end = start + part.size
  for piece in pieces[pieces.partition_point(each => each.start + each.text.size <= start)..] {
    if piece.start >= end { break }
    renumbering = renumberings[piece.shard][..]
    for at in max(start, piece.start)..min(end, piece.start + piece.text.size) {
      part[at - start] = renumbering[piece.text.word_at(at - piece.start)]
    }
  }
}
