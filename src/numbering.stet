// Turns documents into one text of numbered words. Each core numbers a shard of them with a
// vocabulary of its own, and joining the shards gives the numbers that one core would have.
import ./copies { Copied }
import ./library { TooLarge, WordId, boundary, max_text_size }
import ./packed_text { PackedText }
import ./sorted_rows { RowWriter }
import ./vocabulary { Interner, Spellings }
import ./words

// A library that hasn't been saved yet.
pub data Numbered {
  text: PackedText,
  copied: List<Copied>,
  spellings: Spellings,
  first_places: List<u32>,  // where each word first appears
  documents: List<Document>,
  lines: RowWriter<2>,  // the start and the number of each line that has a word
}

// `start` is a position in the text.
pub data Document { name: Text, start: u32 }

pub spec fn Numbered.has_true_copies(self) -> Bool { copies.are_true(@copied, @text) }

pub fn Numbered.word_count(self) -> Int { @text.size - @documents.size - 1 }

const piece_words = 1 << 14

// Some documents in a row, each with the boundary after it. Positions count from the batch's start,
// and `first_places` has the words that were new to its shard.
data Batch {
  number: Int = 0,
  size: Size = 0,
  pieces: List<PackedText> = [],
  first_places: List<u32> = [],
  documents: List<Document> = [],
  lines: RowWriter<2> = RowWriter.new<2>(),
}

// The open batch's text is its pieces, and then `recent`.
pub type Shard {
  interner: Interner,
  size: Size = 0,
  batches: List<Batch> = [],
  open: Batch = Batch {},
  recent: List<WordId> = [],
}

pub fn Shard.new() -> Shard { Shard { interner: Interner.new() } }

// After a failure the shard holds part of the document, and has to be thrown away.
pub simd fn Shard.add(edit self, name: Str, contents: Str, max_size: Int = max_text_size) {
  start = @open.size
  @open.documents.push(Document { name, start: u32(start) })
  var lines = replace(edit @open.lines, RowWriter.new<2>())
  words.scan(
    contents,
    bounds => @add_words(contents.bytes, bounds, max_size),
    (number, words_before) => lines.push([start + words_before, number]),
  )

  @open.lines = lines
  @grow_by(1, max_size)
}

// Makes a batch of the documents since the last. Batches are joined in order of their numbers.
pub fn Shard.end_batch(edit self, number: Int) {
  @pack_recent()
  @open.number = number
  @batches.push(replace(edit @open, Batch {}))
}

fn Shard.add_words(edit self, bytes: [u8], bounds: [Size], max_size: Int) {
  (start, known) = (@open.size, @interner.count())
  @grow_by(bounds.size / 2, max_size)
  edit added = @recent.last_items(bounds.size / 2)
  @interner.intern_all(bytes, bounds, edit added)
  var at = 0
  for word in known..@interner.count() {
    at += added[at..].find(word) else panic("a new word wasn't added")
    @open.first_places.push(u32(start + at))
  }
}

// Adds this many boundaries to the text.
fn Shard.grow_by(edit self, count: Size, max_size: Int) {
  if @size + count >= max_size { fail TooLarge {} }
  if @recent.size >= piece_words { @pack_recent() }
  @recent.grow_by(count, boundary)
  @size += count
  @open.size += count
}

fn Shard.pack_recent(edit self) {
  @open.pieces.push(PackedText.of(@recent, @interner.count()))
  @recent.clear()
}

data Piece { start: Size, shard: Size, text: PackedText }

pub fn join(take shards: List<Shard>, max_size: Int = max_text_size) -> Numbered {
  claim if succeeds { result.has_true_copies() }

  if shards.sum(shard => Int(shard.size)) >= max_size { fail TooLarge {} }
  var batches = List<(Size, Batch)>(), own_spellings = List<Spellings>()
  for number, shard in take shards {
    own_spellings.push(shard.interner.spellings)
    for batch in take shard.batches { batches.push((number, batch)) }
  }

  batches.sort_by(((_, batch)) => batch.number)
  var interner = Interner.new(u32(own_spellings.sum(own => Int(own.count())) / 2))
  var renumberings = List<List<WordId>>.filled(own_spellings.size, [boundary])
  var first_places: List<u32> = [0], documents = List<Document>(), lines = RowWriter.new<2>()
  var pieces = List<Piece>(), size = 1
  for (shard, batch) in take batches {
    interner.merge(own_spellings[shard], batch.first_places.size, edit renumberings[shard])
    for i, word in renumberings[shard].last_items(batch.first_places.size) {
      if word == first_places.size { first_places.push(u32(size + batch.first_places[i])) }
    }

    for document in batch.documents {
      documents.push(Document { ..document, start: u32(size + document.start) })
    }

    lines.append(batch.lines, size)
    for text in take batch.pieces {
      start = size
      size += text.size
      pieces.push(Piece { start, shard, text })
    }
  }

  spellings = interner.into_spellings()
  text = PackedText.filled_by(size, spellings.count(), (start, end) => {
    renumber(pieces, renumberings, start, end)
  })

  pieces = []
  Numbered { copied: copies.find(text), text, spellings, first_places, documents, lines }
}

// Returns the words start..end of the joined text.
simd fn renumber(
  pieces: [Piece],
  renumberings: [List<WordId>],
  start: Int,
  end: Int,
) -> List<WordId> {
  var part = List.filled(end - start, boundary)
  for piece in pieces[pieces.partition_point(each => each.start + each.text.size <= start)..] {
    if piece.start >= end { break }
    renumbering = renumberings[piece.shard][..]
    for at in max(start, piece.start)..min(end, piece.start + piece.text.size) {
      part[at - start] = renumbering[piece.text.word_at(at - piece.start)]
    }
  }

  part
}
