// Turns documents into one text of numbered words. Each core numbers a shard of them with a
// vocabulary of its own, and joining the shards gives the numbers that one core would have.
part proofs/numbering

import ./copies { Copied }
import ./library { TooLarge, WordId, boundary, max_text_size }
import ./packed_text { PackedText }
import ./sorted_rows { RowWriter }
import ./vocabulary { Interner, Spellings }
import ./words

// A library that hasn't been saved yet.
pub data Numbered {
  text: PackedText,
  copied: List<Copied>,
  spellings: Spellings,
  first_places: List<u32>,  // where each word first appears
  documents: List<Document>,
  lines: RowWriter<2>,  // the start and the number of each line that has a word
}

// `start` is a position in the text.
pub data Document { name: Text, start: u32 }

pub spec fn Numbered.has_true_copies(self) -> Bool { copies.are_true(@copied, @text) }

pub fn Numbered.word_count(self) -> Int { @text.size - @documents.size - 1 }

// Some words as they're spelled. A boundary is an empty one.
type Wording = List<List<u8>>

spec fn spells(spellings: Spellings, text: PackedText, wording: Wording) -> Bool {
  opaque

  text.size == wording.size
    and every at, spelling in wording { spellings.spelling(text.word(at)) == spelling }
}

const piece_words = 1 << 14

data Piece { text: PackedText, wording: ProofOnly<Wording> }

spec fn wording_of(pieces: [Piece]) -> Wording { pieces.flat_map(piece => piece.wording) }

// Some documents in a row, each with the boundary after it. Positions count from the batch's start,
// and `first_places` has the words that were new to its shard.
data Batch {
  number: Int = 0,
  size: Size = 0,
  pieces: List<Piece> = [],
  first_places: List<u32> = [],
  documents: List<Document> = [],
  lines: RowWriter<2> = RowWriter.new<2>(),
}

// The open batch's text is its pieces, and then `recent`.
pub type Shard {
  interner: Interner,
  size: Size = 0,
  batches: List<Batch> = [],
  open: Batch = Batch {},
  recent: List<WordId> = [],
  recent_wording: ProofOnly<Wording> = proof_only([]),
}
  // Its numbers always spell the words that it was given.
  claim every batch in @batches { spells_all(@interner.spellings, batch.pieces) }
  claim spells_all(@interner.spellings, @open.pieces)
  claim @recent.size == @recent_wording.size
    and every at, word in @recent { @interner.spellings.spelling(word) == @recent_wording[at] }

spec fn Shard.open_wording(self) -> Wording { wording_of(@open.pieces) + @recent_wording }

pub fn Shard.new() -> Shard { Shard { interner: Interner.new() } }

// After a failure the shard holds part of the document, and has to be thrown away.
pub simd fn Shard.add(edit self, name: Str, contents: Str, max_size: Int = max_text_size) {
  start = @open.size
  @open.documents.push(Document { name, start: u32(start) })
  var lines = replace(edit @open.lines, RowWriter.new<2>())
  words.scan(
    contents,
    bounds => @add_words(contents.bytes, bounds, max_size),
    (number, words_before) => lines.push([start + words_before, number]),
  )

  @open.lines = lines
  @add_boundary(max_size)
}

// Makes a batch of the documents since the last. Batches are joined in order of their numbers.
pub fn Shard.end_batch(edit self, number: Int) {
  claim @batches.last() is some(last)
    and identical(@batches, old @batches + [last])
    and last.number == number
    and wording_of(last.pieces) == old @open_wording()
  claim @open_wording().is_empty()

  @pack_recent()
  @open.number = number
  @batches.push(replace(edit @open, Batch {}))
}

fn Shard.add_words(edit self, bytes: [u8], bounds: [Size], max_size: Int) {
  spec added_wording = range_list(0, bounds.size / 2).map(i => vocabulary.bounded(bytes, bounds, i))
  claim if succeeds { @open_wording() == old @open_wording() + added_wording }

  (start, known) = (@open.size, @interner.count())
  @make_room(bounds.size / 2, max_size)
  first = @recent.size
  @recent.grow_by(bounds.size / 2, boundary)
  @interner.intern_all(bytes, bounds, edit @recent[first..])
  @recent_wording = proof_only(@recent_wording + added_wording)
  added = @recent[first..]
  var at = 0
  for word in known..@interner.count() {
    at += added[at..].find(word) else panic("a new word wasn't added")
    @open.first_places.push(u32(start + at))
  }
}

fn Shard.add_boundary(edit self, max_size: Int) {
  claim if succeeds { @open_wording() == old @open_wording() + [[]] }

  @make_room(1, max_size)
  @recent.push(boundary)
  @recent_wording = proof_only(@recent_wording + [[]])
}

// Counts this many more words.
fn Shard.make_room(edit self, count: Size, max_size: Int) {
  claim @open_wording() == old @open_wording()

  if @size + count >= max_size { fail TooLarge {} }
  if @recent.size >= piece_words { @pack_recent() }
  @size += count
  @open.size += count
}

fn Shard.pack_recent(edit self) {
  claim @open_wording() == old @open_wording() and @recent.is_empty()

  @open.pieces.push(Piece {
    text: PackedText.of(@recent, @interner.count()),
    wording: @recent_wording,
  })

  @recent.clear()
  @recent_wording = proof_only([])
}

data Placed { start: Size, shard: Size, text: PackedText }

pub fn join(take shards: List<Shard>, max_size: Int = max_text_size) -> Numbered {
  // No word is lost, added, moved or changed.
  claim if succeeds {
    any batches: List<(Size, Batch)> {
      is_permutation(batches, batches_of(shards))
        and are_in_order(batches)
        and spells(result.spellings, result.text, joined_wording(batches))
    }
  }

  claim if succeeds { result.has_true_copies() }

  if shards.sum(shard => Int(shard.size)) >= max_size { fail TooLarge {} }
  var batches = List<(Size, Batch)>(), own_spellings = List<Spellings>()
  for number, shard in take shards {
    own_spellings.push(shard.interner.spellings)
    batches.append(with_shard(number, take shard.batches))
  }

  batches.sort_by(((_, batch)) => batch.number)
  join_batches(batches, own_spellings)
}

// Every batch, with the number of its shard.
spec fn batches_of(shards: [Shard]) -> [(Size, Batch)] {
  last = shards.last() else return []
  number = Size.of(shards.size - 1) else return []
  batches_of(shards[..number]) + last.batches.map(batch => (number, batch))
}

spec fn are_in_order(batches: [(Size, Batch)]) -> Bool {
  every i in 1..batches.size { batches[i - 1].1.number <= batches[i].1.number }
}

spec fn joined_wording(batches: [(Size, Batch)]) -> Wording {
  [[]] + batches.flat_map(((_, batch)) => wording_of(batch.pieces))
}

fn with_shard(shard: Size, take batches: List<Batch>) -> List<(Size, Batch)> {
  claim identical(result, batches.map(batch => (shard, batch)))

  var pairs = List<(Size, Batch)>()
  for batch in take batches { pairs.push((shard, batch)) }
  pairs
}

fn join_batches(take batches: List<(Size, Batch)>, own_spellings: [Spellings]) -> Numbered {
  proved require every batch in batches { is_spelled(batch, own_spellings) }
  claim spells(result.spellings, result.text, joined_wording(batches))
  claim result.has_true_copies()

  var interner = Interner.new(u32(own_spellings.sum(own => Int(own.count())) / 2))
  var renumberings = List<List<WordId>>.filled(own_spellings.size, [boundary])
  var first_places: List<u32> = [0], documents = List<Document>(), lines = RowWriter.new<2>()
  var pieces = List<Placed>(), size: Size = 1
  spec var wording: Wording = [[]]
  for done, (shard, batch) in take batches {
    invariant wording == joined_wording((old batches)[..done]) and size == wording.size
    invariant are_merged(interner.spellings, own_spellings, renumberings)
    invariant every piece in pieces { piece.is_part_of(wording, own_spellings) }

    interner.merge(own_spellings[shard], batch.first_places.size, edit renumberings[shard])
    for i, word in renumberings[shard].last_items(batch.first_places.size) {
      if word == first_places.size { first_places.push(u32(size + batch.first_places[i])) }
    }

    for document in batch.documents {
      documents.push(Document { ..document, start: u32(size + document.start) })
    }

    lines.append(batch.lines, size)
    spec more = wording_of(batch.pieces)
    place(
      take batch.pieces,
      shard,
      edit size,
      edit pieces,
      proof_only(wording),
      proof_only(own_spellings),
    )
    spec wording = wording + more
  }

  spellings = interner.into_spellings()
  text = renumber_all(pieces.take(), renumberings, size, spellings.count())
  prove every at, spelling in wording { spellings.spelling(text.word(at)) == spelling }
  Numbered { copied: copies.find(text), text, spellings, first_places, documents, lines }
}

// Puts a batch's pieces after the `size` words so far.
fn place(
  take added: List<Piece>,
  shard: Size,
  edit size: Size,
  edit pieces: List<Placed>,
  before: ProofOnly<Wording>,
  own_spellings: ProofOnly<List<Spellings>>,
) {
  proved require shard < own_spellings.size and spells_all(own_spellings[shard], added)
  proved require size == before.size
    and every piece in pieces { piece.is_part_of(before, own_spellings) }
  claim size == before.size + wording_of(added).size
  claim every piece in pieces { piece.is_part_of(before + wording_of(added), own_spellings) }

  spec var wording: Wording = before
  for done, next in take added {
    invariant wording == before + wording_of((old added)[..done]) and size == wording.size
    invariant every piece in pieces { piece.is_part_of(wording, own_spellings) }

    prove spells(own_spellings[shard], next.text, next.wording)
    spec wording = wording + next.wording
    start = size
    size += next.text.size
    pieces.push(Placed { start, shard, text: take next.text })
  }
}

fn renumber_all(
  take pieces: List<Placed>,
  renumberings: [List<WordId>],
  size: Size,
  vocabulary_size: u32,
) -> PackedText {
  claim result.size == size
    and every at in 0..size { is_renumbered(pieces, renumberings, at, result.word(at)) }

  PackedText.filled_by(
    size,
    vocabulary_size,
    (start, end) => renumber(pieces, renumberings, start, end),
  )
}

// Returns the words start..end of the joined text.
simd fn renumber(
  pieces: [Placed],
  renumberings: [List<WordId>],
  start: Int,
  end: Int,
) -> List<WordId> {
  require start >= 0
  claim every i, word in result { is_renumbered(pieces, renumberings, start + i, word) }

  var part = List.filled(end - start, boundary), done = max(start, 1)
  var next = pieces.partition_point(each => each.start + each.text.size <= start)
  while done < end {
    invariant part.size == end - start and done >= max(start, 1)

    piece = pieces[next]
    if piece.start > done { panic("a piece is missing") }
    (renumbering, stop) = (renumberings[piece.shard][..], min(end, piece.start + piece.text.size))
    for at in done..stop {
      invariant every i, word in part {
        if start + i < at { is_renumbered(pieces, renumberings, start + i, word) }
      }

      part[at - start] = renumbering[piece.text.word_at(at - piece.start)]
    }

    (done, next) = (max(done, stop), next + 1)
  }

  part
}
