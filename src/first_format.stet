// Reads the indexes that the first version saved. One has the signature, then an Index in Stet's
// binary format, and last an XXH64 checksum of all that's before it.
import bytes { Bytes }
import xxh
import ./copies
import ./library { WordId }
import ./numbering { Document, Numbered }
import ./numbers
import ./packed_text { PackedText }
import ./sorted_rows { RowWriter }
import ./storage { Unreadable, signature }
import ./vocabulary { Interner }

const checksum_size = 8

type Index { approved: Library }

// Its automaton had another layout, and is built again.
Index is Bytes {
  is_saved = true
  removed = ["graph"]
}

data Line { number: Size, start: u32 }

type Library {
  text: List<WordId>,
  vocabulary: Set<Text>,
  documents: List<Document>,
  lines: List<Line>,
}

Library is Bytes

pub fn decode(saved: [u8]) -> Numbered {
  claim if succeeds { result.has_true_copies() }

  if not saved.starts_with(signature) { fail Unreadable.not_an_index }
  end = saved.size - checksum_size
  if end < signature.size or saved.le64(end) != xxh.xxh64(saved[..end]) { fail Unreadable.damaged }
  decoded = bytes.try_decode<Index>(saved[signature.size..end]) else fail Unreadable.other_version
  approved = decoded.approved

  var interner = Interner.new(), first_places = List<u32>(), lines = RowWriter.new<2>()
  for spelling in approved.vocabulary { _ = interner.intern(spelling) }
  if approved.lines.any(line => line.number > numbers.max_value) { fail Unreadable.damaged }
  for line in approved.lines { lines.push([line.start, line.number]) }
  for place, word in approved.text {
    if word > first_places.size { fail Unreadable.damaged }
    if word == first_places.size { first_places.push(u32(place)) }
  }

  if first_places.size != interner.count() { fail Unreadable.damaged }
  text = PackedText.of(approved.text, interner.count())
  Numbered {
    copied: copies.find(text),
    text,
    spellings: interner.spellings,
    first_places,
    documents: approved.documents,
    lines,
  }
}
