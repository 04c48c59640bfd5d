// A library with its automaton, and the file that they're saved in. That has the signature, then
// the index in Stet's binary format, and last an XXH64 checksum of all that's before it.
import bytes { Bytes }
import xxh
import ./automaton { Automaton }
import ./builder
import ./library { Library }

pub const signature = "unfamiliar index\n"
const checksum_size = 8

pub type Index { pub readonly approved: Library, pub readonly graph: Automaton }

Index is Bytes { is_saved = true }

pub table Unreadable | message: Str {
  not_an_index       | "not an index, which `unfamiliar index` makes"
  damaged            | "the index is damaged, so make it again"
  other_version      | "the index is from another version, so make it again"
}

pub fn Index.new(take approved: Library) -> Index {
  graph = builder.build(approved.text)
  Index { approved, graph }
}

pub fn Index.encode(self) -> List<u8> {
  var saved = copy signature.bytes
  bytes.encode_to(self, edit saved)
  saved.put_le64(xxh.xxh64(saved))
  saved
}

pub fn decode(saved: [u8]) -> Index {
  if not saved.starts_with(signature) { fail Unreadable.not_an_index }
  end = saved.size - checksum_size
  if end < signature.size or saved.le64(end) != xxh.xxh64(saved[..end]) { fail Unreadable.damaged }
  bytes.try_decode<Index>(saved[signature.size..end]) else fail Unreadable.other_version
}
