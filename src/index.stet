// A library with its automaton, and how they're saved and opened.
import io
import parallel
import ./automaton { Automaton }
import ./branches { Graph, Part, Shape }
import ./first_format
import ./library { Library }
import ./numbering { Numbered }
import ./numbers { Numbers }
import ./parallel_builder
import ./saved_text
import ./storage { Storage, Writer }

pub type Index { pub readonly approved: Library, pub readonly graph: Automaton }

// How many parts of the table of branches are put together at once.
const parts_at_once = 32

// Passes the bytes of the index to `add`, a piece at a time.
pub fn write<E>(numbered: Numbered, graph: Graph, add: fn([u8]) fails E) {
  Numbered { text, copied, interner, first_places, documents, lines } = numbered
  var writer = Writer.new()
  saved_text.write(text, copied, edit writer, add)

  vocabulary = interner.finish()
  writer.put(:spellings, vocabulary.spellings, add)
  writer.put(:spelling_starts, vocabulary.starts.bytes, add)
  writer.put(:word_slots, vocabulary.slots.bytes, add)

  var names = "", name_starts: List<Int> = [0]
  for document in documents {
    names.add(document.name)
    name_starts.push(names.size)
  }

  writer.put(:names, names, add)
  writer.put(:name_starts, Numbers.of(name_starts).bytes, add)
  document_starts = documents.map(document => Int(document.start)) + [text.size]
  writer.put(:document_starts, Numbers.of(document_starts).bytes, add)
  writer.put(:lines, lines.differences, add)
  writer.put(:line_fences, lines.packed_fences().bytes, add)

  places = Numbers.filled_by(first_places.size, text.size, i => first_places[i])
  followers =
    Numbers.filled_by(first_places.size, text.edge, i => text.word_at(first_places[i] + 1))
  writer.put(:first_places, places.bytes, add)
  writer.put(:first_followers, followers.bytes, add)

  links = automaton.links_of(graph)
  writer.put(:links, links.differences, add)
  writer.put(:link_fences, links.packed_fences().bytes, add)
  write_branches(edit writer, graph, Shape.new(u32(text.size)), add)
  writer.finish(add)
}

fn write_branches<E>(edit writer: Writer, graph: Graph, shape: Shape, add: fn([u8]) fails E) {
  var row_starts = List<Int>(), written = 0
  for first in 0..shape.part_count() by parts_at_once {
    count = min(parts_at_once, shape.part_count() - first)
    for part in parallel.filled_by(count, i => Part.of(graph.batches, first + i, shape)) {
      for start in part.row_starts { row_starts.push(written + start) }
      writer.put(:branches, part.entries, add)
      written += part.entries.size / shape.entry_size
    }
  }

  row_starts.push(written)
  writer.put(:row_starts, Numbers.of(row_starts).bytes, add)
}

// Makes an index in memory.
pub fn Index.new(numbered: Numbered) -> Index {
  Index.of(storage.open(:memory(Frozen.of(encode(numbered)))))
}

fn encode(numbered: Numbered) -> List<u8> {
  var saved = List<u8>()
  graph = parallel_builder.build(numbered.text, numbered.first_places, numbered.copied)
  write(numbered, graph, bytes => saved.extend(bytes))
  saved
}

// A file of up to `max_loaded` bytes is kept in memory, and so is one that comes through a pipe.
pub fn open(path: Path, max_loaded: Int) -> Index {
  file = io.open(path)
  stat = file.stat()
  if stat.kind is :file and stat.size > max_loaded {
    if file.read_exact(0, storage.header.size) == storage.header.bytes {
      return Index.of(storage.open(:disk(file, stat, path)))
    }
  }

  decode(file.read_all())
}

pub fn decode(take saved: List<u8>) -> Index {
  if saved.starts_with(storage.header) { return Index.of(storage.open(:memory(Frozen.of(saved)))) }
  numbered = first_format.decode(saved.take())
  Index.new(numbered)
}

fn Index.of(take saved: Storage) -> Index {
  document_starts = saved.take_numbers(:document_starts)
  graph = Automaton.take_from(edit saved, document_starts.at(document_starts.size - 1))
  Index { approved: Library.of(saved, document_starts), graph }
}
