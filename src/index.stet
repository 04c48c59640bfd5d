// A library with its automaton, and how they're saved and opened.
import cores
import file_changes
import io
import ./automaton { Automaton }
import ./branches { Graph, Shape }
import ./first_format
import ./library { Library }
import ./numbering { Numbered }
import ./numbers { Numbers }
import ./parallel_builder
import ./saved_text
import ./sorted_rows { RowWriter }
import ./storage { Chunk, InMemory, OnDisk, Sink, Storage, Unreadable, Writer }

pub type Index { pub readonly approved: Library, pub readonly graph: Automaton }

pub fn build_graph(numbered: Numbered) -> Graph {
  parallel_builder.build(numbered.text, numbered.first_places, numbered.copied)
}

// `confirm` is called just before the index takes its place, and can stop that by failing.
pub fn save<E>(numbered: Numbered, graph: Graph, path: Path, confirm: fn() fails E | io.Error) {
  proved require numbered.has_true_copies()

  if io.stat(path) is some(stat) and stat.kind is not :file {
    // A device such as /dev/null can only be given the whole index at once.
    encoded = encode(numbered, graph)
    confirm()
    io.save(path, encoded)
    return
  }

  file_changes.save_by_writer(path, f: (edit out) => {
    out = write(numbered, graph, OnDisk { out: out.take() }).out
    out.sync()  // The save would do this slow step too, but only after `confirm`.
    confirm()
  })
}

fn encode(numbered: Numbered, graph: Graph) -> List<u8> {
  proved require numbered.has_true_copies()

  write(numbered, graph, InMemory {}).saved
}

// Any core may encode one of these, while another writes those before it.
type Job = text(Int) | vocabulary | documents | root_and_links | branches(Int)

const parts_per_job = 4

fn write<S: Sink + Owned>(numbered: Numbered, graph: Graph, take sink: S) -> S {
  proved require numbered.has_true_copies()

  text = numbered.text
  shape = Shape.new(u32(text.size))
  links = automaton.links_of(graph, text.size)
  var jobs = List<Job>()
  for start in 0..text.size by saved_text.batch_words { jobs.push(:text(start)) }
  jobs.extend([:vocabulary, :documents, :root_and_links])
  for part in 0..shape.part_count() by parts_per_job { jobs.push(:branches(part)) }
  var writer = cores.fold(
    jobs,
    :in_order,
    Writer.new(sink),
    job => {
      chunks: List<Chunk> = match job {
        :text(start) => [:rows(:text, saved_text.encode(text, numbered.copied, start))]
        :vocabulary => [Chunk.directory(:text_directory)] + encode_vocabulary(numbered)
        :documents => encode_documents(numbered)
        :root_and_links => encode_root_and_links(numbered, links)
        :branches(first) => List.filled_by(min(parts_per_job, shape.part_count() - first), i => {
          Chunk.rows(:branches, branches.encode_part(graph.batches, first + i, shape))
        })
      }

      chunks
    },
    (edit out, take chunks) => for chunk in chunks { out.put(chunk) },
  )

  writer.put(:directory(:branch_directory))
  writer.finish()
}

fn encode_vocabulary(numbered: Numbered) -> List<Chunk> {
  vocabulary = numbered.spellings.to_vocabulary()
  [
    :bytes(:spellings, vocabulary.spellings),
    :bytes(:spelling_starts, vocabulary.starts.bytes),
    :bytes(:word_slots, vocabulary.slots.bytes),
  ]
}

fn encode_documents(numbered: Numbered) -> List<Chunk> {
  var names = List<u8>(), name_starts: List<Int> = [0]
  for document in numbered.documents {
    names.extend(document.name)
    name_starts.push(names.size)
  }

  starts = numbered.documents.map(document => Int(document.start)) + [numbered.text.size]
  [
    :bytes(:names, names),
    :bytes(:name_starts, Numbers.of(name_starts).bytes),
    :bytes(:document_starts, Numbers.of(starts).bytes),
    :rows(:lines, numbered.lines.groups()),
    :directory(:line_directory),
    :bytes(:line_fences, numbered.lines.packed_fences().bytes),
  ]
}

fn encode_root_and_links(numbered: Numbered, links: RowWriter<3>) -> List<Chunk> {
  text = numbered.text
  places = numbered.first_places
  followers = Numbers.filled_by(places.size, text.edge, i => text.word_at(places[i] + 1))
  [
    :bytes(:first_places, Numbers.filled_by(places.size, text.size, i => places[i]).bytes),
    :bytes(:first_followers, followers.bytes),
    :rows(:links, links.groups()),
    :directory(:link_directory),
    :bytes(:link_fences, links.packed_fences().bytes),
  ]
}

// Makes an index in memory.
pub fn Index.new(numbered: Numbered) -> Index {
  proved require numbered.has_true_copies()

  Index.of(storage.open(:memory(Frozen.of(encode(numbered, build_graph(numbered))))))
}

spec fn has_size(size: Int) -> Bool {
  every io.File.stat(_) returned stat { stat.kind is not :file or stat.size == size }
}

// A file of up to `max_loaded` bytes is kept in memory, and so is one that comes through a pipe.
pub fn open(path: Path, max_loaded: Int) -> Index {
  // The library is the one that the file has, and its checksum is right. The first format has to be
  // converted, and that's only tested.
  claim every contents: List<u8> {
    if succeeds
        and io.holds(path.display(), contents)
        and contents.starts_with(storage.header)
        and has_size(contents.size) {
      result.approved.saved.contents == contents
        and result.approved.is_unchanged()
        and if storage.checksums_combine() { storage.is_sealed(contents) }
    }
  }

  file = io.open(path)
  stat = file.stat()
  if stat.kind is :file and stat.size > max_loaded {
    if file.read_exact(0, storage.header.size) == storage.header.bytes {
      return Index.of(storage.open(:disk(file, stat, path)))
    }
  }

  decode(file.read_all())
}

pub fn decode(take saved: List<u8>) -> Index {
  if saved.starts_with(storage.header) { return Index.of(storage.open(:memory(Frozen.of(saved)))) }
  numbered = first_format.decode(saved.take())
  Index.new(numbered)
}

fn Index.of(take saved: Storage) -> Index {
  document_starts = saved.take_numbers(:document_starts)
  text_size = document_starts.look_up(document_starts.size - 1)
  if text_size > library.max_text_size { fail Unreadable.damaged }
  graph = Automaton.take_from(edit saved, text_size)
  Index { approved: Library.of(saved, document_starts), graph }
}
