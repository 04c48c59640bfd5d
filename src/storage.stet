// The file that an index is saved in. It has the signature and the format's name, each section in
// order, where each section ends, and last a CRC-64 of all that's before it.
//
// Opening checks every byte, on all cores, but keeps only the small sections. The large ones are
// read again a row at a time, as they're needed, and each row is checked again then.
import cores
import crc
import file_changes
import io
import ./numbers { Numbers }

pub const signature = "unfamiliar index\n"
pub const header = "unfamiliar index\nformat 2\n"

pub table Section  | is_kept: Bool {
  text             | false
  text_directory   | true
  spellings        | true
  spelling_starts  | true
  word_slots       | true
  names            | true
  name_starts      | true
  document_starts  | true
  lines            | false
  line_directory   | true
  line_fences      | true
  first_places     | true
  first_followers  | true
  links            | false
  link_directory   | true
  link_fences      | true
  branches         | false
  branch_directory | true
}

const footer_size = 8 * Section.all.size + 8

pub table Unreadable | message: Str {
  not_an_index       | "not an index, which `unfamiliar index` makes"
  damaged            | "the index is damaged, so make it again"
  other_version      | "the index is from another version, so make it again"
}

// Some rows of a section, with where each starts in `bytes` and its CRC-32C.
pub type Rows { pub readonly bytes: List<u8>, pub readonly starts: List<Int>, checksums: List<u32> }

pub fn Rows.new(take bytes: List<u8>, take starts: List<Int>) -> Rows {
  checksums = List.filled_by(starts.size, i => {
    crc.crc32c(0, bytes[starts[i]..starts.get(i + 1) else bytes.size])
  })

  Rows { bytes, starts, checksums }
}

// Has the start and then the checksum of each row of a section, and last the section's size.
pub type Directory { rows: Section, entries: Numbers }

pub inline fn Directory.start_of(self, row: Int) -> Int { @entries.look_up(2 * row) }

// Each begins the next section, or goes on with the last.
pub type Chunk =
  | bytes(Section, List<u8>)
  | rows(Section, Rows)
  | directory(Section)  // of the section before it

pub trait Sink { add(edit self, bytes: [u8]) fails io.Error }

pub data InMemory { saved: List<u8> = [] }
pub data OnDisk { out: file_changes.Writer }

pub InMemory is Sink {
  fn add(edit self, bytes: [u8]) { @saved.extend(bytes) }
}

pub OnDisk is Sink {
  fn add(edit self, bytes: [u8]) { @out.add(bytes) }
}

pub type Writer<S> {
  sink: S,
  size: Size = 0,
  checksum: u64 = 0,
  starts: List<Int> = [],  // of the sections so far
  directory: List<Int> = [],
}

pub fn Writer.new<S: Sink>(take sink: S) -> Writer<S> {
  var writer = Writer { sink }
  writer.write(header)
  writer
}

pub fn Writer.put<S: Sink>(edit self, chunk: Chunk) {
  match chunk {
    :bytes(section, bytes) => {
      @enter(section)
      @write(bytes)
    }
    :rows(section, rows) => {
      @enter(section)
      for i, start in rows.starts {
        @directory.push(@size - @starts[Int(section)] + start)
        @directory.push(rows.checksums[i])
      }

      @write(rows.bytes)
    }
    :directory(section) => {
      @enter(section)
      @directory.push(@size - @starts[Int(section) - 1])
      @write(Numbers.of(@directory.take()).bytes)
    }
  }
}

pub fn Writer.finish<S: Sink>(take self) -> S {
  @starts.grow_to(Section.all.size + 1, @size)
  for end in @starts.split_off(1) { @write(u64(end).le_bytes()) }
  @write(@checksum.le_bytes())
  take @sink
}

// Any sections that this passes over are empty.
fn Writer.enter<S: Sink>(edit self, section: Section) {
  require @starts.size <= Int(section) + 1

  @starts.grow_to(Int(section) + 1, @size)
}

fn Writer.write<S: Sink>(edit self, bytes: [u8]) {
  @checksum = crc.crc64(@checksum, bytes)
  @size += bytes.size
  @sink.add(bytes)
}

// A file's Stat is from before any of it was read.
pub type Source = memory(Frozen<List<u8>>) | disk(io.File, io.Stat, Path)

pub type Storage { source: Source, starts: List<Int>, kept: List<List<u8>> }

// A core checks this much at a time, through a buffer that stays in its cache.
const piece_size = 2 << 20
const buffer_size = 256 << 10
const crc64 = crc.Crc64.of(0xc96c_5795_d787_0f42)

data Piece { start: Int, end: Int, kept_as: Section? = none }

// The source has to begin with the header.
pub fn open(take source: Source) -> Storage {
  size = source.size()
  if size < header.size + footer_size { fail Unreadable.damaged }
  footer = source.read(size - footer_size, size)
  starts: List<Int> = [header.size] + footer[..footer_size - 8].load_le64s(end => Int.wrap(end))
  if not starts.is_sorted() or starts.last() != size - footer_size { fail Unreadable.damaged }

  pieces = pieces_of(starts)
  results = if size <= piece_size {
    pieces.map(piece => source.check(piece))
  } else {
    cores.map(pieces, piece => source.check(piece))
  }

  var checksum: u64 = 0, kept = Section.all.map(_ => List<u8>())
  for i, (piece_checksum, bytes) in take results {
    checksum = crc64.combine(checksum, piece_checksum, pieces[i].end - pieces[i].start)
    if pieces[i].kept_as is some(section) { kept[Int(section)] = bytes }
  }

  checksum = crc.crc64(checksum, footer[..footer_size - 8])
  if checksum != footer.load_le64(footer_size - 8) { fail Unreadable.damaged }
  Storage { source, starts, kept }
}

// Divides all the bytes before the footer among pieces.
fn pieces_of(starts: [Int]) -> List<Piece> {
  var pieces: List<Piece> = [Piece { start: 0, end: starts[0] }]
  for i, section in Section.all {
    if section.is_kept {
      pieces.push(Piece { start: starts[i], end: starts[i + 1], kept_as: section })
    } else {
      for start in starts[i]..starts[i + 1] by piece_size {
        pieces.push(Piece { start, end: min(start + piece_size, starts[i + 1]) })
      }
    }
  }

  pieces
}

// Returns the piece's checksum, and its bytes if they're to be kept.
fn Source.check(self, piece: Piece) -> (u64, List<u8>) {
  if piece.kept_as is not none {
    bytes = @read(piece.start, piece.end)
    return (crc.crc64(0, bytes), bytes)
  }

  var checksum: u64 = 0, buffer = List.filled(min(buffer_size, piece.end - piece.start), u8(0))
  for at in piece.start..piece.end by buffer_size {
    edit chunk = buffer.first_items(piece.end - at)
    @read_into(at, edit chunk)
    checksum = crc.crc64(checksum, chunk)
  }

  (checksum, [])
}

fn Source.size(self) -> Int {
  match self {
    :memory(bytes) => bytes.size
    :disk(_, stat, _) => stat.size
  }
}

fn Source.read(self, start: Int, end: Int) -> List<u8> {
  var bytes = List.filled(end - start, u8(0))
  for at in 0..bytes.size by buffer_size {
    @read_into(start + at, edit bytes[at..].first_items(buffer_size))
  }

  bytes
}

inline fn Source.read_into(self, at: Int, edit into: [u8]) {
  match self {
    :memory(bytes) => into.copy_from(bytes[at..at + into.size])
    :disk(file, _, _) => if file.read_at(at, edit into) < into.size { fail Unreadable.damaged }
  }
}

// Cores that read through one handle slow each other down, so this opens another. It returns none
// if that fails, or if the file has been replaced, and the caller can then go on with this one.
pub fn Storage.reopened(self) -> Storage? {
  source: Source = match @source {
    :memory(bytes) => :memory(bytes)
    :disk(_, stat, path) => {
      file = io.open(path) catch _ { return none }
      if file.stat() != stat { return none }
      :disk(file, stat, path)
    }
  }

  Storage { source, starts: @starts, kept: [] }
}

// Moves a kept section out.
pub fn Storage.take_section(edit self, section: Section) -> List<u8> {
  require section.is_kept

  @kept[Int(section)].take()
}

pub fn Storage.take_numbers(edit self, section: Section) -> Numbers {
  Numbers.from_bytes(@take_section(section))
}

pub fn Storage.take_directory(edit self, rows: Section) -> Directory {
  Directory { rows, entries: @take_numbers(Section.all[Int(rows) + 1]) }
}

// Returns the rows first..end, and then eight more bytes, so that a number can be loaded from
// anywhere in them. They're checked, since the file may have changed since it was opened.
pub fn Storage.read_rows(self, directory: Directory, first: Int, end: Int) -> List<u8> {
  (section_start, section_end) = (@starts[Int(directory.rows)], @starts[Int(directory.rows) + 1])
  (from, to) = (directory.start_of(first), directory.start_of(end))
  if from > to or to > section_end - section_start { fail Unreadable.damaged }
  bytes = @source.read(section_start + from, section_start + to + 8)
  for number in first..end {
    (start, next) = (directory.start_of(number), directory.start_of(number + 1))
    row = bytes[..to - from].slice(start - from, next - from) else fail Unreadable.damaged
    if crc.crc32c(0, row) != directory.entries.at(2 * number + 1) { fail Unreadable.damaged }
  }

  bytes
}
