// The file that an index is saved in. It has the signature and the format's name, each section in
// order, where each section ends, and last a CRC-64 of all that's before it.
//
// Opening checks every byte, on all cores, but keeps only the small sections. The large ones are
// read again a row at a time, as they're needed, and each row is checked again then.
part proofs/storage

import cores
import crc
import file_changes
import io
import ./numbers { Numbers }

pub const signature = "unfamiliar index\n"
pub const header = "unfamiliar index\nformat 2\n"

pub table Section  | is_kept: Bool {
  text             | false
  text_directory   | true
  spellings        | true
  spelling_starts  | true
  word_slots       | true
  names            | true
  name_starts      | true
  document_starts  | true
  lines            | false
  line_directory   | true
  line_fences      | true
  first_places     | true
  first_followers  | true
  links            | false
  link_directory   | true
  link_fences      | true
  branches         | false
  branch_directory | true
}

const footer_size = 8 * Section.all.size + 8

pub table Unreadable | message: Str {
  not_an_index       | "not an index, which `unfamiliar index` makes"
  damaged            | "the index is damaged, so make it again"
  other_version      | "the index is from another version, so make it again"
}

// Some rows of a section, with where each starts in `bytes` and its CRC-32C.
pub type Rows { pub readonly bytes: List<u8>, pub readonly starts: List<Int>, checksums: List<u32> }

pub spec fn row_of(bytes: [u8], starts: [Int], i: Int) -> [u8] {
  part(bytes, starts.get(i) else bytes.size, starts.get(i + 1) else bytes.size)
}

pub fn Rows.new(take bytes: List<u8>, take starts: List<Int>) -> Rows {
  checksums = List.filled_by(starts.size, i => {
    crc.crc32c(0, bytes[starts[i]..starts.get(i + 1) else bytes.size])
  })

  Rows { bytes, starts, checksums }
}

// Has the start and then the checksum of each row of a section, and last the section's size.
pub type Directory { rows: Section, entries: Numbers }

pub spec fn Directory.start(self, row: Int) -> Int { @entries.value(2 * row) }
pub spec fn Directory.checksum(self, row: Int) -> Int { @entries.value(2 * row + 1) }

pub inline fn Directory.start_of(self, row: Int) -> Int {
  claim if succeeds { result == @start(row) }

  @entries.look_up(2 * row)
}

// Each begins the next section, or goes on with the last.
pub type Chunk =
  | bytes(Section, List<u8>)
  | rows(Section, Rows)
  | directory(Section)  // of the section before it

pub trait Sink { add(edit self, bytes: [u8]) fails io.Error }

pub data InMemory { saved: List<u8> = [] }
pub data OnDisk { out: file_changes.Writer }

pub InMemory is Sink {
  fn add(edit self, bytes: [u8]) { @saved.extend(bytes) }
}

pub OnDisk is Sink {
  fn add(edit self, bytes: [u8]) { @out.add(bytes) }
}

pub type Writer<S> {
  sink: S,
  size: Size = 0,
  checksum: u64 = 0,
  starts: List<Int> = [],  // of the sections so far
  directory: List<Int> = [],
}

pub fn Writer.new<S: Sink>(take sink: S) -> Writer<S> {
  var writer = Writer { sink }
  writer.write(header)
  writer
}

pub fn Writer.put<S: Sink>(edit self, chunk: Chunk) {
  match chunk {
    :bytes(section, bytes) => {
      @enter(section)
      @write(bytes)
    }
    :rows(section, rows) => {
      @enter(section)
      for i, start in rows.starts {
        @directory.push(@size - @starts[Int(section)] + start)
        @directory.push(rows.checksums[i])
      }

      @write(rows.bytes)
    }
    :directory(section) => {
      @enter(section)
      @directory.push(@size - @starts[Int(section) - 1])
      @write(Numbers.of(@directory.take()).bytes)
    }
  }
}

pub fn Writer.finish<S: Sink>(take self) -> S {
  @starts.grow_to(Section.all.size + 1, @size)
  for end in @starts.split_off(1) { @write(u64(end).le_bytes()) }
  @write(@checksum.le_bytes())
  take @sink
}

// Any sections that this passes over are empty.
fn Writer.enter<S: Sink>(edit self, section: Section) {
  require @starts.size <= Int(section) + 1

  @starts.grow_to(Int(section) + 1, @size)
}

fn Writer.write<S: Sink>(edit self, bytes: [u8]) {
  @checksum = crc.crc64(@checksum, bytes)
  @size += bytes.size
  @sink.add(bytes)
}

// A file's Stat is from before any of it was read.
pub type Source = memory(Frozen<List<u8>>) | disk(io.File, io.Stat, Path)

// Whether all that has been read of the source so far agrees with these bytes.
pub spec fn Source.holds(self, contents: [u8]) -> Bool {
  match self {
    :memory(bytes) => bytes == contents
    :disk(file, stat, _) => stat.size == contents.size and io.holds(file.name, contents)
  }
}

// `contents` is all that was read when it was opened.
pub type Storage {
  pub readonly source: Source,
  pub readonly starts: List<Int>,
  pub readonly contents: ProofOnly<List<u8>>,
  kept: List<List<u8>>,
}

pub const max_list_size = 1 << 48

// Whether all that's been read again is as it was then.
pub spec fn Storage.is_unchanged(self) -> Bool {
  @contents.size <= max_list_size and @source.holds(@contents)
}

// The last eight bytes are the checksum of all the others.
pub spec fn is_sealed(contents: [u8]) -> Bool {
  end = contents.size - 8
  end >= 0 and crc.crc64_of(0, contents[..end]) == little_endian(contents[end..])
}

// So `open` refuses an index in which any one byte has changed.
pub proof fn a_changed_byte_breaks_the_seal(contents: [u8], at: Int, byte: u8) {
  require is_sealed(contents), 0 <= at < contents.size, byte != contents[at]
  claim not is_sealed(contents.with_item_at(at, byte))

  (end, changed) = (contents.size - 8, contents.with_item_at(at, byte))
  if at < end { crc.crc64_shows_change(0, contents[..end], at, byte) }
}

// A core checks this much at a time, through a buffer that stays in its cache.
const piece_size = 2 << 20
const buffer_size = 256 << 10
const crc64 = crc.Crc64.of(0xc96c_5795_d787_0f42)

// std says this of `combine`, but doesn't prove it. So it's a condition here, and is tested.
pub spec fn checksums_combine() -> Bool {
  opaque

  every parts: TwoParts {
    if parts.second.size <= 1 << 56 {
      crc64.combine(crc.crc64_of(0, parts.first), crc.crc64_of(0, parts.second), parts.second.size)
        == crc.crc64_of(0, parts.first + parts.second)
    }
  }
}

spec data TwoParts { first: List<u8>, second: List<u8> }

data Piece { start: Int, end: Int, kept_as: Section? = none }

data Checked { checksum: u64, kept: List<u8>, seen: ProofOnly<List<u8>> }

// The source has to begin with the header.
pub fn open(take source: Source) -> Storage {
  // Every byte of the source is read, and goes into the checksum.
  claim every contents: List<u8> {
    if succeeds and source.holds(contents) { result.contents == contents }
  }

  claim if succeeds and checksums_combine() { is_sealed(result.contents) }
  claim if succeeds { identical(result.source, source) }

  // The sections that are kept are among the bytes that were checked.
  claim if succeeds {
    every section in result.kept {
      any at: Int { appears_at(result.contents, section, at) }
    }
  }

  size = source.size()
  if size < header.size + footer_size { fail Unreadable.damaged }
  footer = source.read(size - footer_size, size)
  starts: List<Int> = [header.size] + footer[..footer_size - 8].load_le64s(end => Int.wrap(end))
  if not starts.is_sorted() or starts.last() != size - footer_size { fail Unreadable.damaged }

  pieces = pieces_of(starts)
  var results = source.check_all(pieces)
  var checksum: u64 = 0, kept = Section.all.map(_ => List<u8>())
  spec checks = results
  spec var seen: [u8] = []
  proof nothing_has_no_checksum()
  for i, piece in pieces {
    invariant seen.size == if i == 0 { 0 } else { pieces[i - 1].end }
    invariant if checksums_combine() { checksum == crc.crc64_of(0, seen) }
    invariant every contents: List<u8> {
      if source.holds(contents) { agrees(contents, 0, seen) }
    }

    invariant results.size == checks.size
      and every k in i..checks.size { identical(results[k], checks[k]) }
    invariant every section in kept {
      any at: Int { appears_at(seen, section, at) }
    }

    spec more = results[i].seen
    prove is_check_of(piece, results[i]) and seen.size == piece.start
    prove every contents: List<u8> {
      if source.holds(contents) { agrees(contents, piece.start, more) }
    }

    checksum = crc64.combine(checksum, results[i].checksum, piece.end - piece.start)
    prove appears_at(seen + more, results[i].kept, seen.size)
    prove if checksums_combine() { checksum == crc.crc64_of(0, seen + more) } by {
      these_combine(seen, more)
    }

    spec seen = seen + more
    if piece.kept_as is some(section) { kept[Int(section)] = results[i].kept.take() }
  }

  checksum = crc.crc64(checksum, footer[..footer_size - 8])
  if checksum != footer.load_le64(footer_size - 8) { fail Unreadable.damaged }
  proof checksum_goes_on(seen, footer[..footer_size - 8])
  proof loads_64(footer, footer_size - 8)
  prove (seen + footer)[..size - 8] == seen + footer[..footer_size - 8]
  prove (seen + footer)[size - 8..] == footer[footer_size - 8..footer_size]
  prove every contents: List<u8> {
    if source.holds(contents) { agrees(contents, 0, seen + footer) and contents.size == size }
  }

  Storage { source, starts, contents: proof_only(seen + footer), kept }
}

// Divides all the bytes before the footer among pieces.
fn pieces_of(starts: [Int]) -> List<Piece> {
  proved require starts.size == Section.all.size + 1 and starts[0] >= 0
  proved require every i in 1..starts.size { starts[i - 1] <= starts[i] }
  claim covers(result, starts[Section.all.size])

  var pieces: List<Piece> = [Piece { start: 0, end: starts[0] }]
  for i, section in Section.all {
    invariant covers(pieces, starts[i])

    if section.is_kept {
      pieces.push(Piece { start: starts[i], end: starts[i + 1], kept_as: section })
    } else {
      var start = starts[i]
      while start < starts[i + 1] {
        end = min(start + piece_size, starts[i + 1])
        pieces.push(Piece { start, end })
        start = end
      }
    }
  }

  pieces
}

spec fn covers(pieces: [Piece], size: Int) -> Bool {
  pieces.size > 0
    and pieces[0].start == 0
    and pieces[pieces.size - 1].end == size
    and (every piece in pieces { 0 <= piece.start <= piece.end <= size })
    and every i in 1..pieces.size { pieces[i - 1].end == pieces[i].start }
}

spec fn is_check_of(piece: Piece, checked: Checked) -> Bool {
  checked.seen.size == piece.end - piece.start
    and checked.kept.is_prefix_of(checked.seen)
    and checked.checksum == crc.crc64_of(0, checked.seen)
}

fn Source.check_all(self, pieces: [Piece]) -> List<Checked> {
  claim if succeeds {
    result.size == pieces.size and every i, piece in pieces { is_check_of(piece, result[i]) }
  }

  claim every contents: List<u8> {
    if succeeds and @holds(contents) {
      every i, piece in pieces { agrees(contents, piece.start, result[i].seen) }
    }
  }

  if @size() <= piece_size { return pieces.map(piece => @check(piece)) }
  cores.map(pieces, piece => @check(piece))
}

fn Source.check(self, piece: Piece) -> Checked {
  require piece.start <= piece.end
  claim if succeeds { is_check_of(piece, result) }
  claim every contents: List<u8> {
    if succeeds and @holds(contents) { agrees(contents, piece.start, result.seen) }
  }

  if piece.kept_as is not none {
    bytes = @read(piece.start, piece.end)
    return Checked { checksum: crc.crc64(0, bytes), seen: proof_only(bytes), kept: bytes }
  }

  var checksum: u64 = 0, buffer = List.filled(min(buffer_size, piece.end - piece.start), u8(0))
  var at = piece.start
  spec var seen: [u8] = []
  while at < piece.end {
    invariant at <= piece.end
      and seen.size == at - piece.start
      and checksum == crc.crc64_of(0, seen)

    edit chunk = buffer.first_items(piece.end - at)
    @read_into(at, edit chunk)
    checksum = crc.crc64(checksum, chunk)
    spec seen = seen + chunk
    at += chunk.size
  }

  Checked { checksum, kept: [], seen: proof_only(seen) }
}

// Wherever `contents` has a byte from `start` on, it's this part's.
spec fn agrees(contents: [u8], start: Int, part: [u8]) -> Bool {
  every at in max(start, 0)..min(start + part.size, contents.size) {
    contents[at] == part[at - start]
  }
}

fn Source.size(self) -> Int {
  match self {
    :memory(bytes) => bytes.size
    :disk(_, stat, _) => stat.size
  }
}

fn Source.read(self, start: Int, end: Int) -> List<u8> {
  claim if succeeds { result.size == end - start }
  claim every contents: List<u8> {
    if succeeds and @holds(contents) { agrees(contents, start, result) }
  }

  var bytes = List.filled(end - start, u8(0))
  for at in 0..bytes.size by buffer_size {
    invariant every contents: List<u8> {
      if @holds(contents) { agrees(contents, start, bytes[..at]) }
    }

    @read_into(start + at, edit bytes[at..].first_items(buffer_size))
  }

  bytes
}

inline fn Source.read_into(self, at: Int, edit into: [u8]) {
  claim every contents: List<u8> {
    if succeeds and @holds(contents) { agrees(contents, at, into) }
  }

  match self {
    :memory(bytes) => into.copy_from(bytes[at..at + into.size])
    :disk(file, _, _) => if file.read_at(at, edit into) < into.size { fail Unreadable.damaged }
  }
}

// Cores that read through one handle slow each other down, so this opens another. It returns none
// if that fails, or if the file has been replaced, and the caller can then go on with this one.
pub fn Storage.reopened(self) -> Storage? {
  claim if succeeds and result is some(own) { own.is_same_as(self) }

  source: Source = match @source {
    :memory(bytes) => :memory(bytes)
    :disk(first, stat, path) => {
      file = io.open(path) catch _ { return none }
      if file.name != first.name or file.stat() != stat { return none }
      :disk(file, stat, path)
    }
  }

  Storage { source, starts: @starts, contents: @contents, kept: [] }
}

pub spec fn Storage.is_same_as(self, other: Storage) -> Bool {
  @snapshot() == other.snapshot() and match (@source, other.source) {
    (:memory(ours), :memory(theirs)) => ours == theirs
    (:disk(ours, stat, _), :disk(theirs, their_stat, _)) =>
      ours.name == theirs.name and stat.size == their_stat.size
    else => false
  }
}

// Moves a kept section out.
pub fn Storage.take_section(edit self, section: Section) -> List<u8> {
  require section.is_kept

  @kept[Int(section)].take()
}

pub fn Storage.take_numbers(edit self, section: Section) -> Numbers {
  Numbers.from_bytes(@take_section(section))
}

pub fn Storage.take_directory(edit self, rows: Section) -> Directory {
  Directory { rows, entries: @take_numbers(Section.all[Int(rows) + 1]) }
}

// What the source had when it was opened, which is the same through any handle.
pub spec data Snapshot { contents: List<u8>, starts: List<Int> }

pub spec fn Storage.snapshot(self) -> Snapshot { Snapshot { contents: @contents, starts: @starts } }

pub spec fn Snapshot.row(self, directory: Directory, number: Int) -> [u8] {
  section_start = @starts.get(Int(directory.rows)) else 0
  part(
    @contents,
    section_start + directory.start(number),
    section_start + directory.start(number + 1),
  )
}

// A row of those that were read from row `first` on.
pub spec fn Directory.row_in(self, bytes: [u8], first: Int, number: Int) -> [u8] {
  part(bytes, @start(number) - @start(first), @start(number + 1) - @start(first))
}

spec fn part(bytes: [u8], start: Int, end: Int) -> [u8] {
  if 0 <= start <= end <= bytes.size { bytes[start..end] } else { [] }
}

// Rows are read with this many zeros after them, so that a u64 can be loaded from anywhere in them.
pub const row_padding = 8

// Returns the rows first..end, and then their padding. They're checked, since the file may have
// changed since it was opened.
pub fn Storage.read_rows(self, directory: Directory, first: Int, end: Int) -> List<u8> {
  // Nothing is returned but zeros for padding, and rows that have the right checksums.
  claim if succeeds {
    result.size >= row_padding
      and result.size == directory.start(end) - directory.start(first) + row_padding
      and every at in result.size - row_padding..result.size { result[at] == 0 }
  }

  claim if succeeds {
    every number in first..end {
      directory.start(first)
          <= directory.start(number)
          <= directory.start(number + 1)
          <= directory.start(end)
        and crc.crc32c_of(0, directory.row_in(result, first, number)) == directory.checksum(number)
    }
  }

  claim if succeeds and @is_unchanged() {
    every number in first..end {
      directory.row_in(result, first, number) == @snapshot().row(directory, number)
    }
  }

  section_start: Size = @starts[Int(directory.rows)]
  (from, to) = (directory.start_of(first), directory.start_of(end))
  if from > to or to > @source.size() - footer_size - section_start { fail Unreadable.damaged }
  var bytes = @source.read(section_start + from, section_start + to + row_padding)
  bytes[to - from..].fill(0)
  prove if @is_unchanged() {
    section_start + to <= @contents.size
      and agrees(@contents, section_start + from, bytes[..to - from])
  }

  prove if @is_unchanged() {
    bytes[..to - from] == @contents[section_start + from..section_start + to]
  }

  for number in first..end {
    (start, next) = (directory.start_of(number), directory.start_of(number + 1))
    row = bytes[..to - from].slice(start - from, next - from) else fail Unreadable.damaged
    if crc.crc32c(0, row) != directory.entries.at(2 * number + 1) { fail Unreadable.damaged }
  }

  bytes
}
