import system { FakeDisk }

with Fs, Disk, FileInfo, FileControl = FakeDisk.new()

// The text has this row and one more. Each later section that's kept has its own name.
fn sample(first_row: [u8]) -> List<u8> {
  var writer = Writer.new(InMemory {})
  for row in [first_row, "last".bytes] { writer.put(:rows(:text, Rows.new(row, [0]))) }
  writer.put(:directory(:text_directory))
  for section in named_sections() { writer.put(:bytes(section, section.name.bytes)) }
  writer.finish().saved
}

fn named_sections() -> List<Section> { Section.all[2..].filter(section => section.is_kept) }

fn on_disk(saved: [u8]) -> Source {
  io.save("all.idx", saved)
  file = io.open("all.idx")
  stat = file.stat()
  :disk(file, stat, "all.idx")
}

test "sections read back, from memory or from a file" {
  saved = sample("first")
  var opened = open(if each(true, false) { on_disk(saved) } else { :memory(Frozen.of(saved)) })
  rows = opened.take_directory(:text)
  expect opened.read_rows(rows, 0, 2)[..9] == "firstlast"
    and opened.read_rows(rows, 1, 2)[..4] == "last"
  for section in named_sections() { expect opened.take_section(section) == section.name.bytes }
}

test "damage is found in any piece of a large section" {
  var saved = sample(List.filled(piece_size + 99, u8(1)))
  expect open(on_disk(saved)) succeeds
  saved[header.size + each(0, buffer_size, piece_size - 1, piece_size + 98)] ^= 4
  expect open(on_disk(saved)) fails Unreadable.damaged
}

test "a file that's overwritten or cut short after it was opened isn't believed" {
  var opened = open(on_disk(sample("first")))
  rows = opened.take_directory(:text)
  (file, at) = (io.open_to_write("all.idx"), header.size + each(0..9))
  if each(true, false) { file.write_at(at, "x") } else { file.resize(at) }
  expect opened.read_rows(rows, 0, 2) fails Unreadable.damaged
}

test "a file that has been replaced isn't opened again, and the old one still reads" {
  var opened = open(on_disk(sample([1])))
  rows = opened.take_directory(:text)
  expect (opened.reopened() else panic("not opened")).read_rows(rows, 0, 1)[0] == 1
  io.save("all.idx", sample([2]))
  expect opened.reopened() is none and opened.read_rows(rows, 0, 1)[0] == 1
}

test "checksums combine, as the proof of `open` supposes" (first: List<u8>, start: List<u8>) {
  second = start + List.filled(each(0, 1000, buffer_size), u8(7))
  expect crc64.combine(crc.crc64(0, first), crc.crc64(0, second), second.size)
    == crc.crc64(0, first + second)
}

test "the unchecked bytes after a row aren't passed on" {
  var opened = open(on_disk(sample("first")))
  rows = opened.take_directory(:text)
  expect opened.read_rows(rows, 0, 1) == concat(["first", [0; 8]])
}
