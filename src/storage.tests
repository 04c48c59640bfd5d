import system { FakeDisk }

with Fs, Disk, FileInfo, FileControl = FakeDisk.new()

// Each section has `filling`, and then its own name.
fn sample(filling: fn(Section) -> List<u8>) -> List<u8> {
  var writer = Writer.new(InMemory {})
  for section in Section.all {
    writer.put(:bytes(section, filling(section)))
    writer.put(:bytes(section, section.name.bytes))
  }

  writer.finish().saved
}

fn on_disk(saved: [u8]) -> Source {
  io.save("all.idx", saved)
  file = io.open("all.idx")
  stat = file.stat()
  :disk(file, stat, "all.idx")
}

test "sections read back, from memory or from a file" {
  saved = sample(_ => [7])
  var opened = open(if each(true, false) { on_disk(saved) } else { :memory(Frozen.of(saved)) })
  for section in Section.all {
    size = section.name.size
    expect opened.read_padded(section, 1, 1 + size)[..size] == section.name.bytes
    if section.is_kept {
      expect opened.take_section(section) == concat([[7], section.name])
    }
  }
}

test "damage is found in any piece of a large section" {
  var saved =
    sample(section => List.filled(if section is :text { piece_size + 99 } else { 0 }, u8(1)))
  expect open(on_disk(saved)) succeeds
  saved[header.size + each(0, buffer_size, piece_size - 1, piece_size + 98)] ^= 4
  expect open(on_disk(saved)) fails Unreadable.damaged
}

test "a file that's overwritten after it was checked isn't believed" {
  opened = open(on_disk(sample(_ => [])))
  expect opened.fail_if_changed() succeeds
  io.open_to_write("all.idx").resize(header.size)
  expect opened.fail_if_changed() fails io.Error { reason: :changed, .. }
  expect opened.read_padded(:branches, 0, 1) fails Unreadable.damaged
}

test "a file that has been replaced isn't opened again, and the old one still reads" {
  opened = open(on_disk(sample(_ => [1])))
  expect (opened.reopened() else panic("not opened")).read_padded(:text, 0, 1)[0] == 1
  io.save("all.idx", sample(_ => [2]))
  expect opened.reopened() is none and opened.read_padded(:text, 0, 1)[0] == 1
  expect opened.fail_if_changed() succeeds
}
