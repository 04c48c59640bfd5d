import system { FakeDisk }
import ./helpers

with Fs, Disk, FileInfo, FileControl = FakeDisk.new()

const sample: List<(Text, Text)> = [
  ("in/a", "pay in"),
  ("in/b", "30 days"),
  ("in/c", ""),
  ("in/d", "in 60 days"),
]

fn sample_entries() -> List<Entry> {
  io.make_folders("in")
  for (name, contents) in sample { io.save("in/{name.trim_prefix("in/")}", contents) }
  list("in", "in")
}

test "however the cores take turns, the numbers are the same" {
  entries = sample_entries()
  expected = helpers.numbered(sample.map(document => (document.0[..], document.1[..])))
  simulate(() => {
    numbered = read_all(entries, batch_bytes: 1, _ => {}) catch io.Error(_) { return }
    expect numbered.text == expected.text and numbered.spellings == expected.spellings
    expect numbered.documents == expected.documents
  })
}

test "the first trouble is reported, after the names that were skipped before it" {
  entries =
    [Entry.skipped("early")] + sample_entries() + [Entry.skipped("late")] + list("typo", "typo")
  for name in ["b", "d"] { io.save("in/{name}", [0xff]) }
  var skipped = List<Text>()
  expect read_all(entries, batch_bytes: each(1, 99), name => skipped.push(name)) fails io.Error {
    path: "in/b",
    reason: :not_utf8,
    ..,
  }

  expect skipped == ["early"]
}
