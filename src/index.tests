import crc
import random
import xxh
import ./bases
import ./copies
import ./demo
import ./helpers
import ./redline
import ./report
import ./storage { Section, signature }

fn saved_form(numbered: Numbered) -> List<u8> { encode(numbered, build_graph(numbered)) }

test "an index reads back the same" (documents: List<(Text, Text)>) {
  original = helpers.numbered(documents.map(document => (document.0[..], document.1[..])))
  known = decode(saved_form(original))
  expect known.approved.excerpt(0, original.text.size).words == original.text.words()
  for word in 0..original.spellings.count() {
    expect known.approved.spelling_of(word).bytes == original.spellings.of(word)
  }

  for document in original.documents {
    if original.text.word_at(document.start) == library.boundary { continue }
    expect known.approved.cite(document.start, document.start + 1).document == document.name
  }
}

test "an index with any bit flipped, or cut short anywhere, is refused" {
  saved = saved_form(helpers.numbered([("0.txt", "pay in 30 days"), ("1.txt", "pay in 60 days")]))
  for at in 0..saved.size {
    var versions: List<List<u8>> = [copy saved[..at]]
    for bit in 0..8 {
      versions.push(saved)
      versions[bit + 1][at] ^= u8(1) << bit
    }

    for damaged in versions {
      if at < signature.size {
        expect decode(damaged) fails storage.Unreadable.not_an_index
      } else {
        expect decode(damaged) fails storage.Unreadable.damaged
      }
    }
  }
}

test "an intact file with other contents is refused" {
  var saved = concat([signature, "something else"])
  saved.put_le64(xxh.xxh64(saved))
  expect decode(saved) fails storage.Unreadable.other_version
}

test "an index with any bit flipped and its last checksum mended never panics a check" {
  set_time_limit(120s)
  (supply, trial) = (demo.supply.utf8_lossy(), demo.trial.utf8_lossy())
  saved = saved_form(helpers.numbered([("supply.txt", supply), ("trial.txt", trial)]))
  (bit, end) = (each(0..8), saved.size - 8)
  for at in storage.header.size..end {
    var forged = copy saved
    forged[at] ^= u8(1) << bit
    forged.store_le64(end, crc.crc64(0, forged[..end]))
    _ = report.of(decode(forged), demo.draft.utf8_lossy(), 8) catch storage.Unreadable(reason) {
      expect reason == :damaged
    }
  }
}

test "a first-format index with a bit flipped and its checksum mended never panics a check" {
  set_time_limit(120s)
  end = demo.first_format_index.size - 8
  for at in signature.size..end {
    var forged = copy demo.first_format_index
    forged[at] ^= u8(1) << (at % 8)
    forged.store_le64(end, xxh.xxh64(forged[..end]))
    _ = report.of(decode(forged), demo.draft.utf8_lossy(), 8) catch storage.Unreadable(reason) {
      expect reason is :damaged | :other_version
    }
  }
}

// An index's sections, which can be changed and then given the right checksums.
type Forgery { sections: List<List<u8>> }

fn Forgery.of(numbered: Numbered) -> Forgery {
  saved = saved_form(numbered)
  opened = storage.open(:memory(Frozen.of(saved)))
  starts = opened.starts
  Forgery { sections: List.filled_by(Section.all.size, i => copy saved[starts[i]..starts[i + 1]]) }
}

fn Forgery.numbers(self, section: Section) -> List<Int> {
  saved = Numbers.from_bytes(@sections[Int(section)])
  List.filled_by(saved.size, i => saved.at(i))
}

fn Forgery.set_numbers(edit self, section: Section, values: [Int]) {
  @sections[Int(section)] = Numbers.of(values).bytes
}

fn Forgery.sealed(take self) -> List<u8> {
  var writer = Writer.new(InMemory {})
  for i, section in Section.all {
    writer.put(:bytes(section, @sections[i]))
    if section.is_kept { continue }
    var directory = @numbers(Section.all[i + 1])
    for at in 2..directory.size by 2 {
      row = @sections[i].slice(directory[at - 2], directory[at]) else continue
      directory[at - 1] = crc.crc32c(0, row)
    }

    @set_numbers(Section.all[i + 1], directory)
  }

  writer.finish().saved
}

test "an index with a link that leads nowhere, or back to itself, is refused" {
  var forgery = Forgery.of(helpers.numbered([("a.txt", "1 2 3 4 5 6 7 8 x 1 2 3 4 5 6 7 8 y")]))
  draft = "x 1 2 3 4 5 6 7 x"
  expect forgery.numbers(:link_fences) == [10, 18, 1]
  expect report.of(decode(forgery.sealed()), draft, 8) succeeds

  forgery.set_numbers(:link_fences, each([10, 18, 99], [10, 18, 10], [9, 17, 9], [9, 18, 8]))
  expect report.of(decode(forgery.sealed()), draft, 8) fails Unreadable.damaged
}

test "an index with a branch that starts too early for its run is refused" {
  numbered = helpers.numbered([("a.txt", "a b c d x b c d a")])
  branch = branches.Branch { end: 5, length: 3, word: 1, start: 1 }
  graph = Graph { batches: [branches.Batch.of([branch], Shape.new(u32(numbered.text.size)))] }
  saved = write(numbered, graph, InMemory {}).saved
  expect report.of(decode(saved), "b c d a", 3) fails Unreadable.damaged
}

fn Forgery.scramble(edit self, section: Section, edit rng: random.Rng) {
  if section.is_kept and section is not :spellings | :names {
    var values = @numbers(section)
    if values.is_empty() { return }
    at = rng.below(values.size)
    values[at] = match rng.below(3) {
      0 => max(values[at] - 9 + rng.below(19), 0)
      1 => values[rng.below(values.size)]
      else => (1 << rng.below(57)) - 1
    }

    if rng.below(10) == 0 { values.truncate(at) }
    @set_numbers(section, values)
  } else {
    odds = [3, 30, 300][rng.below(3)]
    for edit byte in @sections[Int(section)] {
      if rng.below(odds) == 0 { byte = u8(rng.below(1 << rng.below(9))) }
    }
  }
}

// Each of `indexes` has a different section scrambled, and its checksums mended.
data Scrambled { indexes: List<List<u8>>, draft: Text }

// Draws `size` words. The index has two documents from their start, and the draft has pieces from
// anywhere in them.
fn any_scrambled(edit rng: random.Rng, size: Size, document_size: Size, pieces: Size) -> Scrambled {
  wording = helpers.pasted_text(edit rng, size).map(word => "{word}{[" ", "\n"][rng.below(2)]}")
  first = wording[..document_size].join("")
  second = wording[document_size..2 * document_size].join("")
  draft = List.filled_by(pieces, _ => wording[rng.below(wording.size)..].first_items(20).join(""))
  numbered = helpers.numbered([("a.txt", first), ("b.txt", second)])
  copied = copies.find(numbered.text, block_size: 50, spacing: 2)
  genuine = Forgery.of(Numbered { ..numbered, copied })
  indexes = Section.all.map(section => {
    var forgery = copy genuine
    forgery.scramble(section, edit rng)
    forgery.sealed()
  })

  Scrambled { indexes, draft: draft.join("") }
}

test "whatever a section holds, a check ends with a report or calls it damaged" (seed: u64) {
  set_time_limit(120s)
  var rng = random.new(seed)
  Scrambled { indexes, draft } = any_scrambled(edit rng, size: 500, document_size: 200, pieces: 9)
  for saved in indexes {
    _ = report.of(decode(saved), draft, 1 + rng.below(12)) catch Unreadable(reason) {
      expect reason == :damaged
    }
  }
}

test "whatever a section holds, a redline ends, calls it damaged or finds no base" (seed: u64) {
  set_time_limit(120s)
  var rng = random.new(seed)
  Scrambled { indexes, draft } = any_scrambled(edit rng, size: 300, document_size: 150, pieces: 4)
  for saved in indexes {
    against: Str? = if rng.below(2) == 0 { "b.txt" } else { none }
    _ = redline.of(decode(saved), draft, 1 + rng.below(12), against) catch failure {
      expect failure is Unreadable(:damaged) | bases.NoBase(_)
    }
  }
}
