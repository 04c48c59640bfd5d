import crc
import xxh
import ./helpers
import ./report
import ./storage { signature }

fn saved_form(numbered: Numbered) -> List<u8> { encode(numbered, build_graph(numbered)) }

test "an index reads back the same" (documents: List<(Text, Text)>) {
  original = helpers.numbered(documents.map(document => (document.0[..], document.1[..])))
  known = decode(saved_form(original))
  expect known.approved.excerpt(0, original.text.size).words == original.text.words()
  for word in 0..original.spellings.count() {
    expect known.approved.spelling_of(word).bytes == original.spellings.of(word)
  }

  for document in original.documents {
    if original.text.word_at(document.start) == library.boundary { continue }
    expect known.approved.cite(document.start, document.start + 1).document == document.name
  }
}

test "an index with any bit flipped, or cut short anywhere, is refused" {
  saved = saved_form(helpers.numbered([("0.txt", "pay in 30 days"), ("1.txt", "pay in 60 days")]))
  for at in 0..saved.size {
    var copies: List<List<u8>> = [copy saved[..at]]
    for bit in 0..8 {
      copies.push(saved)
      copies[bit + 1][at] ^= u8(1) << bit
    }

    for damaged in copies {
      if at < signature.size {
        expect decode(damaged) fails storage.Unreadable.not_an_index
      } else {
        expect decode(damaged) fails storage.Unreadable.damaged
      }
    }
  }
}

test "an intact file with other contents is refused" {
  var saved = concat([signature, "something else"])
  saved.put_le64(xxh.xxh64(saved))
  expect decode(saved) fails storage.Unreadable.other_version
}

const demo_supply: [u8] = embed "../demo/approved/supply.txt"
const demo_trial: [u8] = embed "../demo/approved/trial.txt"
const demo_draft: [u8] = embed "../demo/draft.txt"

test "an index with any bit flipped and its last checksum mended never panics a check" {
  set_time_limit(120s)
  (supply, trial) = (demo_supply.utf8_lossy(), demo_trial.utf8_lossy())
  saved = saved_form(helpers.numbered([("supply.txt", supply), ("trial.txt", trial)]))
  (bit, end) = (each(0..8), saved.size - 8)
  for at in storage.header.size..end {
    var forged = copy saved
    forged[at] ^= u8(1) << bit
    forged.store_le64(end, crc.crc64(0, forged[..end]))
    _ = report.of(decode(forged), demo_draft.utf8_lossy(), 8) catch storage.Unreadable(reason) {
      expect reason == :damaged
    }
  }
}

const first_format_index: [u8] = embed "../test/first_format.idx"

test "nor does one in the first format" {
  set_time_limit(120s)
  end = first_format_index.size - 8
  for at in signature.size..end {
    var forged = copy first_format_index
    forged[at] ^= u8(1) << (at % 8)
    forged.store_le64(end, xxh.xxh64(forged[..end]))
    _ = report.of(decode(forged), demo_draft.utf8_lossy(), 8) catch storage.Unreadable(reason) {
      expect reason is :damaged | :other_version
    }
  }
}
