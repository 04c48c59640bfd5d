fn index_of(documents: [Text]) -> Index {
  var approved = Library.new()
  for number, document in documents { approved.add("{number}.txt", document) }
  Index.new(approved)
}

test "an index reads back the same" (documents: List<Text>) {
  original = index_of(documents)
  expect decode(original.encode()) == original
}

test "an index with any bit flipped, or cut short anywhere, is refused" {
  saved = index_of(["pay in 30 days", "pay in 60 days"]).encode()
  for at in 0..saved.size {
    var copies: List<List<u8>> = [copy saved[..at]]
    for bit in 0..8 {
      copies.push(saved)
      copies[bit + 1][at] ^= u8(1) << bit
    }

    for damaged in copies {
      if at < signature.size {
        expect decode(damaged) fails :not_an_index
      } else {
        expect decode(damaged) fails :damaged
      }
    }
  }
}

test "an intact file with other contents is refused" {
  var saved = concat([signature, "something else"])
  saved.put_le64(xxh.xxh64(saved))
  expect decode(saved) fails :other_version
}
