import ./index

fn sealed(approved: Library) -> List<u8> {
  var saved = concat([signature, bytes.encode(Index { approved })])
  saved.put_le64(xxh.xxh64(saved))
  saved
}

test "a line number that no index could hold is refused" {
  approved = Library {
    text: [0, 1, 0],
    vocabulary: Set.of<Text>(["", "a"]),
    documents: [Document { name: "a.txt", start: 1 }],
    lines: [Line { number: 1 << 56, start: 1 }],
  }

  expect index.decode(sealed(approved)) fails Unreadable.damaged
}
