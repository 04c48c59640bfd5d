// Lemmas on the rows of a saved text.
part of text_row

spec fn ends_before(row: [u8], k: Int, offset: Int) -> Bool {
  0 <= k <= references_in(row).size and every j in 0..k { references_in(row)[j].last < offset }
}

// What a row has between the end of one reference and the end of the next.
proof fn entries_up_to_reference(row: [u8], width: Int, k: Int, at: Int) {
  spec references = references_in(row)

  require ends_before(row, k, at)
  require k == references.size or references[k].first <= references[k].last

  claim every offset in at..if k < references.size { Int(references[k].first) } else { 1 << 60 } {
    entry_at(row, width, offset)
      == :word(unpacked(packed_in(row), width, offset - repeats_before(references, k)))
  }

  claim if k < references.size and at <= references[k].first {
    every offset in Int(references[k].first)..references[k].last + 1 {
      entry_at(row, width, offset) == :repeat(references[k].back)
    }
  }
}

// A row of these references and other words has this entry.
spec fn will_say(references: [Reference], originals: [WordId], offset: Int, entry: Entry) -> Bool {
  k = references.find_where(reference => offset <= reference.last) else references.size
  if k < references.size and references[k].first <= offset {
    return entry == :repeat(references[k].back)
  }

  originals.get(offset - repeats_before(references, k)) is some(word) and entry == :word(word)
}

proof fn more_words_change_nothing(
  references: [Reference],
  originals: [WordId],
  entries: [Entry],
  word: WordId,
) {
  require every offset, entry in entries { will_say(references, originals, offset, entry) }
  claim every offset, entry in entries { will_say(references, originals + [word], offset, entry) }
}

proof fn earlier_repeats_stay(references: [Reference], added: Reference, k: Int) {
  require k <= references.size
  claim repeats_before(references + [added], k) == repeats_before(references, k)
}

proof fn one_more_reference(
  references: [Reference],
  originals: [WordId],
  added: Reference,
  offset: Int,
  entry: Entry,
) {
  require offset <= added.last, every reference in references { reference.last < added.first }
  require if offset < added.first {
    will_say(references, originals, offset, entry)
  } else {
    entry == :repeat(added.back)
  }

  claim will_say(references + [added], originals, offset, entry)

  k = references.find_where(reference => offset <= reference.last) else references.size
  prove (references + [added]).find_where(reference => offset <= reference.last) == k
  earlier_repeats_stay(references, added, k)
}
