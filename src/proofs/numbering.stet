// What stays true of the pieces of a text as their vocabularies grow and are merged.
part of numbering

proof fn more_words_spell_the_same(
  earlier: Spellings,
  later: Spellings,
  text: PackedText,
  wording: Wording,
) {
  about later.extends(earlier), spells(earlier, text, wording)
  claim if later.extends(earlier) and spells(earlier, text, wording) {
    spells(later, text, wording)
  }
}

spec fn spells_all(spellings: Spellings, pieces: [Piece]) -> Bool {
  every piece in pieces { spells(spellings, piece.text, piece.wording) }
}

spec fn is_spelled(batch: (Size, Batch), own_spellings: [Spellings]) -> Bool {
  batch.0 < own_spellings.size and spells_all(own_spellings[batch.0], batch.1.pieces)
}

spec fn Placed.is_part_of(self, wording: Wording, own_spellings: [Spellings]) -> Bool {
  opaque

  @shard < own_spellings.size
    and @start + @text.size <= wording.size
    and every at in @start..@start + @text.size {
      own_spellings[@shard].spelling(@text.word(at - @start)) == wording[at]
    }
}

spec fn are_merged(
  spellings: Spellings,
  own_spellings: [Spellings],
  renumberings: [List<WordId>],
) -> Bool {
  renumberings.size == own_spellings.size
    and every shard, own in own_spellings { spellings.renumbers(own, renumberings[shard]) }
}

// A piece has a word at this position, and this is its new number.
spec fn is_renumbered(pieces: [Placed], renumberings: [List<WordId>], at: Int, word: Int) -> Bool {
  opaque

  if at == 0 { return word == boundary }
  any piece in pieces {
    piece.start <= at < piece.start + piece.text.size
      and piece.shard < renumberings.size
      and renumberings[piece.shard].get(piece.text.word(at - piece.start)) is some(found)
      and found == word
  }
}
