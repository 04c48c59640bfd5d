// Why the covers are the best ones.
part of covers

spec fn Cover.is_within(self, new_words: Int, count: Int) -> Bool {
  @new_words < new_words or (@new_words == new_words and @passages <= count)
}

// The cover is an earlier one, and then its last word or passage.
spec fn is_reached(covers: [Cover], end: Int) -> Bool {
  require 0 < end < covers.size

  cover = covers[end]
  before = covers.get(end - max(cover.last_length, 1)) else return false
  cover.new_words == before.new_words + Int(cover.last_length == 0)
    and cover.passages == before.passages + Int(cover.last_length > 0)
}

// No other last word or passage would do better.
spec fn is_unbeaten(found: [Run], min_words: Int, covers: [Cover], end: Int) -> Bool {
  require 0 < end < covers.size

  covers[end].is_within(covers[end - 1].new_words + 1, covers[end - 1].passages)
    and every start in 0..end {
      if is_found(found, min_words, start, end) {
        covers[end].is_within(covers[start].new_words, covers[start].passages + 1)
      }
    }
}

spec fn are_best(found: [Run], min_words: Int, covers: [Cover]) -> Bool {
  covers.size > 0
    and covers[0].new_words == 0
    and covers[0].passages == 0
    and every end in 1..covers.size {
      is_reached(covers, end) and is_unbeaten(found, min_words, covers, end)
    }
}

// The starts are in order and below the limit, and each one's cover beats those of the later ones.
spec fn is_ranked(starts: [Int], covers: [Cover], limit: Int) -> Bool {
  (every start in starts { 0 <= start < min(limit, covers.size) }) and every j in 0..starts.size {
    every i in 0..j {
      starts[i] < starts[j] and covers[starts[i]].beats(covers[starts[j]])
    }
  }
}

// One of the starts is at least as late as this one, and at least as good.
spec fn stands_for(starts: [Int], covers: [Cover], start: Int) -> Bool {
  any kept in starts {
    0 <= start <= kept < covers.size and not covers[start].beats(covers[kept])
  }
}

proof fn no_choice_beats_cover(
  found: [Run],
  min_words: Int,
  covers: [Cover],
  choice: [Span],
  end: Int,
) {
  require are_best(found, min_words, covers),
    is_choice(found, min_words, choice),
    0 <= end < covers.size
  require choice.size == 0 or choice[choice.size - 1].end <= end
  decreases end
  claim covers[end].is_within(end - words_in(choice), choice.size)

  if end == 0 { return }
  if choice.last() is some(last) and last.end == end {
    no_choice_beats_cover(found, min_words, covers, choice[..choice.size - 1], last.start)
  } else {
    no_choice_beats_cover(found, min_words, covers, choice, end - 1)
  }
}
