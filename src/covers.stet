// Covers a draft with spans of its runs, leaving as few words new as it can.
part proofs/covers

import ./passages { MinWords }
import ./runs { Run }
import ./spans { Span }

// These words are long enough, and the runs have them, as they do each long enough front part.
pub spec fn is_found(found: [Run], min_words: Int, start: Int, end: Int) -> Bool {
  0 <= start < start + min_words <= end <= found.size
    and every last in start + min_words - 1..end { found[last].length >= last + 1 - start }
}

pub spec fn is_choice(found: [Run], min_words: Int, choice: [Span]) -> Bool {
  (every span in choice { is_found(found, min_words, span.start, span.end) })
    and every i in 1..choice.size { choice[i - 1].end <= choice[i].start }
}

pub spec fn words_in(choice: [Span]) -> Int { choice.sum(span => span.end - span.start) }

// It covers more words, or as many in fewer spans.
pub spec fn is_better(one: [Span], other: [Span]) -> Bool {
  words_in(one) > words_in(other) or (words_in(one) == words_in(other) and one.size < other.size)
}

// Among equally good choices, this starts each span as late as it can. A join may still fall
// before the draft parts from its source, so that the next span is long enough.
pub fn choose(found: [Run], min_words: MinWords) -> List<Span> {
  claim every other: List<Span> {
    if is_choice(found, min_words, other) { not is_better(other, result) }
  }

  covers = best_covers(found, min_words)
  var chosen = List<Span>(), end: Int = found.size
  while end > 0 {
    invariant covers[found.size].new_words
      == covers[end].new_words + found.size - end - words_in(chosen)
    invariant covers[found.size].passages == covers[end].passages + chosen.size

    length = covers[end].last_length
    if length == 0 {
      end -= 1
    } else {
      chosen.push(Span { start: end - length, end })
      end -= length
    }
  }

  prove every other: List<Span> {
    if is_choice(found, min_words, other) {
      covers[found.size].is_within(found.size - words_in(other), other.size)
    }
  } by {
    no_choice_beats_cover(found, min_words, covers, other, found.size)
  }

  chosen.reverse()
  chosen
}

// The best way to cover the draft up to some position. `last_length` is the length of the passage
// that ends there, or 0 if the last word is new.
data Cover { new_words: Size, passages: Size, last_length: u32 }

fn Cover.beats(self, other: Cover) -> Bool {
  (@new_words, @passages) < (other.new_words, other.passages)
}

fn best_covers(found: [Run], min_words: MinWords) -> List<Cover> {
  claim result.size == found.size + 1 and are_best(found, min_words, result)

  var covers: List<Cover> = [Cover { new_words: 0, passages: 0, last_length: 0 }]
  covers.reserve(found.size)

  // These are the places where a passage that ends here could start, best first. A run never starts
  // before the previous one did, so each place comes and goes once.
  var starts = Deque<Int>()
  for at, run in found {
    invariant covers.size == at + 1 and are_best(found, min_words, covers)

    // The first start is the best, and each one that's been dropped has a later one that's as good.
    invariant is_ranked(starts.items(), covers, at + 1 - min_words)
    invariant every start in 0..at {
      if is_found(found, min_words, start, at) { stands_for(starts.items(), covers, start) }
    }

    end = at + 1
    if end >= min_words { add_start(edit starts, covers, end - min_words) }
    drop_starts_before(edit starts, end - run.length)
    prove every start in 0..end {
      if is_found(found, min_words, start, end) { stands_for(starts.items(), covers, start) }
    }

    var best = Cover { ..covers[at], new_words: covers[at].new_words + 1, last_length: 0 }
    if starts.first() is some(start) {
      before = covers[start]
      familiar = Cover { ..before, passages: before.passages + 1, last_length: u32(end - start) }
      if familiar.beats(best) { best = familiar }
    }

    covers.push(best)
  }

  covers
}

inline fn add_start(edit starts: Deque<Int>, covers: [Cover], latest: Size) {
  proved require latest < covers.size and is_ranked(starts.items(), covers, latest)
  claim is_ranked(starts.items(), covers, latest + 1)
  claim every start in 0..latest + 1 {
    if start == latest or stands_for(old starts.items(), covers, start) {
      stands_for(starts.items(), covers, start)
    }
  }

  while starts.last() is some(last) and not covers[last].beats(covers[latest]) { starts.pop_back() }

  starts.push_back(latest)
}

inline fn drop_starts_before(edit starts: Deque<Int>, earliest: Int) {
  spec was = old starts.items()
  claim starts.items().size <= was.size and starts.items() == was[was.size - starts.items().size..]
  claim every start in was { start < earliest or starts.items().has(start) }

  while starts.first() is some(first) and first < earliest { starts.pop_front() }
}
