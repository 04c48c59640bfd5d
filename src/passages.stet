// Chooses a draft's familiar passages from among its runs, which may overlap.
import ./automaton { Automaton }
import ./covers
import ./library { Excerpt, Library, WordId, boundary, unknown }
import ./runs { Run }
import ./source_choice
import ./spans { Span }
import ./storage { Unreadable }

pub type MinWords = Int where it >= 1, "has to be at least 1"

// How many words of a source are kept on each side of a passage.
pub const context_words = 6

// The draft's words start..end, which the library's text has from position `source` on. `excerpt`
// was read from there, with some words on each side.
pub data Passage { start: Size, end: Size, source: Size, excerpt: Excerpt }

pub fn Passage.length(self) -> Int { @end - @start }

pub fn Passage.source_end(self) -> Int { @source + @length() }

// The passage is long enough, and stands word for word in one document, at its source.
pub spec fn is_familiar(
  passage: Passage,
  approved: Library,
  draft: [WordId],
  min_words: Int,
) -> Bool {
  passage.start + min_words <= passage.end <= draft.size
    and every at in passage.start..passage.end {
      approved.word(passage.source + at - passage.start) == Int(draft[at])
        and draft[at] != boundary
        and draft[at] != unknown
    }
}

pub spec fn spans_of(passages: [Passage]) -> [Span] {
  passages.map(passage => Span { start: passage.start, end: passage.end })
}

spec fn are_allowed(
  passages: [Passage],
  approved: Library,
  draft: [WordId],
  min_words: Int,
) -> Bool {
  (every passage in passages { is_familiar(passage, approved, draft, min_words) })
    and every i in 1..passages.size { passages[i - 1].end <= passages[i].start }
}

// No other familiar passages leave fewer words new, or as few in fewer passages.
pub spec fn are_best(
  chosen: [Passage],
  approved: Library,
  draft: [WordId],
  min_words: Int,
) -> Bool {
  opaque

  every other: List<Passage> {
    if are_allowed(other, approved, draft, min_words) {
      not covers.is_better(spans_of(other), spans_of(chosen))
    }
  }
}

// The automaton's runs have all the wording that's familiar. That's only tested.
pub spec fn no_run_was_missed(approved: Library, draft: [WordId], min_words: Int) -> Bool {
  every runs.longest(_, _, _, _, _) returned found {
    has_every_run(found, approved, draft, min_words)
  }
}

// The first of `found` is for the boundary before the draft.
spec fn has_every_run(found: [Run], approved: Library, draft: [WordId], min_words: Int) -> Bool {
  opaque

  every passage: Passage {
    if is_familiar(passage, approved, draft, min_words) {
      found.get(passage.end) is some(run) and run.length >= passage.end - passage.start
    }
  }
}

proof fn allowed_passages_are_a_choice(
  other: [Passage],
  found: [Run],
  approved: Library,
  draft: [WordId],
  min_words: Int,
) {
  require are_allowed(other, approved, draft, min_words),
    has_every_run(found, approved, draft, min_words)
  require min_words >= 1, draft.size < found.size
  claim covers.is_choice(found[1..draft.size + 1], min_words, spans_of(other))

  prove every passage in other {
    covers.is_found(found[1..draft.size + 1], min_words, passage.start, passage.end)
  } by {
    prove every last in passage.start + min_words - 1..passage.end {
      found[1..draft.size + 1][last].length >= last + 1 - passage.start
    } by {
      prove is_familiar(
        Passage { ..passage, end: last + 1, excerpt: Excerpt {} },
        approved,
        draft,
        min_words,
      )
    }
  }
}

// Returns the passages that leave the fewest words new, and as few of them as will do that.
pub fn find(
  approved: Library,
  graph: Automaton,
  draft: [WordId],
  min_words: MinWords,
) -> List<Passage> {
  require not draft.has(boundary)
  claim if succeeds {
    every passage in result { matches_excerpt(passage, draft, min_words) }
  }

  claim if succeeds and approved.is_unchanged() {
    every passage in result {
      is_familiar(passage, approved, draft, min_words) and approved.has(passage.excerpt)
    }
  }

  claim if succeeds {
    every i in 1..result.size { result[i - 1].end <= result[i].start }
  }

  claim if succeeds and no_run_was_missed(approved, draft, min_words) {
    are_best(result, approved, draft, min_words)
  }

  // With boundaries around it, a draft prefers a source that starts or ends where it does.
  framed: List<WordId> = [boundary] + draft + [boundary]
  found = runs.longest(approved, graph, framed, min_words)
  best = covers.choose(found[1..draft.size + 1], min_words)
  chosen = read_passages(approved, best, source_choice.choose(approved, graph, draft, best, found))
  prove if has_every_run(found, approved, draft, min_words) {
    are_best(chosen, approved, draft, min_words)
  } by {
    prove every other: List<Passage> {
      if are_allowed(other, approved, draft, min_words) {
        not covers.is_better(spans_of(other), best)
      }
    } by {
      allowed_passages_are_a_choice(other, found, approved, draft, min_words)
    }
  }

  // Nothing is called familiar on the automaton's word alone.
  if not chosen.all(passage => matches_excerpt(passage, draft, min_words)) {
    fail Unreadable.damaged
  }

  prove if approved.is_unchanged() {
    every passage in chosen { is_familiar(passage, approved, draft, min_words) }
  } by {
    prove every passage in chosen { is_familiar(passage, approved, draft, min_words) } by {
      a_match_is_familiar(passage, approved, draft, min_words)
    }
  }

  for i in 1..chosen.size {
    if chosen[i - 1].end > chosen[i].start { panic("two passages overlap") }
  }

  chosen
}

proof fn a_match_is_familiar(
  passage: Passage,
  approved: Library,
  draft: [WordId],
  min_words: MinWords,
) {
  require matches_excerpt(passage, draft, min_words), approved.has(passage.excerpt)
  claim is_familiar(passage, approved, draft, min_words)
}

fn read_passages(approved: Library, chosen: [Span], sources: [Size]) -> List<Passage> {
  claim if succeeds { spans_of(result) == chosen }
  claim if succeeds and approved.is_unchanged() {
    every passage in result { approved.has(passage.excerpt) }
  }

  excerpts = read_excerpts(approved, chosen, sources)
  List.filled_by(chosen.size, i => Passage {
    start: chosen[i].start,
    end: chosen[i].end,
    source: sources[i],
    excerpt: excerpts[i],
  })
}

fn read_excerpts(approved: Library, chosen: [Span], sources: [Size]) -> List<Excerpt> {
  claim if succeeds { result.size == chosen.size }
  claim if succeeds and approved.is_unchanged() {
    every excerpt in result { approved.has(excerpt) }
  }

  bounds = library.divide(chosen.size, library.reads_per_part)
  parts = approved.map_parts(bounds, (own, start, end) => {
    excerpts_of(own, chosen[start..end], sources[start..end])
  })

  prove if approved.is_unchanged() {
    every part in parts {
      every excerpt in part { approved.has(excerpt) }
    }
  }

  library.join_parts(parts, bounds)
}

fn excerpts_of(approved: Library, chosen: [Span], sources: [Size]) -> List<Excerpt> {
  claim if succeeds and approved.is_unchanged() {
    every excerpt in result { approved.has(excerpt) }
  }

  List.filled_by(chosen.size, i => {
    approved.excerpt(sources[i] - context_words, sources[i] + chosen[i].length() + context_words)
  })
}

pub fn matches_excerpt(passage: Passage, draft: [WordId], min_words: MinWords) -> Bool {
  claim if result { passage.end - passage.start >= min_words }
  claim if result {
    passage.end <= draft.size
      and passage.excerpt.start <= passage.source
      and passage.source_end() <= passage.excerpt.end()
  }

  claim if result {
    every at in passage.start..passage.end {
      draft[at] == passage.excerpt.word_at(passage.source + at - passage.start)
        and draft[at] != boundary
    }
  }

  ours = draft.slice(passage.start, passage.end) else return false
  theirs = passage.excerpt.slice(passage.source, passage.source_end()) else return false
  ours.size >= min_words and ours == theirs and not theirs.has(boundary)
}
