// Chooses a draft's familiar passages from among its runs, which may overlap.
import ./automaton { Automaton }
import ./covers
import ./fits
import ./library { Excerpt, Library, WordId, boundary, unknown }
import ./runs { Run }
import ./spans { Span }
import ./storage { Unreadable }

pub type MinWords = Int where it >= 1, "has to be at least 1"

// How many words of a source are kept on each side of a passage.
pub const context_words = 6

// The draft's words start..end, which the library's text has from position `source` on. Once that's
// settled, `excerpt` is read from there.
pub data Passage { start: Size, end: Size, source: Size, excerpt: Excerpt = Excerpt {} }

pub fn Passage.length(self) -> Int { @end - @start }

pub fn Passage.source_end(self) -> Int { @source + @length() }

// The passage is long enough, and stands word for word in one document, at its source.
pub spec fn is_familiar(
  passage: Passage,
  approved: Library,
  draft: [WordId],
  min_words: Int,
) -> Bool {
  passage.start + min_words <= passage.end <= draft.size
    and every at in passage.start..passage.end {
      approved.word(passage.source + at - passage.start) == Int(draft[at])
        and draft[at] != boundary
        and draft[at] != unknown
    }
}

pub spec fn spans_of(passages: [Passage]) -> [Span] {
  passages.map(passage => Span { start: passage.start, end: passage.end })
}

spec fn are_allowed(
  passages: [Passage],
  approved: Library,
  draft: [WordId],
  min_words: Int,
) -> Bool {
  (every passage in passages { is_familiar(passage, approved, draft, min_words) })
    and every i in 1..passages.size { passages[i - 1].end <= passages[i].start }
}

// No other familiar passages leave fewer words new, or as few in fewer passages.
pub spec fn are_best(
  chosen: [Passage],
  approved: Library,
  draft: [WordId],
  min_words: Int,
) -> Bool {
  opaque

  every other: List<Passage> {
    if are_allowed(other, approved, draft, min_words) {
      not covers.is_better(spans_of(other), spans_of(chosen))
    }
  }
}

// The automaton's runs have all the wording that's familiar. That's only tested.
pub spec fn no_run_was_missed(approved: Library, draft: [WordId], min_words: Int) -> Bool {
  every runs.longest(_, _, _, _, _) returned found {
    has_every_run(found, approved, draft, min_words)
  }
}

// The first of `found` is for the boundary before the draft.
spec fn has_every_run(found: [Run], approved: Library, draft: [WordId], min_words: Int) -> Bool {
  opaque

  every passage: Passage {
    if is_familiar(passage, approved, draft, min_words) {
      found.get(passage.end) is some(run) and run.length >= passage.end - passage.start
    }
  }
}

proof fn allowed_passages_are_a_choice(
  other: [Passage],
  found: [Run],
  approved: Library,
  draft: [WordId],
  min_words: Int,
) {
  require are_allowed(other, approved, draft, min_words),
    has_every_run(found, approved, draft, min_words)
  require min_words >= 1, draft.size < found.size
  claim covers.is_choice(found[1..draft.size + 1], min_words, spans_of(other))

  prove every passage in other {
    covers.is_found(found[1..draft.size + 1], min_words, passage.start, passage.end)
  } by {
    prove every last in passage.start + min_words - 1..passage.end {
      found[1..draft.size + 1][last].length >= last + 1 - passage.start
    } by {
      prove is_familiar(
        Passage { ..passage, end: last + 1, excerpt: Excerpt {} },
        approved,
        draft,
        min_words,
      )
    }
  }
}

// Returns the passages that leave the fewest words new, and as few of them as will do that.
pub fn find(
  approved: Library,
  graph: Automaton,
  draft: [WordId],
  min_words: MinWords,
) -> List<Passage> {
  require not draft.has(boundary)
  claim if succeeds {
    every passage in result { matches_excerpt(passage, draft, min_words) }
  }

  claim if succeeds and approved.is_unchanged() {
    every passage in result {
      is_familiar(passage, approved, draft, min_words) and approved.has(passage.excerpt)
    }
  }

  claim if succeeds {
    every i in 1..result.size { result[i - 1].end <= result[i].start }
  }

  claim if succeeds and no_run_was_missed(approved, draft, min_words) {
    are_best(result, approved, draft, min_words)
  }

  // With boundaries around it, a draft prefers a source that starts or ends where it does.
  framed: List<WordId> = [boundary] + draft + [boundary]
  found = runs.longest(approved, graph, framed, min_words)
  best = covers.choose(found[1..draft.size + 1], min_words)
  cited = choose_sources(approved, graph, draft, found, best)
  excerpts = read_excerpts(approved, cited)
  chosen = List.filled_by(best.size, i => Passage {
    start: best[i].start,
    end: best[i].end,
    source: cited[i].source,
    excerpt: excerpts[i],
  })

  prove spans_of(chosen) == best
  prove if has_every_run(found, approved, draft, min_words) {
    are_best(chosen, approved, draft, min_words)
  } by {
    prove every other: List<Passage> {
      if are_allowed(other, approved, draft, min_words) {
        not covers.is_better(spans_of(other), best)
      }
    } by {
      allowed_passages_are_a_choice(other, found, approved, draft, min_words)
    }
  }

  // Nothing is called familiar on the automaton's word alone.
  if not chosen.all(passage => matches_excerpt(passage, draft, min_words)) {
    fail Unreadable.damaged
  }

  for i in 1..chosen.size {
    if chosen[i - 1].end > chosen[i].start { panic("two passages overlap") }
  }

  chosen
}

fn read_excerpts(approved: Library, chosen: [Passage]) -> List<Excerpt> {
  claim if succeeds { result.size == chosen.size }
  claim if succeeds and approved.is_unchanged() {
    every excerpt in result { approved.has(excerpt) }
  }

  bounds = library.divide(chosen.size, library.reads_per_part)
  parts = approved.map_parts(bounds, (own, start, end) => excerpts_of(own, chosen[start..end]))
  prove if approved.is_unchanged() {
    every part in parts {
      every excerpt in part { approved.has(excerpt) }
    }
  }

  library.join_parts(parts, bounds)
}

fn excerpts_of(approved: Library, chosen: [Passage]) -> List<Excerpt> {
  claim if succeeds and approved.is_unchanged() {
    every excerpt in result { approved.has(excerpt) }
  }

  chosen.map(
    passage => approved.excerpt(
      passage.source - context_words,
      passage.source_end() + context_words,
    )
  )
}

pub fn matches_excerpt(passage: Passage, draft: [WordId], min_words: MinWords) -> Bool {
  claim if result { passage.end - passage.start >= min_words }
  claim if result {
    passage.end <= draft.size
      and passage.excerpt.start <= passage.source
      and passage.source_end() <= passage.excerpt.end()
  }

  claim if result {
    every at in passage.start..passage.end {
      draft[at] == passage.excerpt.word_at(passage.source + at - passage.start)
        and draft[at] != boundary
    }
  }

  ours = draft.slice(passage.start, passage.end) else return false
  theirs = passage.excerpt.slice(passage.source, passage.source_end()) else return false
  ours.size >= min_words and ours == theirs and not theirs.has(boundary)
}

// `found` has the runs of the draft with a boundary on each side.
fn choose_sources(
  approved: Library,
  graph: Automaton,
  draft: [WordId],
  found: [Run],
  best: [Span],
) -> List<Passage> {
  var chosen = best.map(span => {
    (start, end) = (span.start, span.end)
    Passage { start, end, source: found[end].source_end - (end - start) }
  })

  prefer_same_ending(edit chosen, draft.size, found[draft.size + 1])
  prefer_shared_sources(edit chosen, approved, draft, Span { start: 0, end: chosen.size })
  prefer_one_document(edit chosen, approved, graph, draft)
  chosen
}

// If the draft ends with a passage that a document ends with too, this cites that document.
// `closing` is the run that ends at the boundary after the draft.
fn prefer_same_ending(edit chosen: List<Passage>, draft_size: Size, closing: Run) {
  if chosen.is_empty() { return }
  edit last = chosen[chosen.size - 1]
  if last.end == draft_size and closing.length > last.length() {
    last.source = closing.source_end - 1 - last.length()
  }
}

// A document that has all of the passages in order is likely the one that the draft came from.
fn prefer_one_document(
  edit chosen: List<Passage>,
  approved: Library,
  graph: Automaton,
  draft: [WordId],
) {
  fit = fits.improve(approved, graph, draft, chosen) else return
  for i, source in fit.sources { chosen[i].source = source }

  // Passages that are in order only move toward each other, so they stay in order.
  prefer_shared_sources(edit chosen, approved, draft, fit.movable)
}

// How many words of a source are searched for a neighboring passage. This only affects which source
// is cited, and never whether a join is marked.
const max_skipped = 64

// Boilerplate is in many documents. Where a passage is also found close to its neighbor's source,
// this cites that place, so that the reviewer can be shown the words that were between them. Only
// the passages in `movable` are moved.
fn prefer_shared_sources(
  edit chosen: List<Passage>,
  approved: Library,
  draft: [WordId],
  movable: Span,
) {
  if chosen.size < 2 { return }

  // Each pair is searched ahead of its turn, on any core, and again if its neighbor has moved.
  var after = approved.map_each(
    chosen.size - 1,
    (own, i) => source_after(chosen[i], chosen[i + 1], own, draft),
  )
  var has_moved = false
  for i in 0..after.size {
    if has_moved {
      after[i] = source_after(chosen[i], chosen[i + 1], approved, draft)
    }

    has_moved = i + 1 < movable.end and chosen[i + 1].move_to(after[i])
  }

  var before = approved.map_each(after.size, (own, i) => {
    if after[i] == chosen[i + 1].source {
      none
    } else {
      source_before(chosen[i + 1], chosen[i], own, draft)
    }
  })

  has_moved = false
  for i in reverse 0..before.size {
    if has_moved {
      before[i] = source_before(chosen[i + 1], chosen[i], approved, draft)
    }

    has_moved = i >= movable.start and chosen[i].move_to(before[i])
  }
}

// Returns true if that's a change.
fn Passage.move_to(edit self, source: Size?) -> Bool {
  wanted = source else return false
  replace(edit @source, wanted) != wanted
}

// Only this many words of a passage are compared with those near its neighbor's source, at first.
const sample_words = 4

fn source_after(neighbor: Passage, passage: Passage, approved: Library, draft: [WordId]) -> Size? {
  wording = draft[passage.start..passage.end]
  sample = wording.first_items(sample_words)
  nearest = neighbor.source_end()
  nearby = approved.excerpt(nearest, nearest + max_skipped + sample.size)
  for start in nearest..=nearest + max_skipped {
    if nearby.has_boundary_at(start) { break }
    if nearby.slice(start, start + sample.size) != sample { continue }
    if start == passage.source or approved.has_at(start, wording) { return start }
  }

  none
}

fn source_before(neighbor: Passage, passage: Passage, approved: Library, draft: [WordId]) -> Size? {
  wording = draft[passage.start..passage.end]
  sample = wording.last_items(sample_words)
  nearest = neighbor.source
  nearby = approved.excerpt(nearest - max_skipped - sample.size, nearest)
  for end in reverse max(nearest - max_skipped, wording.size)..nearest + 1 {
    if nearby.has_boundary_at(end - 1) { break }
    if nearby.slice(end - sample.size, end) != sample { continue }
    if approved.has_at(end - wording.size, wording) { return end - wording.size }
  }

  none
}
