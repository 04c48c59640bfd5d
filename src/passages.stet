// Chooses a draft's familiar passages from among its runs, which may overlap.
import ./automaton { Automaton }
import ./library { Excerpt, Library, WordId, boundary, unknown }
import ./runs { Run }
import ./storage { Unreadable }

pub type MinWords = Int where it >= 1, "has to be at least 1"

// How many words of a source are kept on each side of a passage.
const context_words = 6

// The draft's words start..end, which the library's text has from position `source` on. Once that's
// settled, `excerpt` is read from there.
pub data Passage { start: Size, end: Size, source: Size, excerpt: Excerpt = Excerpt {} }

pub fn Passage.length(self) -> Int { @end - @start }

pub fn Passage.source_end(self) -> Int { @source + @length() }

// The passage is long enough, and stands word for word in one document, at its source.
pub spec fn is_familiar(
  passage: Passage,
  approved: Library,
  draft: [WordId],
  min_words: Int,
) -> Bool {
  passage.start + min_words <= passage.end <= draft.size
    and every at in passage.start..passage.end {
      approved.word(passage.source + at - passage.start) == Int(draft[at])
        and draft[at] != boundary
        and draft[at] != unknown
    }
}

// Returns the passages that leave the fewest words new, and as few of them as will do that.
pub fn find(
  approved: Library,
  graph: Automaton,
  draft: [WordId],
  min_words: MinWords,
) -> List<Passage> {
  require not draft.has(boundary)
  claim if succeeds {
    every passage in result { matches_excerpt(passage, draft, min_words) }
  }

  claim if succeeds and approved.is_unchanged() {
    every passage in result {
      is_familiar(passage, approved, draft, min_words) and approved.has(passage.excerpt)
    }
  }

  claim if succeeds {
    every i in 1..result.size { result[i - 1].end <= result[i].start }
  }

  // With boundaries around it, a draft prefers a source that starts or ends where it does.
  framed: List<WordId> = [boundary] + draft + [boundary]
  found = runs.longest(approved, graph, framed, min_words)
  var chosen = choose(found[1..draft.size + 1], min_words)
  prefer_same_ending(edit chosen, draft.size, found[draft.size + 1])
  prefer_shared_sources(edit chosen, approved, draft)
  excerpts = read_excerpts(approved, chosen)
  for i, excerpt in take excerpts {
    invariant if approved.is_unchanged() {
      every k in 0..i { approved.has(chosen[k].excerpt) }
    }

    chosen[i].excerpt = excerpt
  }

  // Nothing is called familiar on the automaton's word alone.
  if not chosen.all(passage => matches_excerpt(passage, draft, min_words)) {
    fail Unreadable.damaged
  }

  for i in 1..chosen.size {
    if chosen[i - 1].end > chosen[i].start { panic("two passages overlap") }
  }

  chosen
}

fn read_excerpts(approved: Library, chosen: [Passage]) -> List<Excerpt> {
  claim if succeeds { result.size == chosen.size }
  claim if succeeds and approved.is_unchanged() {
    every excerpt in result { approved.has(excerpt) }
  }

  bounds = library.divide(chosen.size, library.reads_per_part)
  parts = approved.map_parts(bounds, (own, start, end) => excerpts_of(own, chosen[start..end]))
  prove if approved.is_unchanged() {
    every part in parts {
      every excerpt in part { approved.has(excerpt) }
    }
  }

  library.join_parts(parts, bounds)
}

fn excerpts_of(approved: Library, chosen: [Passage]) -> List<Excerpt> {
  claim if succeeds and approved.is_unchanged() {
    every excerpt in result { approved.has(excerpt) }
  }

  chosen.map(
    passage => approved.excerpt(
      passage.source - context_words,
      passage.source_end() + context_words,
    )
  )
}

pub fn matches_excerpt(passage: Passage, draft: [WordId], min_words: MinWords) -> Bool {
  claim if result { passage.end - passage.start >= min_words }
  claim if result {
    passage.end <= draft.size
      and passage.excerpt.start <= passage.source
      and passage.source_end() <= passage.excerpt.end()
  }

  claim if result {
    every at in passage.start..passage.end {
      draft[at] == passage.excerpt.word_at(passage.source + at - passage.start)
        and draft[at] != boundary
    }
  }

  ours = draft.slice(passage.start, passage.end) else return false
  theirs = passage.excerpt.slice(passage.source, passage.source_end()) else return false
  ours.size >= min_words and ours == theirs and not theirs.has(boundary)
}

// The best way to cover the draft up to some position. `last_length` is the length of the passage
// that ends there, or 0 if the last word is new.
data Cover { new_words: Size, passages: Size, last_length: u32 }

fn Cover.beats(self, other: Cover) -> Bool {
  (@new_words, @passages) < (other.new_words, other.passages)
}

// Among equally good choices, this starts each passage as late as it can. So a join falls where the
// draft parts from the source that it was following.
fn choose(found: [Run], min_words: MinWords) -> List<Passage> {
  covers = best_covers(found, min_words)
  var chosen = List<Passage>(), end: Int = found.size
  while end > 0 {
    length = covers[end].last_length
    if length == 0 {
      end -= 1
    } else {
      chosen.push(Passage { start: end - length, end, source: found[end - 1].source_end - length })
      end -= length
    }
  }

  chosen.reverse()
  chosen
}

fn best_covers(found: [Run], min_words: MinWords) -> List<Cover> {
  var covers: List<Cover> = [Cover { new_words: 0, passages: 0, last_length: 0 }]
  covers.reserve(found.size)

  // These are the places where a passage that ends here could start, best first. A run never starts
  // before the previous one did, so each place comes and goes once.
  var starts = Deque<Int>()
  for at, run in found {
    end = at + 1
    if end >= min_words {
      latest = end - min_words
      while starts.last() is some(last) and not covers[last].beats(covers[latest]) {
        starts.pop_back()
      }

      starts.push_back(latest)
    }

    while starts.first() is some(first) and first < end - run.length { starts.pop_front() }

    var best = Cover { ..covers[at], new_words: covers[at].new_words + 1, last_length: 0 }
    if starts.first() is some(start) {
      before = covers[start]
      familiar = Cover { ..before, passages: before.passages + 1, last_length: u32(end - start) }
      if familiar.beats(best) { best = familiar }
    }

    covers.push(best)
  }

  covers
}

// If the draft ends with a passage that a document ends with too, this cites that document.
// `closing` is the run that ends at the boundary after the draft.
fn prefer_same_ending(edit chosen: List<Passage>, draft_size: Size, closing: Run) {
  if chosen.is_empty() { return }
  edit last = chosen[chosen.size - 1]
  if last.end == draft_size and closing.length > last.length() {
    last.source = closing.source_end - 1 - last.length()
  }
}

// How many words of a source are searched for a neighboring passage. This only affects which source
// is cited, and never whether a join is marked.
const max_skipped = 64

// Boilerplate is in many documents. Where a passage is also found close to its neighbor's source,
// this cites that place, so that the reviewer can be shown the words that were between them.
fn prefer_shared_sources(edit chosen: List<Passage>, approved: Library, draft: [WordId]) {
  if chosen.size < 2 { return }

  // Each pair is searched ahead of its turn, on any core, and again if its neighbor has moved.
  var after = approved.map_each(
    chosen.size - 1,
    (own, i) => source_after(chosen[i], chosen[i + 1], own, draft),
  )
  var has_moved = false
  for i in 0..after.size {
    if has_moved {
      after[i] = source_after(chosen[i], chosen[i + 1], approved, draft)
    }

    has_moved = chosen[i + 1].move_to(after[i])
  }

  var before = approved.map_each(after.size, (own, i) => {
    if after[i] == chosen[i + 1].source {
      none
    } else {
      source_before(chosen[i + 1], chosen[i], own, draft)
    }
  })

  has_moved = false
  for i in reverse 0..before.size {
    if has_moved {
      before[i] = source_before(chosen[i + 1], chosen[i], approved, draft)
    }

    has_moved = chosen[i].move_to(before[i])
  }
}

// Returns true if that's a change.
fn Passage.move_to(edit self, source: Size?) -> Bool {
  wanted = source else return false
  replace(edit @source, wanted) != wanted
}

// Only this many words of a passage are compared with those near its neighbor's source, at first.
const sample_words = 4

fn source_after(neighbor: Passage, passage: Passage, approved: Library, draft: [WordId]) -> Size? {
  wording = draft[passage.start..passage.end]
  sample = wording.first_items(sample_words)
  nearest = neighbor.source_end()
  nearby = approved.excerpt(nearest, nearest + max_skipped + sample.size)
  for start in nearest..=nearest + max_skipped {
    if nearby.has_boundary_at(start) { break }
    if nearby.slice(start, start + sample.size) != sample { continue }
    if start == passage.source or approved.has_at(start, wording) { return start }
  }

  none
}

fn source_before(neighbor: Passage, passage: Passage, approved: Library, draft: [WordId]) -> Size? {
  wording = draft[passage.start..passage.end]
  sample = wording.last_items(sample_words)
  nearest = neighbor.source
  nearby = approved.excerpt(nearest - max_skipped - sample.size, nearest)
  for end in reverse max(nearest - max_skipped, wording.size)..nearest + 1 {
    if nearby.has_boundary_at(end - 1) { break }
    if nearby.slice(end - sample.size, end) != sample { continue }
    if approved.has_at(end - wording.size, wording) { return end - wording.size }
  }

  none
}
