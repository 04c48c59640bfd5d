// Looks for each of a draft's passages near the sources of the passages beside it.
import ./library { Library, WordId }
import ./spans { Span }

// How many words of a source are searched for a neighboring passage.
const max_skipped = 64

// Only this many words of a passage are compared with those near its neighbor's source, at first.
const sample_words = 4

// `sources` says where each passage is cited from so far.
type Search { draft: [WordId], passages: [Span], sources: List<Size> }

// Returns the passages' sources, each moved to the nearest place beside a neighbor's if there is
// one. It goes forward through the passages and then back, and moves only those in `movable`.
pub fn bring_together(
  approved: Library,
  draft: [WordId],
  passages: [Span],
  take sources: List<Size>,
  movable: Span,
) -> List<Size> {
  if passages.size < 2 { return sources }
  var search = Search { draft, passages, sources }

  // Each pair is searched ahead of its turn, on any core, and again if its neighbor has moved.
  var after = approved.map_each(passages.size - 1, (own, i) => search.after_previous(own, i + 1))
  var has_moved = false
  for i in 0..after.size {
    if has_moved { after[i] = search.after_previous(approved, i + 1) }
    has_moved = i + 1 < movable.end and search.move_to(i + 1, after[i])
  }

  var before = approved.map_each(after.size, (own, i) => {
    if after[i] == search.sources[i + 1] { none } else { search.before_next(own, i) }
  })

  has_moved = false
  for i in reverse 0..before.size {
    if has_moved { before[i] = search.before_next(approved, i) }
    has_moved = i >= movable.start and search.move_to(i, before[i])
  }

  take search.sources
}

// Returns true if that's a change.
fn Search.move_to(edit self, i: Int, source: Size?) -> Bool {
  wanted = source else return false
  replace(edit @sources[i], wanted) != wanted
}

// Returns the first place of passage `i` that closely follows the previous passage's source.
fn Search.after_previous(self, approved: Library, i: Int) -> Size? {
  wording = @draft[@passages[i].start..@passages[i].end]
  sample = wording.first_items(sample_words)
  nearest = @sources[i - 1] + @passages[i - 1].length()
  nearby = approved.excerpt(nearest, nearest + max_skipped + sample.size)
  for start in nearest..=nearest + max_skipped {
    if nearby.has_boundary_at(start) { break }
    if nearby.slice(start, start + sample.size) != sample { continue }
    if start == @sources[i] or approved.has_at(start, wording) { return start }
  }

  none
}

// Returns the last place of passage `i` that comes closely before the next passage's source.
fn Search.before_next(self, approved: Library, i: Int) -> Size? {
  wording = @draft[@passages[i].start..@passages[i].end]
  sample = wording.last_items(sample_words)
  nearest = @sources[i + 1]
  nearby = approved.excerpt(nearest - max_skipped - sample.size, nearest)
  for end in reverse max(nearest - max_skipped, wording.size)..nearest + 1 {
    if nearby.has_boundary_at(end - 1) { break }
    if nearby.slice(end - sample.size, end) != sample { continue }
    if approved.has_at(end - wording.size, wording) { return end - wording.size }
  }

  none
}
