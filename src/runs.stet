// Finds the longest familiar run that ends at each word of a draft, in one pass.
import ./automaton { Automaton, State }
import ./branches { long_length }
import ./library { Excerpt, Library, WordId, unknown }
import ./spans { Span }
import ./storage { Unreadable }

// `source_end` is where the run first ends in the library's text. If no run that ends at a word is
// long enough, both numbers are 0.
pub data Run { length: u32, source_end: u32 }

// A long draft is divided among the cores.
const min_part_words = 400

// A few words from near the end of the shortest run that could start here are tried first. In new
// wording they're seldom in the library, which rules out several starts at once.
const probe_words = 3

// A read of the text gets at least a few words, and more on a chain than just after a branch.
const min_read = 3
const branch_read = 24
const chain_read = 128

// The draft's words start..end first appear at `source`.
data Match { start: Int, end: Int, source: Int }

pub fn longest(
  approved: Library,
  graph: Automaton,
  draft: [WordId],
  min_words: Int,
  part_words: Int = min_part_words,
) -> List<Run> {
  matches = approved.map_parts(library.divide(draft.size, part_words), (own, from, to) => {
    var cursor = Cursor { approved: own, graph, draft, min_words }
    cursor.find_matches(from, to)
    take cursor.matches
  })

  var found = List.filled(draft.size, Run { length: 0, source_end: 0 }), done = 0
  for Match { start, end, source } in matches.flatten() {
    for last in max(done, start + min_words - 1)..end {
      found[last] = Run {
        length: u32(last + 1 - start),
        source_end: u32(source + last + 1 - start),
      }
    }

    done = max(done, end)
  }

  found
}

// Returns where the library first has this wording, if it does.
pub fn first_place(approved: Library, graph: Automaton, wording: [WordId]) -> Span? {
  var cursor = Cursor { approved, graph, draft: wording, min_words: wording.size }
  if not cursor.has_run(0, wording.size) { return none }
  Span { start: cursor.run.end - wording.size, end: cursor.run.end }
}

// The run so far ends before the draft's word `at`. `ahead` has the text that follows it.
type Cursor {
  approved: read Library,
  graph: read Automaton,
  draft: [WordId],
  min_words: Int,
  at: Int = 0,
  run: State = State { end: 0, length: 0 },
  ahead: Excerpt = Excerpt {},
  matches: List<Match> = [],
}

inline fn Cursor.run_start(self) -> Int { @at - @run.length }

// Finds the runs that start at from..to and are long enough, in order of their starts.
fn Cursor.find_matches(edit self, from: Int, to: Int) {
  var start = from, probed = -1
  while start < to and @min_words <= @draft.size - start {
    probe = start + @min_words - probe_words
    if @draft[start] == unknown {
      start += 1
    } else if probed < start < probe and not @is_just_after_match(start) {
      if @has_run(probe, probe + probe_words) { probed = probe } else { start = probe + 1 }
    } else {
      start = @follow(start, to)
    }
  }
}

// A run is likely to start at the next clause, or after a changed word, so a probe isn't worth it.
fn Cursor.is_just_after_match(self, start: Int) -> Bool {
  @matches.last() is some(last) and last.end <= start <= last.end + 1
}

fn Cursor.has_run(edit self, start: Int, end: Int) -> Bool {
  if @draft[start..end].has(unknown) { return false }
  @begin(start)
  loop {
    @go_straight(end)
    if @at == end { return true }
    if not @take_branch() or @run_start() > start { return false }
  }
}

// Follows the draft for as long as it can, and returns the next place where a run may start.
fn Cursor.follow(edit self, start: Int, to: Int) -> Int {
  @begin(start)
  while @run_start() < to {
    @go_straight(@draft.size)
    if @run.length >= @min_words {
      @matches.push(Match { start: @run_start(), end: @at, source: @run.end - @run.length })
    }

    if @at == @draft.size or @draft[@at] == unknown { return @at + 1 }

    // A short suffix has no link, and is found again from the root.
    if not @take_branch() and not @take_link() { return max(@run_start(), @at - long_length) + 1 }
  }

  to
}

inline fn Cursor.begin(edit self, start: Int) {
  (run, follower) = @graph.from_root(@draft[start])
  if run.end > @approved.text_size { fail Unreadable.damaged }
  (@run, @at) = (run, start + 1)
  @ahead.start = run.end
  @ahead.words.clear()
  @ahead.words.push(follower)
  if run.end == @approved.text_size { @ahead.words.clear() }
}

// Goes along the text for as long as the draft does, up to the draft's word `limit`.
fn Cursor.go_straight(edit self, limit: Int) {
  loop {
    same = @ahead.words[@run.end - @ahead.start..].common_prefix(@draft[@at..limit]).size
    @at += same
    @run = State { end: @run.end + same, length: @run.length + same }
    if @at == limit or @run.end < @ahead.end() or @run.end == @approved.text_size { return }
    @ahead = @approved.excerpt(@run.end, @run.end + min_read, chain_read)
  }
}

// Adds the next word by a branch, which may drop some from the front of the run.
fn Cursor.take_branch(edit self) -> Bool {
  word = @draft[@at]
  for branch in @graph.branches_for(@approved.saved, @run, word) {
    ahead = @approved.excerpt(branch.start, Int(branch.start) + min_read, branch_read)
    if ahead.words.first() == word {
      @run = State { end: branch.start + 1, length: min(Int(branch.length), @run.length) + 1 }
      @at += 1
      @ahead = ahead
      return true
    }
  }

  false
}

// Moves to the run's longest suffix that first ends somewhere else, if that's a long one.
fn Cursor.take_link(edit self) -> Bool {
  if @run.length <= long_length { return false }
  suffix = @graph.long_link(@approved.saved, @run.end) else return false
  if suffix.length >= @run.length { fail Unreadable.damaged }
  @run = suffix
  @ahead = @approved.excerpt(@run.end, @run.end + min_read, branch_read)
  true
}
