// Looks for one document that has all of a draft's passages, in order and without overlap.
import ./automaton { Automaton }
import ./branches { long_length }
import ./finder { Finder }
import ./library { Excerpt, Library, WordId, boundary }
import ./occurrences { Occurrences }
import ./runs
import ./spans { Span }

// `sources` says where a document has each passage. Only the passages in `movable` could be cited
// from elsewhere in it without adding a CUT.
pub data Fit { sources: List<Size>, movable: Span }

// Returns a fit with as few CUTs as there can be, unless the passages' `sources` are one already.
// Ties go to a document that has one of those sources, and then to the first indexed.
pub fn improve(
  approved: Library,
  graph: Automaton,
  draft: [WordId],
  passages: [Span],
  sources: [Size],
) -> Fit? {
  // A lone passage's run has the boundaries around the draft, if any document's does.
  if passages.size < 2 { return none }
  present = present_cuts(approved, draft, passages, sources)
  if present == 0 or present == unavoidable_cuts(approved, graph, draft, passages) { return none }

  total = passages.sum(passage => passage.length())
  candidates = List
    .filled_by(approved.document_count(), document => document)
    .filter(document => approved.span_of(document).length() >= total)
  if candidates.is_empty() { return none }
  listed = Listed.of(approved, graph, draft, passages)
  cuts = approved.map_each(candidates.size, (own, i) => {
    document = own.span_of(candidates[i])
    if not listed.leaves_room(passages, document) { return none }
    var search = Search { approved: own, draft, passages, listed, document }
    search.fit().map(fit => count_cuts(draft, passages, fit.sources, document))
  })

  cited = Set.of(sources.map(source => approved.document_at(source)))
  ranks = List.filled_by(cuts.size, i => {
    cuts[i].map(count => (count, not cited.has(candidates[i]), candidates[i]))
  })

  (fewest, _, best) = try ranks.filter_map(rank => rank).min()
  if present == fewest { return none }
  var search = Search { approved, draft, passages, listed, document: approved.span_of(best) }
  search.fit(kept: sources) else search.fit()
}

// Returns none unless the passages are cited from one document, in order and without overlap.
fn present_cuts(approved: Library, draft: [WordId], passages: [Span], sources: [Size]) -> Int? {
  document = approved.span_of(approved.document_at(sources[0]))
  is_in_order = every i, passage in passages {
    sources[i] + passage.length() <= (sources.get(i + 1) else document.end)
  }

  if is_in_order { count_cuts(draft, passages, sources, document) } else { none }
}

fn count_cuts(draft: [WordId], passages: [Span], sources: [Size], document: Span) -> Int {
  last = passages.size - 1
  starts_inside = sources[0] > document.start
  ends_inside = sources[last] + passages[last].length() < document.end
  Int(passages[0].start == 0 and starts_inside)
    + Int(passages[last].end == draft.size and ends_inside)
}

// Counts the passages at an edge of the draft that no document has at that edge.
fn unavoidable_cuts(approved: Library, graph: Automaton, draft: [WordId], passages: [Span]) -> Int {
  (first, last) = (passages[0], passages[passages.size - 1])
  opening: List<WordId> = [boundary] + draft[..first.end]
  closing: List<WordId> = draft[last.start..] + [boundary]
  Int(first.start == 0 and runs.first_place(approved, graph, opening) is none)
    + Int(last.end == draft.size and runs.first_place(approved, graph, closing) is none)
}

// Has every place of the passages that can be found without reading the documents. `run_of` gives
// those passages' numbers in `places`, where any with the same words share one.
data Listed { run_of: List<Int?>, places: Occurrences }

// If listing takes a step for this many of the library's words, it's as quick to read them all.
const words_per_step = 4

fn Listed.of(approved: Library, graph: Automaton, draft: [WordId], passages: [Span]) -> Listed {
  firsts = approved.map_each(passages.size, (own, i) => {
    wording = draft[passages[i].start..passages[i].end]
    if wording.size < long_length { none } else { runs.first_place(own, graph, wording) }
  })

  distinct = Set.of(firsts.filter_map(first => first))
  places = occurrences.of(approved, graph, distinct.keys(), approved.text_size / words_per_step)
    else return Listed { run_of: passages.map(_ => none), places: Occurrences.empty() }
  Listed { run_of: firsts.map(first => distinct.position(try first)), places }
}

// Says whether the document has the listed passages in order, with room for the others. That saves
// reading most documents for those others.
fn Listed.leaves_room(self, passages: [Span], document: Span) -> Bool {
  var at = document.start
  for i, passage in passages {
    if @run_of[i] is some(run) { at = @places.find(run, at, document.end) else return false }
    at += passage.length()
  }

  at <= document.end
}

// A document is read this many words at a time.
const chunk_words = 2048

// `ahead` has the part of the document that was read last.
type Search {
  approved: read Library,
  draft: [WordId],
  passages: [Span],
  listed: read Listed,
  document: Span,
  ahead: Excerpt = Excerpt {},
}

// Puts each passage as early as it can go, which leaves the most room for the rest. But one whose
// source in `kept` is further on in the document stays there.
fn Search.fit(edit self, kept: [Size] = []) -> Fit? {
  var sources = List<Size>(), at = @document.start
  for i, passage in @passages {
    if kept.get(i) is some(source) and at <= source < @document.end { at = source }
    sources.push(try @find(i, at, @document.end))
    at = sources[i] + passage.length()
  }

  // A passage at an edge of the draft goes to that edge of the document if it can.
  var movable = Span { start: 0, end: @passages.size }
  (start, end, last) = (@document.start, @document.end, @passages.size - 1)
  if @passages[0].start == 0 and @find(0, start, start + @passages[0].length()) is some(source) {
    (sources[0], movable.start) = (source, 1)
  }

  if @passages[last].end == @draft.size
      and @find(last, end - @passages[last].length(), end) is some(source) {
    (sources[last], movable.end) = (source, last)
  }

  Fit { sources, movable }
}

// Returns the first place where the text's words from..to have passage `i`.
fn Search.find(edit self, i: Int, from: Int, to: Int) -> Size? {
  match @listed.run_of[i] {
    some(run) => @listed.places.find(run, from, to)
    none => @read_for(@draft[@passages[i].start..@passages[i].end], from, to)
  }
}

fn Search.read_for(edit self, wording: [WordId], from: Int, to: Int) -> Size? {
  var finder = Finder.new(wording), at = from
  while at < to {
    if not (@ahead.start <= at < @ahead.end()) {
      @ahead = @approved.excerpt(at, min(at + chunk_words, to))
    }

    piece = @ahead.words[at - @ahead.start..].first_items(to - at)
    if finder.first_end(piece) is some(end) { return at + end - wording.size }
    at += piece.size
  }

  none
}
