// Decides what a reviewer has to look at: everything but the insides of familiar passages.
import ./automaton { Automaton }
import ./library { Library, WordId, boundary }
import ./passages { MinWords, Passage }
import ./spans { Span }

// What stands between two passages, or between a passage and an edge of the draft. If both passages
// are cited from one document, in order, `dropped` has any words that it has between them.
pub type Gap =
  | unmarked  // The draft starts or ends where its source does.
  | cut       // The draft starts or ends partway through its source.
  | join(dropped: Span?)
  | new(wording: Span, dropped: Span?)

pub fn Gap.dropped(self) -> Span? {
  match self {
    :unmarked | :cut => none
    :join(dropped) | :new(_, dropped) => dropped
  }
}

// There's a gap before each passage, and one more at the end.
pub data Review { familiar: List<Passage>, gaps: List<Gap> }

pub fn Review.is_unmarked(self) -> Bool { @gaps.all(gap => gap is :unmarked) }

// Its last passage, or the new wording after that, ends with this many words.
pub spec fn Review.ends_at(self, size: Int) -> Bool {
  @gaps.size == @familiar.size + 1 and match @gaps[@familiar.size] {
    :new(wording, _) => wording.start < wording.end and wording.end == size
    else => @familiar.last() is some(last) and last.end == size
  }
}

spec fn is_document_at(approved: Library, source: Int, draft: [WordId]) -> Bool {
  approved.word(source - 1) == Int(boundary)
    and approved.word(source + draft.size) == Int(boundary)
    and every at in 0..draft.size {
      approved.word(source + at) == Int(draft[at]) and draft[at] != boundary
    }
}

// `beyond` is the source's next word past an edge of the draft.
spec fn is_edge(gap: Gap, beyond: Int?) -> Bool {
  if beyond == Int(boundary) { gap is :unmarked } else { gap is :cut }
}

pub fn of(approved: Library, graph: Automaton, draft: [WordId], min_words: MinWords) -> Review {
  require not draft.is_empty(), not draft.has(boundary)
  claim if succeeds { result.ends_at(draft.size) }

  // Each passage is long enough, and stands word for word in one document.
  claim if succeeds and approved.is_unchanged() {
    every passage in result.familiar { passages.is_familiar(passage, approved, draft, min_words) }
  }

  // The passages are in order, and none overlaps another.
  claim if succeeds {
    every i in 1..result.familiar.size { result.familiar[i - 1].end <= result.familiar[i].start }
  }

  // As few words as can be are called new, in the fewest passages.
  claim if succeeds and passages.no_run_was_missed(approved, draft, min_words) {
    passages.are_best(result.familiar, approved, draft, min_words)
  }

  // Wherever two passages meet, the join is marked.
  claim if succeeds {
    every i in 1..result.familiar.size {
      if result.familiar[i - 1].end == result.familiar[i].start { result.gaps[i] is :join(_) }
    }
  }

  // Any words before, between or after the passages are marked as new.
  claim if succeeds {
    every i in 0..result.gaps.size {
      start = if i == 0 { 0 } else { result.familiar[i - 1].end }
      end = if i == result.familiar.size { draft.size } else { result.familiar[i].start }
      if start != end {
        result.gaps[i] is :new(wording, _) and wording.start == start < end == wording.end
      }
    }
  }

  // A passage at an edge of the draft is marked as cut just if its source goes on.
  claim if succeeds and approved.is_unchanged() and result.familiar.first() is some(first) {
    if first.start == 0 { is_edge(result.gaps[0], approved.word(first.source - 1)) }
  }

  claim if succeeds and approved.is_unchanged() and result.familiar.last() is some(last) {
    if last.end == draft.size {
      is_edge(result.gaps[result.familiar.size], approved.word(last.source_end()))
    }
  }

  // No change is ignored: a draft without a mark is a whole approved document.
  claim if succeeds and approved.is_unchanged() {
    if result.is_unmarked() {
      result.familiar.size == 1 and is_document_at(approved, result.familiar[0].source, draft)
    }
  }

  familiar = passages.find(approved, graph, draft, min_words)
  var gaps = List<Gap>()
  for i in 0..familiar.size + 1 {
    invariant gaps.size == i and every k in 0..i { is_gap(gaps[k], familiar, k, draft.size) }

    gaps.push(gap_before(approved, familiar, i, draft.size))
  }

  Review { familiar, gaps }
}

spec fn is_gap(gap: Gap, familiar: [Passage], i: Int, draft_size: Int) -> Bool {
  require 0 <= i <= familiar.size

  start = if i == 0 { 0 } else { familiar[i - 1].end }
  end = if i == familiar.size { draft_size } else { familiar[i].start }
  if start < end {
    return gap is :new(wording, _) and wording.start == start and wording.end == end
  }

  if 0 < i < familiar.size { return gap is :join(_) }
  if familiar.size == 0 { return false }
  passage = familiar[max(i - 1, 0)]
  beyond = if i == 0 { passage.source - 1 } else { passage.source + passage.end - passage.start }
  word = passage.excerpt.words.get(beyond - passage.excerpt.start) else return false
  if word == boundary { gap is :unmarked } else { gap is :cut }
}

// Returns the gap before passage `i`, or the one at the end.
fn gap_before(approved: Library, familiar: [Passage], i: Size, draft_size: Size) -> Gap {
  require i <= familiar.size
  claim if succeeds { is_gap(result, familiar, i, draft_size) }

  before = familiar.get(i - 1)
  after = familiar.get(i)
  wording = Span { start: before?.end else 0, end: after?.start else draft_size }
  dropped = dropped_between(approved, before, after)
  if wording.start < wording.end { return :new(wording, dropped) }

  // This looks at the source's next word beyond the edge of the draft.
  is_whole = match (before, after) {
    (some(_), some(_)) => return :join(dropped)
    (none, some(first)) => first.excerpt.has_boundary_at(first.source - 1)
    (some(last), none) => last.excerpt.has_boundary_at(last.source_end())
    (none, none) => panic("the draft has no words")
  }

  if is_whole { :unmarked } else { :cut }
}

fn dropped_between(approved: Library, before: read Passage?, after: read Passage?) -> Span? {
  start = (try before).source_end()
  end = (try after).source
  is_shared = approved.document_at(start - 1) == approved.document_at(end)
  if is_shared and start < end { Span { start, end } } else { none }
}
