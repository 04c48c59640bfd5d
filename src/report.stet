// Prints a draft with its marks, line for line, and then the sources of its familiar passages.
import ./index { Index }
import ./library { Citation, Excerpt, Library, WordId, boundary }
import ./marks { code_point, escape }
import ./passages { MinWords, Passage, context_words }
import ./review { Review }
import ./spans { Span }
import ./storage
import ./words

// `quotes` has the words that were dropped at each gap.
pub data Report { text: Text, reviewed: Review, quotes: List<Text?>, sources: List<Source> }

// `context` quotes the words on each side of a passage.
pub data Source { cited: Citation, context: Text }

// Words are quoted in full up to the length of a long clause. Of any more than that, only some at
// each end are quoted, and the rest are counted.
const max_quoted_words = 100
const abridged_words = 12

// Returns none if the draft has no words.
pub fn of(known: Index, draft: Str, min_words: MinWords, has_color: Bool = false) -> Report? {
  claim never uses files except [storage.Storage.read_rows, storage.Storage.reopened]
  spec approved = known.approved
  spec all = words.split(draft)
  claim if succeeds { (result is none) == all.is_empty() }

  // It has the review of this very draft, so all that's claimed of that holds of it.
  claim if succeeds and result is some(report) {
    any review.of(reviewed_against, _, ids, shortest) returned reviewed {
      identical((reviewed, reviewed_against), (report.reviewed, approved))
        and shortest == min_words
        and approved.vocabulary.numbers(draft, all, ids)
    }
  }

  // Each familiar passage is long enough, and one document has its very words at its source.
  claim if succeeds and result is some(report) and approved.is_unchanged() {
    every passage in report.reviewed.familiar {
      passage.start + min_words <= passage.end <= all.size
        and approved.has_wording(passage.source, draft, all[passage.start..passage.end])
    }
  }

  // No change is ignored: a draft without a mark is a whole approved document.
  claim if succeeds and result is some(report) and approved.is_unchanged() {
    if report.reviewed.is_unmarked() { approved.has_document(draft, all) }
  }

  // Each passage is cited by the name and the lines that the index has for its source.
  claim if succeeds and result is some(report) and approved.is_unchanged() {
    are_cited(approved, report.reviewed.familiar, report.sources)
  }

  // The text is all of the draft with that review's marks, then those sources, and a summary.
  claim if succeeds and result is some(report) {
    placed = marks.of(report.reviewed, report.quotes, draft, all)
    marked = marks.print(placed, draft, all, has_color).join("")
    placed.last() is some(last)
      and last.end == all.size
      and report.text
        == marked
          + "\n\n"
          + list_sources(report.reviewed.familiar, report.sources)
          + summary(report.reviewed, all.size)
  }

  draft_words = words.split(draft)
  if draft_words.is_empty() { return none }
  ids = known.approved.ids_of(draft, draft_words)
  reviewed = review.of(known.approved, known.graph, ids, min_words)
  quotes = reviewed.gaps.map(gap => gap.dropped().map(span => abridge(known.approved, span)))
  placed = marks.of(reviewed, quotes, draft, draft_words)
  var text = marks.print(placed, draft, draft_words, has_color).join("")
  sources = sources_of(known.approved, reviewed.familiar, ids)
  text.add("\n\n")
  text.add(list_sources(reviewed.familiar, sources))
  text.add(summary(reviewed, draft_words.size))
  Report { text, reviewed, quotes, sources }
}

pub spec fn are_cited(approved: Library, familiar: [Passage], sources: [Source]) -> Bool {
  sources.size == familiar.size and every i, passage in familiar {
    cited = sources[i].cited
    cited.start == passage.source
      and cited.end - cited.start == passage.end - passage.start
      and approved.bears_out(cited)
  }
}

pub fn sources_of(approved: Library, familiar: [Passage], draft: [WordId]) -> List<Source> {
  claim if succeeds and approved.is_unchanged() { are_cited(approved, familiar, result) }

  bounds = library.divide(familiar.size, library.reads_per_part)
  parts =
    approved.map_parts(bounds, (own, start, end) => read_sources(own, familiar[start..end], draft))
  prove if approved.is_unchanged() {
    every i, part in parts {
      0 <= bounds[i] <= bounds[i + 1] <= familiar.size
        and are_cited(approved, familiar[bounds[i]..bounds[i + 1]], part)
    }
  }

  library.join_parts(parts, bounds)
}

fn read_sources(approved: Library, familiar: [Passage], draft: [WordId]) -> List<Source> {
  claim if succeeds and approved.is_unchanged() { are_cited(approved, familiar, result) }

  familiar.map(passage => Source {
    cited: approved.cite(passage.source, passage.source_end()),
    context: context_of(approved, passage, draft),
  })
}

pub fn list_sources(familiar: [Passage], sources: [Source]) -> Text {
  // Every source has its entry, in order.
  claim result.starts_with(source_entries(familiar, sources).join(""))

  var text = source_entries(familiar, sources).join("")
  if not sources.is_empty() { text.add("\n") }
  text
}

fn source_entries(familiar: [Passage], sources: [Source]) -> List<Text> {
  // Each has the number of its passage's mark, and then its name and lines.
  claim result.size == sources.size
  claim every i, source in sources {
    cited = source.cited
    if cited.first_line == cited.last_line {
      result[i].starts_with("⟦{i + 1}⟧ {on_one_line(cited.document)}:{cited.first_line}, ")
    } else {
      result[i].starts_with(
        "⟦{i + 1}⟧ {on_one_line(cited.document)}:{cited.first_line}-{cited.last_line}, "
      )
    }
  }

  List.filled_by(sources.size, i => {
    cited = sources[i].cited
    var entry = "⟦{i + 1}⟧ {on_one_line(cited.document)}:{cited.first_line}"
    if cited.last_line != cited.first_line { entry.add("-{cited.last_line}") }
    entry.add(", {familiar[i].length().with_noun("word", "words")}\n{sources[i].context}")
    entry
  })
}

pub fn on_one_line(name: Str) -> Text { escape(name).replace("\n", code_point('\n')) }

// Quoting the words on each side shows one that was dropped or changed next to any kind of mark.
// Words that go on agreeing with the draft show nothing, so they don't count.
fn context_of(approved: Library, passage: Passage, draft: [WordId]) -> Text {
  var excerpt = passage.excerpt, margin = context_words
  loop {
    (earlier, later) = words_beside(passage, excerpt)
    wanted_before = earlier.common_suffix(draft[..passage.start]).size + context_words
    wanted_after = later.common_prefix(draft[passage.end..]).size + context_words
    if max(wanted_before, wanted_after) <= margin {
      (before, after) = (earlier.last_items(wanted_before), later.first_items(wanted_after))
      return context_line(approved, "before", passage.source - before.size, before)
        + context_line(approved, "after", passage.source_end(), after)
    }

    margin *= 4
    excerpt = approved.excerpt(passage.source - margin, passage.source_end() + margin)
  }
}

// Returns the excerpt's words before the passage and after it, as far as its document's edges.
fn words_beside(passage: Passage, excerpt: Excerpt) -> ([WordId], [WordId]) {
  earlier = excerpt.words[..passage.source - excerpt.start]
  later = excerpt.words[earlier.size + passage.length()..]
  (
    earlier[(earlier.find_last(boundary) else -1) + 1..],
    later[..later.find(boundary) else later.size],
  )
}

// The text has this wording from position `start` on.
fn context_line(approved: Library, side: Str, start: Int, wording: [WordId]) -> Text {
  if wording.is_empty() { return "" }
  quoted = if wording.size <= max_quoted_words {
    spell(approved, wording)
  } else {
    abridge(approved, Span { start, end: start + wording.size })
  }

  "      {side} it: {quoted}\n"
}

fn summary(reviewed: Review, word_count: Size) -> Text {
  new_words = word_count - reviewed.familiar.sum(passage => passage.length())
  joins = reviewed.gaps.count(gap => gap is :join(_)).with_noun("join", "joins")
  cuts = reviewed.gaps.count(gap => gap is :cut).with_noun("cut", "cuts")
  "⟦{word_count.with_noun("word", "words")}: {new_words} new, {joins}, {cuts}⟧\n"
}

pub fn abridge(approved: Library, span: Span) -> Text {
  if span.end - span.start <= max_quoted_words { return quote(approved, span.start, span.end) }
  (start, end) = (span.start + abridged_words, span.end - abridged_words)
  "{quote(approved, span.start, start)} ⟦{end - start} more⟧ {quote(approved, end, span.end)}"
}

fn quote(approved: Library, start: Int, end: Int) -> Text {
  spell(approved, approved.excerpt(start, end).words)
}

pub fn spell(approved: Library, wording: [WordId]) -> Text {
  escape(wording.map(word => approved.spelling_of(word)).join(" "))
}
