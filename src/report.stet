// Prints a draft with its marks, line for line, and then the sources of its familiar passages.
import ./index { Index }
import ./library { Library, WordId, boundary }
import ./marks { code_point, escape }
import ./passages { MinWords, Passage }
import ./review { Review, Span }
import ./storage
import ./words

// `quotes` has the words that were dropped at each gap.
pub data Report { text: Text, reviewed: Review, quotes: List<Text?> }

// Dropped words are quoted in full up to the length of a long clause. Of any more than that, only
// some at each end are quoted, and the rest are counted.
const max_quoted_words = 100
const abridged_words = 12

// Returns none if the draft has no words.
pub fn of(known: Index, draft: Str, min_words: MinWords, has_color: Bool = false) -> Report? {
  claim never uses files except [storage.Storage.read_rows, storage.Storage.reopened]
  spec approved = known.approved
  spec all = words.split(draft)
  claim if succeeds { (result is none) == all.is_empty() }

  // Each familiar passage is long enough, and one document has its very words at its source.
  claim if succeeds and result is some(report) and approved.is_unchanged() {
    every passage in report.reviewed.familiar {
      passage.start + min_words <= passage.end <= all.size
        and approved.has_wording(passage.source, draft, all[passage.start..passage.end])
    }
  }

  // No change is ignored: a draft without a mark is a whole approved document.
  claim if succeeds and result is some(report) and approved.is_unchanged() {
    if report.reviewed.is_unmarked() { approved.has_document(draft, all) }
  }

  // The report begins with all of the draft, and that review's marks.
  claim if succeeds and result is some(report) {
    placed = marks.of(report.reviewed, report.quotes, draft, all)
    placed.last() is some(last)
      and last.end == all.size
      and report.text.starts_with(marks.print(placed, draft, all, has_color).join(""))
  }

  draft_words = words.split(draft)
  if draft_words.is_empty() { return none }
  ids = known.approved.ids_of(draft, draft_words)
  reviewed = review.of(known.approved, known.graph, ids, min_words)
  quotes = reviewed.gaps.map(gap => gap.dropped().map(span => abridge(known.approved, span)))
  placed = marks.of(reviewed, quotes, draft, draft_words)
  var text = marks.print(placed, draft, draft_words, has_color).join("")
  text.add(
    "\n\n{list_sources(known.approved, reviewed.familiar)}{summary(reviewed, draft_words.size)}"
  )
  Report { text, reviewed, quotes }
}

fn list_sources(approved: Library, familiar: [Passage]) -> Text {
  sources = approved.map_each(familiar.size, (own, i) => describe_source(own, familiar[i]))
  var out = ""
  for i, source in sources { out.add("⟦{i + 1}⟧ {source}") }
  if not sources.is_empty() { out.add("\n") }
  out
}

// Quoting the words on each side shows one that was dropped next to any kind of mark.
fn describe_source(approved: Library, passage: Passage) -> Text {
  cited = approved.cite(passage.source, passage.source_end())
  var out = escape(cited.document).replace("\n", code_point('\n'))
  out.add(":{cited.first_line}")
  if cited.last_line != cited.first_line { out.add("-{cited.last_line}") }
  out.add(", {passage.length().with_noun("word", "words")}\n")

  earlier = passage.excerpt.words[..passage.source - passage.excerpt.start]
  later = passage.excerpt.words[earlier.size + passage.length()..]
  before = earlier[(earlier.find_last(boundary) else -1) + 1..]
  after = later[..later.find(boundary) else later.size]
  if not before.is_empty() { out.add("      before it: {spell(approved, before)}\n") }
  if not after.is_empty() { out.add("      after it: {spell(approved, after)}\n") }
  out
}

fn summary(reviewed: Review, word_count: Size) -> Text {
  new_words = word_count - reviewed.familiar.sum(passage => passage.length())
  joins = reviewed.gaps.count(gap => gap is :join(_)).with_noun("join", "joins")
  cuts = reviewed.gaps.count(gap => gap is :cut).with_noun("cut", "cuts")
  "⟦{word_count.with_noun("word", "words")}: {new_words} new, {joins}, {cuts}⟧\n"
}

fn abridge(approved: Library, span: Span) -> Text {
  if span.end - span.start <= max_quoted_words { return quote(approved, span.start, span.end) }
  (start, end) = (span.start + abridged_words, span.end - abridged_words)
  "{quote(approved, span.start, start)} ⟦{end - start} more⟧ {quote(approved, end, span.end)}"
}

fn quote(approved: Library, start: Int, end: Int) -> Text {
  spell(approved, approved.excerpt(start, end).words)
}

fn spell(approved: Library, wording: [WordId]) -> Text {
  escape(wording.map(word => approved.spelling_of(word)).join(" "))
}
