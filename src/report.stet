// A check's report: the draft with its marks, line for line, and then the sources of its familiar
// passages.
import ./index { Index }
import ./marks
import ./passages { MinWords }
import ./quoting
import ./review { Review }
import ./source_list { Source }
import ./storage
import ./words

// `quotes` has the words that were dropped at each gap.
pub data Report { text: Text, reviewed: Review, quotes: List<Text?>, sources: List<Source> }

// Returns none if the draft has no words.
pub fn of(known: Index, draft: Str, min_words: MinWords, has_color: Bool = false) -> Report? {
  claim never uses files except [storage.Storage.read_rows, storage.Storage.reopened]
  spec approved = known.approved
  spec all = words.split(draft)
  claim if succeeds { (result is none) == all.is_empty() }

  // It has the review of this very draft, so all that's claimed of that holds of it.
  claim if succeeds and result is some(report) {
    any review.of(reviewed_against, _, ids, shortest) returned reviewed {
      identical((reviewed, reviewed_against), (report.reviewed, approved))
        and shortest == min_words
        and approved.vocabulary.numbers(draft, all, ids)
    }
  }

  // Each familiar passage is long enough, and one document has its very words at its source.
  claim if succeeds and result is some(report) and approved.is_unchanged() {
    every passage in report.reviewed.familiar {
      passage.start + min_words <= passage.end <= all.size
        and approved.has_wording(passage.source, draft, all[passage.start..passage.end])
    }
  }

  // No change is ignored: a draft without a mark is a whole approved document.
  claim if succeeds and result is some(report) and approved.is_unchanged() {
    if report.reviewed.is_unmarked() { approved.has_document(draft, all) }
  }

  // Each passage is cited by the name and the lines that the index has for its source.
  claim if succeeds and result is some(report) and approved.is_unchanged() {
    source_list.are_cited(approved, report.reviewed.familiar, report.sources)
  }

  // The text is all of the draft with that review's marks, then those sources, and a summary.
  claim if succeeds and result is some(report) {
    placed = marks.of(report.reviewed, report.quotes, draft, all)
    marked = marks.print(placed, draft, all, has_color).join("")
    placed.last() is some(last)
      and last.end == all.size
      and report.text
        == marked
          + "\n\n"
          + source_list.print(report.reviewed.familiar, report.sources)
          + summary(report.reviewed, all.size)
  }

  draft_words = words.split(draft)
  if draft_words.is_empty() { return none }
  ids = known.approved.ids_of(draft, draft_words)
  reviewed = review.of(known.approved, known.graph, ids, min_words)
  quotes =
    reviewed.gaps.map(gap => gap.dropped().map(span => quoting.abridge(known.approved, span)))
  placed = marks.of(reviewed, quotes, draft, draft_words)
  var text = marks.print(placed, draft, draft_words, has_color).join("")
  sources = source_list.of(known.approved, reviewed.familiar, ids)
  text.add("\n\n")
  text.add(source_list.print(reviewed.familiar, sources))
  text.add(summary(reviewed, draft_words.size))
  Report { text, reviewed, quotes, sources }
}

fn summary(reviewed: Review, word_count: Size) -> Text {
  new_words = word_count - reviewed.familiar.sum(passage => passage.length())
  joins = reviewed.gaps.count(gap => gap is :join(_)).with_noun("join", "joins")
  cuts = reviewed.gaps.count(gap => gap is :cut).with_noun("cut", "cuts")
  "⟦{word_count.with_noun("word", "words")}: {new_words} new, {joins}, {cuts}⟧\n"
}
