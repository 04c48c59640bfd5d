// Prints the library's words and names so that they can stand in a report.
import ./library { Library, WordId }
import ./marks { code_point, escape }
import ./spans { Span }

// Words are quoted in full up to the length of a long clause. Of any more than that, only some at
// each end are quoted, and the rest are counted.
pub const max_words = 100
const abridged_words = 12

pub fn abridge(approved: Library, span: Span) -> Text {
  if span.end - span.start <= max_words { return quote(approved, span.start, span.end) }
  (start, end) = (span.start + abridged_words, span.end - abridged_words)
  "{quote(approved, span.start, start)} ⟦{end - start} more⟧ {quote(approved, end, span.end)}"
}

fn quote(approved: Library, start: Int, end: Int) -> Text {
  spell(approved, approved.excerpt(start, end).words)
}

pub fn spell(approved: Library, wording: [WordId]) -> Text {
  escape(wording.map(word => approved.spelling_of(word)).join(" "))
}

pub fn on_one_line(name: Str) -> Text { escape(name).replace("\n", code_point('\n')) }
