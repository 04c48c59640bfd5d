// Chooses the approved document that a draft is redlined against.
import ./coverage
import ./library { Library, WordId, boundary, unknown }
import ./passages { MinWords }
import ./plain_brackets
import ./quoting { on_one_line }
import ./storage { Unreadable }

// A whole document, whose words the library's text has from position `start` on.
pub data Base { name: Text, start: Size, words: List<WordId> }

pub spec fn Base.is_document_of(self, approved: Library) -> Bool {
  approved.word(@start - 1) == Int(boundary)
    and approved.word(@start + @words.size) == Int(boundary)
    and every i, word in @words {
      approved.word(@start + i) == Int(word) and word != boundary and word != unknown
    }
}

pub type NoBase = unknown_name(Text) | nothing_covered

pub fn choose(approved: Library, draft: [WordId], min_words: MinWords, against: Str?) -> Base {
  claim if succeeds and approved.is_unchanged() { result.is_document_of(approved) }

  document = match against {
    some(name) => named(approved, name)
    none => same_as(approved, draft) else most_covering(approved, draft, min_words)
  }

  read_document(approved, document)
}

// A name as it's cited comes before one as the file had it, since citations spell some characters
// out. They also print others as spaces, so a name that matches both ways comes first of all. One
// that was copied from a report with plain brackets comes last.
fn named(approved: Library, wanted: Str) -> Int {
  var best = (false, false, false), chosen: Int? = none
  for document in 0..approved.document_count() {
    name = approved.name_of(document)
    cited = on_one_line(name)
    fit = (cited == wanted, name == wanted, plain_brackets.rewrite(cited) == wanted)
    if fit > best { (best, chosen) = (fit, document) }
  }

  chosen else fail NoBase.unknown_name(wanted)
}

fn same_as(approved: Library, draft: [WordId]) -> Int? {
  for document in 0..approved.document_count() {
    span = approved.span_of(document)
    if span.length() == draft.size and approved.has_at(span.start, draft) { return document }
  }

  none
}

fn most_covering(approved: Library, draft: [WordId], min_words: MinWords) -> Int {
  covered = coverage.by_document(approved, draft, min_words)
  candidates =
    List.filled_by(covered.size, document => document).filter(document => covered[document] > 0)
  candidates.min_by(document => {
    (-covered[document], (approved.span_of(document).length() - draft.size).abs(), document)
  }) else fail NoBase.nothing_covered
}

fn read_document(approved: Library, document: Int) -> Base {
  claim if succeeds and approved.is_unchanged() { result.is_document_of(approved) }

  span = approved.span_of(document)
  words = approved.excerpt(span.start, span.end).words
  is_whole =
    approved.has_boundary_at(span.start - 1) and approved.has_boundary_at(span.start + words.size)
  if not is_whole or words.has(boundary) { fail Unreadable.damaged }
  Base { name: approved.name_of(document), start: span.start, words }
}
