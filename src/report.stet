// Prints a draft with its marks, line for line, and then the sources of its familiar passages.
//
// All that's added to the draft is in ⟦ ⟧. A text's own brackets of that kind are escaped, so it
// can't fake a mark or end one early.
import unicode
import ./index { Index }
import ./library { Library, WordId, boundary }
import ./passages { MinWords, Passage }
import ./review { Review, Span }
import ./storage
import ./words { Word }

pub data Report { text: Text, reviewed: Review }

// Dropped words are quoted in full up to the length of a long clause. Of any more than that, only
// some at each end are quoted, and the rest are counted.
const max_quoted_words = 100
const abridged_words = 12

// Each kind of mark has a terminal's code for its color.
table Style | code: Str {
  new       | "1;33"
  warning   | "1;31"
  citation  | "36"
}

type Printer {
  approved: read Library,
  reviewed: read Review,
  draft: Str,
  draft_words: [Word],
  has_color: Bool,
  printed: Size = 0,  // how many bytes of the draft are in `out`
  out: Text = "",
}

// Returns none if the draft has no words.
pub fn of(known: Index, draft: Str, min_words: MinWords, has_color: Bool = false) -> Report? {
  claim never uses files except [storage.Storage.read_rows, storage.Storage.reopened]
  spec approved = known.approved
  spec all = words.split(draft)
  claim if succeeds { (result is none) == all.is_empty() }

  // Each familiar passage is long enough, and one document has its very words at its source.
  claim if succeeds and result is some(report) and approved.is_unchanged() {
    every passage in report.reviewed.familiar {
      passage.start + min_words <= passage.end <= all.size
        and approved.has_wording(passage.source, draft, all[passage.start..passage.end])
    }
  }

  // No change is ignored: a draft without a mark is a whole approved document.
  claim if succeeds and result is some(report) and approved.is_unchanged() {
    if report.reviewed.is_unmarked() { approved.has_document(draft, all) }
  }

  draft_words = words.split(draft)
  if draft_words.is_empty() { return none }
  ids = known.approved.ids_of(draft, draft_words)
  reviewed = review.of(known.approved, known.graph, ids, min_words)

  var printer = Printer { approved: known.approved, reviewed, draft, draft_words, has_color }
  printer.out.reserve(2 * draft.size)
  printer.print_draft()
  printer.print_sources()
  printer.print_summary()
  Report { text: take printer.out, reviewed }
}

fn Printer.print_draft(edit self) {
  reviewed = @reviewed
  @copy_up_to(@draft_words[0].start)
  for i, gap in reviewed.gaps {
    match gap {
      :unmarked => {}
      :cut if i == 0 => @out.add("{@mark(:warning, "CUT")} ")
      :cut => @out.add(" {@mark(:warning, "CUT")}")
      :join(none) => @out.add(" {@mark(:warning, "JOIN")}")
      :join(some(dropped)) => @out.add(" {@mark(:warning, "JOIN, dropped: {@abridge(dropped)}")}")
      :new(wording, dropped) => {
        @print_new(wording)
        if dropped is some(span) { @out.add(" {@mark(:warning, "WAS: {@abridge(span)}")}") }
      }
    }

    if reviewed.familiar.get(i) is some(passage) {
      @copy_up_to(@draft_words[passage.end - 1].end)
      @out.add(@mark(:citation, "{i + 1}"))
    }
  }

  @out.add("\n\n")
}

// Each line gets a mark of its own, so that no line of a long new clause can pass for familiar.
fn Printer.print_new(edit self, wording: Span) {
  new_words = @draft_words[wording.start..wording.end]
  var first = 0
  for i, word in new_words {
    if new_words.get(i + 1) is some(next) and not @draft[word.end..next.start].has('\n') {
      continue
    }

    @copy_up_to(new_words[first].start)
    shown = @take_up_to(word.end)
    @out.add(@mark(:new, "NEW: {shown}"))
    first = i + 1
  }
}

fn Printer.mark(self, style: Style, label: Str) -> Text {
  if @has_color { "\u{1b}[{style.code}m⟦{label}⟧\u{1b}[0m" } else { "⟦{label}⟧" }
}

fn Printer.copy_up_to(edit self, end: Size) {
  shown = @take_up_to(end)
  @out.add(shown)
}

// Returns the next part of the draft, ready to print.
fn Printer.take_up_to(edit self, end: Size) -> Text {
  start = replace(edit @printed, end)
  escape(@draft[start..end].replace("\r\n", "\n"))
}

fn Printer.print_sources(edit self) {
  familiar = @reviewed.familiar
  sources = @approved.map_each(familiar.size, (own, i) => describe_source(own, familiar[i]))
  for i, source in sources { @out.add("⟦{i + 1}⟧ {source}") }
  if not sources.is_empty() { @out.add("\n") }
}

// Quoting the words on each side shows one that was dropped next to any kind of mark.
fn describe_source(approved: Library, passage: Passage) -> Text {
  cited = approved.cite(passage.source, passage.source_end())
  var out = escape(cited.document).replace("\n", code_point('\n'))
  out.add(":{cited.first_line}")
  if cited.last_line != cited.first_line { out.add("-{cited.last_line}") }
  out.add(", {passage.length().with_noun("word", "words")}\n")

  earlier = passage.excerpt.words[..passage.source - passage.excerpt.start]
  later = passage.excerpt.words[earlier.size + passage.length()..]
  before = earlier[(earlier.find_last(boundary) else -1) + 1..]
  after = later[..later.find(boundary) else later.size]
  if not before.is_empty() { out.add("      before it: {spell(approved, before)}\n") }
  if not after.is_empty() { out.add("      after it: {spell(approved, after)}\n") }
  out
}

fn Printer.print_summary(edit self) {
  total = @draft_words.size.with_noun("word", "words")
  new_words = @draft_words.size - @reviewed.familiar.sum(passage => passage.length())
  joins = @reviewed.gaps.count(gap => gap is :join(_)).with_noun("join", "joins")
  cuts = @reviewed.gaps.count(gap => gap is :cut).with_noun("cut", "cuts")
  @out.add("⟦{total}: {new_words} new, {joins}, {cuts}⟧\n")
}

fn Printer.abridge(self, span: Span) -> Text {
  if span.end - span.start <= max_quoted_words { return @quote(span.start, span.end) }
  (start, end) = (span.start + abridged_words, span.end - abridged_words)
  "{@quote(span.start, start)} ⟦{end - start} more⟧ {@quote(end, span.end)}"
}

fn Printer.quote(self, start: Int, end: Int) -> Text {
  spell(@approved, @approved.excerpt(start, end).words)
}

fn spell(approved: Library, wording: [WordId]) -> Text {
  escape(wording.map(word => approved.spelling_of(word)).join(" "))
}

const plain_ascii = ascii_set_where(c => c is ' '..='~' | '\n' | '\t')

// Spells out the characters that are invisible, that a terminal would obey, or that look like a
// mark's brackets. White space that would move the cursor oddly becomes a plain space.
fn escape(text: Str) -> Text {
  var escaped = "", at = 0
  loop {
    end = text.bytes.skip(at, plain_ascii)
    escaped.add(text[at..end])
    (char, size) = text.bytes.decode_char(end) else return escaped
    at = end + size
    if char.is_space() and char.is_unsafe_to_print() {
      escaped.push(' ')
    } else if char is '⟦' | '⟧' | '〚' | '〛'
        or char.is_unsafe_to_print()
        or unicode.is_default_ignorable(char) {
      escaped.add(code_point(char))
    } else {
      escaped.push_char(char)
    }
  }
}

fn code_point(char: Char) -> Text { "⟦U+{Int(char).hex(4).upper_ascii()}⟧" }
