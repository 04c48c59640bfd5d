// Puts a review's marks into its draft.
//
// All that's added to the draft is in ⟦ ⟧. A text's own brackets of that kind are escaped, so it
// can't fake a mark or end one early.
import unicode
import ./review { Review }
import ./spans { Span }
import ./words { Word }

// A mark around the draft's words start..end. Only a new or a borrowed one has any, and the rest
// stand between two.
pub data Mark { start: Int, end: Int, kind: Kind }

// Only a redline has the last two.
pub type Kind =
  | new
  | citation(Int)
  | cut
  | join(dropped: Text?)
  | was(Text)
  | borrowed(Int)
  | dropped(lines: Text, quote: Text)

spec fn words_before(reviewed: Review, gap: Int) -> Int {
  reviewed.familiar.get(gap - 1)?.end else 0
}

// The gap has its mark, in its place, and so has the passage before it.
pub spec fn shows(marks: [Mark], reviewed: Review, gap: Int, quote: Text?) -> Bool {
  require 0 <= gap < reviewed.gaps.size

  at = words_before(reviewed, gap)
  (gap == 0 or any mark in marks { mark.start == at and mark.kind is :citation(n) and n == gap })
    and match reviewed.gaps[gap] {
      :unmarked => true
      :cut => any mark in marks { mark.start == at and mark.kind is :cut }
      :join(_) => any mark in marks { mark.start == at and mark.kind is :join(_) }
      :new(wording, _) => are_new(marks, wording.start, wording.end)
        and (quote is none
          or any mark in marks { mark.start == wording.end and mark.kind is :was(_) })
    }
}

spec fn are_new(marks: [Mark], start: Int, end: Int) -> Bool {
  every word in start..end { is_new(marks, word) }
}

spec fn is_new(marks: [Mark], word: Int) -> Bool {
  any mark in marks { mark.kind is :new and mark.start <= word < mark.end }
}

pub spec fn belongs_to(mark: Mark, reviewed: Review, gap: Int, quote: Text?) -> Bool {
  require 0 <= gap < reviewed.gaps.size

  is_in_place = mark.start == mark.end and mark.end == words_before(reviewed, gap)
  match mark.kind {
    :new => reviewed.gaps[gap] is :new(wording, _)
      and wording.start <= mark.start < mark.end <= wording.end
    :citation(number) => is_in_place and number == gap and gap > 0
    :cut => is_in_place and reviewed.gaps[gap] is :cut
    :join(dropped) => is_in_place and reviewed.gaps[gap] is :join(_) and quote == dropped
    :was(dropped) => reviewed.gaps[gap] is :new(wording, _)
      and mark.start == mark.end
      and mark.end == wording.end
      and quote == dropped
    :borrowed(_) | :dropped(_, _) => false
  }
}

// `quotes` has the words that were dropped at each gap.
pub fn of(reviewed: Review, quotes: [Text?], draft: Str, draft_words: [Word]) -> List<Mark> {
  require quotes.size == reviewed.gaps.size

  // No mark is left out, and none is made up.
  claim every gap in 0..reviewed.gaps.size { shows(result, reviewed, gap, quotes[gap]) }
  claim every mark in result {
    any gap in 0..reviewed.gaps.size { belongs_to(mark, reviewed, gap, quotes[gap]) }
  }

  // The last mark is at the draft's end, so that all of the draft gets printed.
  claim if reviewed.ends_at(draft_words.size) {
    result.last() is some(last) and last.end == draft_words.size
  }

  var marks = List<Mark>()
  for next in 0..reviewed.gaps.size {
    more = at_gap(reviewed, next, quotes[next], draft, draft_words)

    marks.append(more)
  }

  marks
}

fn at_gap(
  reviewed: Review,
  gap: Size,
  quote: Text?,
  draft: Str,
  draft_words: [Word],
) -> List<Mark> {
  require gap < reviewed.gaps.size
  claim shows(result, reviewed, gap, quote)
  claim every mark in result { belongs_to(mark, reviewed, gap, quote) }
  claim if gap + 1 == reviewed.gaps.size and reviewed.ends_at(draft_words.size) {
    result.last() is some(last) and last.end == draft_words.size
  }

  at = reviewed.familiar.get(gap - 1)?.end else 0
  var marks = List<Mark>()
  if gap > 0 {
    marks.push(Mark { start: at, end: at, kind: :citation(gap) })
  }

  if reviewed.gaps[gap] is :new(wording, _) {
    marks.append(line_by_line(:new, wording, draft, draft_words))
  }

  if warning_at(reviewed, gap, quote) is some(warning) { marks.push(warning) }
  marks
}

// Returns the gap's CUT, JOIN or WAS, if it has one. `quote` has the words that were dropped there.
pub fn warning_at(reviewed: Review, gap: Size, quote: Text?) -> Mark? {
  at = reviewed.familiar.get(gap - 1)?.end else 0
  match reviewed.gaps[gap] {
    :unmarked => none
    :cut => Mark { start: at, end: at, kind: :cut }
    :join(_) => Mark { start: at, end: at, kind: :join(quote) }
    :new(wording, _) => Mark { start: wording.end, end: wording.end, kind: :was(try quote) }
  }
}

// Marks some wording a line at a time, so that no line of a long new clause can pass for familiar.
pub fn line_by_line(kind: Kind, wording: Span, draft: Str, draft_words: [Word]) -> List<Mark> {
  claim every word in wording.start..wording.end {
    any mark in result { mark.start <= word < mark.end }
  }

  claim every mark in result {
    mark.kind == kind and wording.start <= mark.start < mark.end <= wording.end
  }

  claim if wording.start < wording.end { result.last() is some(last) and last.end == wording.end }

  var marks = List<Mark>(), start = wording.start
  while start < wording.end {
    var end = start + 1
    while end < wording.end and not starts_a_line(draft, draft_words, end) { end += 1 }
    marks.push(Mark { start, end, kind })
    start = end
  }

  marks
}

fn starts_a_line(draft: Str, draft_words: [Word], word: Int) -> Bool {
  draft[draft_words[word - 1].end..draft_words[word].start].has('\n')
}

// Returns the text for each mark, after the part of the draft that leads up to it.
pub fn print(marks: [Mark], draft: Str, draft_words: [Word], has_color: Bool) -> List<Text> {
  // Each goes on from the byte of the draft where the one before it stopped.
  claim result.size == marks.size
  claim every i, mark in marks {
    from = if i == 0 { 0 } else { marks[i - 1].bytes(draft_words).end }
    inside = mark.bytes(draft_words)
    from <= inside.start <= inside.end
      and result[i]
        == shown(draft, from, inside.start)
          + mark.written(shown(draft, inside.start, inside.end), has_color)
  }

  List.filled_by(marks.size, i => {
    from = if i == 0 { 0 } else { marks[i - 1].bytes(draft_words).end }
    inside = marks[i].bytes(draft_words)
    shown(draft, from, inside.start)
      + marks[i].written(shown(draft, inside.start, inside.end), has_color)
  })
}

// Returns the draft from its last mark to its last word.
pub fn print_rest(marks: [Mark], draft: Str, draft_words: [Word]) -> Text {
  claim result == shown(
    draft,
    if marks.is_empty() { 0 } else { marks[marks.size - 1].bytes(draft_words).end },
    draft_words[draft_words.size - 1].end,
  )

  from = if marks.last() is some(last) { last.bytes(draft_words).end } else { 0 }
  shown(draft, from, draft_words[draft_words.size - 1].end)
}

// The bytes of the draft that are in the mark. One with no words follows the word before it.
fn Mark.bytes(self, draft_words: [Word]) -> Span {
  end = if @end == 0 { draft_words[0].start } else { draft_words[@end - 1].end }
  Span { start: if @start < @end { draft_words[@start].start } else { end }, end }
}

// Each kind of mark has a terminal's code for its color.
table color_of(kind: Kind) -> Str {
  :new                         => "1;33"
  :citation(_) or :borrowed(_) => "36"
  :cut or :join(_) or :was(_) or :dropped(_, _) => "1;31"
}

fn Mark.written(self, wording: Str, has_color: Bool) -> Text {
  // It has these words in its brackets, as README.md lists them.
  claim match @kind {
    :new => is_bracketed(result, "NEW: {wording}")
    :citation(number) => is_bracketed(result, "{number}")
    :cut => is_bracketed(result, "CUT")
    :join(none) => is_bracketed(result, "JOIN")
    :join(some(dropped)) => is_bracketed(result, "JOIN, dropped: {dropped}")
    :was(dropped) => is_bracketed(result, "WAS: {dropped}")
    :borrowed(number) => is_bracketed(result, "FROM {number}: {wording}")
    :dropped(lines, quote) => is_bracketed(result, "DROPPED, {lines}: {quote}")
  }

  label: Text = match @kind {
    :new => "NEW: {wording}"
    :citation(number) => "{number}"
    :cut => "CUT"
    :join(none) => "JOIN"
    :join(some(dropped)) => "JOIN, dropped: {dropped}"
    :was(dropped) => "WAS: {dropped}"
    :borrowed(number) => "FROM {number}: {wording}"
    :dropped(lines, quote) => "DROPPED, {lines}: {quote}"
  }

  var before = "", after = ""
  if has_color { (before, after) = ("\u{1b}[{color_of(@kind)}m", "\u{1b}[0m") }
  if @kind is :cut | :join(_) | :was(_) | :dropped(_, _) {
    if @end == 0 { after.push(' ') } else { before.insert(0, " ") }
  }

  bracket(before, label, after)
}

// All that's around the brackets is ASCII, so it has no other mark.
spec fn is_bracketed(text: [u8], label: [u8]) -> Bool {
  opaque

  mark = "⟦".bytes + label + "⟧".bytes
  any at: Size {
    appears_at(text, mark, at) and every i, byte in text { at <= i < at + mark.size or byte < 0x80 }
  }
}

fn bracket(before: Str, label: Str, after: Str) -> Text {
  proved require every byte in before.bytes + after.bytes { byte < 0x80 }
  claim is_bracketed(result, label)

  text = "{before}⟦{label}⟧{after}"
  prove appears_at(text, "⟦".bytes + label.bytes + "⟧".bytes, before.size)
  text
}

fn shown(draft: Str, start: Int, end: Int) -> Text {
  escape(draft[start..end].replace("\r\n", "\n"))
}

const plain_ascii = ascii_set_where(c => c is ' '..='~' | '\n' | '\t')

// Spells out the characters that are invisible or false spaces, that a terminal would obey, or that
// look like a mark's brackets. White space that would move the cursor oddly becomes a plain space.
pub fn escape(text: Str) -> Text {
  var escaped = "", at = 0
  loop {
    end = text.bytes.skip(at, plain_ascii)
    escaped.add(text[at..end])
    (char, size) = text.bytes.decode_char(end) else return escaped
    at = end + size
    if char.is_space() and char.is_unsafe_to_print() {
      escaped.push(' ')
    } else if is_invisible(char)
        or words.is_false_space(char)
        or char.is_unsafe_to_print()
        or could_fake_a_mark(char) {
      escaped.add(code_point(char))
    } else {
      escaped.push_char(char)
    }
  }
}

fn is_invisible(char: Char) -> Bool {
  is_drawn_blank = char is '\u{2800}' | '\u{fffc}' | '\u{16fe4}' | '\u{1d159}'
  is_drawn_blank or unicode.is_default_ignorable(char) or unicode.category(char) is :format
}

// These are the mathematical, ornamental and hollow brackets, which prose doesn't use.
fn could_fake_a_mark(char: Char) -> Bool {
  unicode.category(char) is :open_punctuation | :close_punctuation
    and char is '⁅'..='⸩' | '\u{2e55}'..='\u{2e5c}' | '〖'..='〛' | '｟' | '｠'
}

pub fn code_point(char: Char) -> Text { "⟦{code_name(char)}⟧" }

pub fn code_name(char: Char) -> Text { "U+{Int(char).hex(4).upper_ascii()}" }
