// Rewrites a finished report with [[ and ]] in place of ⟦ and ⟧.
//
// Every ⟦ and ⟧ in a report is its own, since a text's are spelled out. A text's square brackets
// aren't, so those that could now fake a mark or end one early are spelled out here. One that only
// touches the end of its mark is kept apart from that by a space.
import unicode
import ./marks

// `touches_previous` says that a reader would see no gap between it and the bracket before it.
data Bracket { char: Char, start: Size, end: Size, touches_previous: Bool }

fn Bracket.opens(self) -> Bool { @char is '⟦' | '[' | '［' }

fn Bracket.is_of_a_mark(self) -> Bool { @char is '⟦' | '⟧' }

spec fn end_of_first(brackets: [Bracket], count: Int) -> Int { brackets.get(count - 1)?.end else 0 }

// The first `count` brackets as they're printed, each after the report's text that leads up to it.
spec fn rewritten(report: [u8], brackets: [Bracket], count: Int) -> [u8] {
  last = brackets.get(count - 1) else return []
  before = report.slice(end_of_first(brackets, count - 1), last.start) else return []
  rewritten(report, brackets, count - 1)
    + before
    + space_before(brackets, count - 1).bytes
    + printed(last.char, is_spelled_out(brackets, count - 1)).bytes
}

pub fn rewrite(report: Str) -> Text {
  // It's all of the report, in order, with only its brackets printed differently, and
  // perhaps after a space.
  spec found = find(report)
  claim result.bytes
    == rewritten(report, found, found.size) + report.bytes[end_of_first(found, found.size)..]

  brackets = find(report)
  var text = "", from = 0
  for i, bracket in brackets {
    invariant from == end_of_first(brackets, i) and text.bytes == rewritten(report, brackets, i)

    text.add(report[from..bracket.start])
    text.add(space_before(brackets, i))
    text.add(printed(bracket.char, is_spelled_out(brackets, i)))
    from = bracket.end
  }

  text.add(report[from..])
  text
}

fn printed(char: Char, is_spelled: Bool) -> Text {
  claim if char == '⟦' { result == "[[" }
  claim if char == '⟧' { result == "]]" }
  claim if char is not '⟦' | '⟧' and not is_spelled { result == "{char}" }

  match char {
    '⟦' => "[["
    '⟧' => "]]"
    else => if is_spelled { "[[{marks.code_name(char)}]]" } else { "{char}" }
  }
}

// What's spelled out begins with [[ and ends with ]], so it can run into a bracket on either side.
spec fn run_together(first: Bracket, second: Bracket, are_spelled: (Bool, Bool)) -> Bool {
  ends_by_opening = first.char is '⟦' | '[' | '［' and not are_spelled.0
  begins_by_opening = second.char is '⟦' | '[' | '［' or are_spelled.1
  second.touches_previous and ends_by_opening == begins_by_opening
}

// No text's bracket that's left as it is runs into another, so none is part of a [[ or a ]].
pub proof fn none_is_faked(brackets: [Bracket], i: Int) {
  require 0 <= i < brackets.size - 1

  spec are_spelled = (is_spelled_out(brackets, i), is_spelled_out(brackets, i + 1))
  claim if run_together(brackets[i], brackets[i + 1], are_spelled)
      and space_before(brackets, i + 1) != " " {
    (are_spelled.0 or brackets[i].char is '⟦' | '⟧')
      and (are_spelled.1 or brackets[i + 1].char is '⟦' | '⟧')
  }
}

// A bracket is spelled out only if it would otherwise run into one of its neighbors.
pub proof fn none_is_spelled_needlessly(brackets: [Bracket], i: Int) {
  require 0 <= i < brackets.size
  claim if is_spelled_out(brackets, i) {
    (i > 0 and run_together(brackets[i - 1], brackets[i], (is_spelled_out(brackets, i - 1), false)))
      or (i + 1 < brackets.size
        and run_together(brackets[i], brackets[i + 1], (false, is_spelled_out(brackets, i + 1))))
      or (i > 0 and run_together(brackets[i - 1], brackets[i], (false, false)))
      or (i + 1 < brackets.size and run_together(brackets[i], brackets[i + 1], (false, false)))
  }
}

// The end of a mark doesn't change how any bracket before it is printed. So a placeholder or a name
// that ends a mark reads as it does by itself.
pub proof fn none_is_spelled_for_a_marks_end(brackets: [Bracket], i: Int, end: Int) {
  require 0 <= i < end < brackets.size, brackets[end].char == '⟧'
  claim is_spelled_out(brackets, i) == is_spelled_out(brackets[..end], i)
}

// Nothing is added but a space, and only where a text's bracket would run into the end of its mark.
pub proof fn none_is_spaced_needlessly(brackets: [Bracket], i: Int) {
  require 0 <= i < brackets.size
  claim if space_before(brackets, i) != "" {
    space_before(brackets, i) == " "
      and i > 0
      and brackets[i].char == '⟧'
      and brackets[i - 1].char is not '⟦' | '⟧'
      and not is_spelled_out(brackets, i - 1)
      and run_together(brackets[i - 1], brackets[i], (false, false))
  }
}

// How a bracket meets the one before it.
type Contact =
  | harmless
  | double       // They face the same way, and so could pass for a mark's.
  | end_of_mark  // They're a double too, but a space can part these without changing any word.
  | empty_pair   // If one half of a [] were spelled out, the other would run into that.

inline fn contact_before(brackets: [Bracket], i: Int) -> Contact {
  if not (0 < i < brackets.size and brackets[i].touches_previous) { return :harmless }
  (first, second) = (brackets[i - 1], brackets[i])
  if first.opens() == second.opens() {
    if second.char == '⟧' and first.char != '⟧' { :end_of_mark } else { :double }
  } else if first.char is '[' | '［' and second.char != '⟧' {
    :empty_pair
  } else {
    :harmless
  }
}

// A text's bracket is spelled out if it's in a double, or in an empty pair whose other half is.
inline fn is_spelled_out(brackets: [Bracket], i: Int) -> Bool {
  if brackets[i].is_of_a_mark() { return false }
  before = contact_before(brackets, i)
  if before is :double { return true }
  after = contact_before(brackets, i + 1)
  after is :double
    or (before is :empty_pair and contact_before(brackets, i - 1) is :double)
    or (after is :empty_pair and contact_before(brackets, i + 2) is :double)
}

// The end of a mark gets a space, unless the bracket that touches it is spelled out anyway.
inline fn space_before(brackets: [Bracket], i: Int) -> Str {
  is_touched = brackets[i].char == '⟧' and contact_before(brackets, i) is :end_of_mark
  if is_touched and not is_spelled_out(brackets, i - 1) { " " } else { "" }
}

const other_ascii = ascii_set_where(c => c is not '[' | ']' | '\u{1b}')

fn find(report: Str) -> List<Bracket> {
  // Each is a bracket that the report has at that very place.
  claim every bracket in result {
    bracket.char is '⟦' | '⟧' | '[' | ']' | '［' | '］'
      and report.bytes.decode_char(bracket.start) is some((char, size))
      and char == bracket.char
      and bracket.end == bracket.start + size
  }

  var brackets = List<Bracket>(), at = 0, touches_previous = false
  loop {
    start = report.bytes.skip(at, other_ascii)
    if start > at { touches_previous = false }
    (char, size) = report.bytes.decode_char(start) else return brackets
    at = start + size
    if char is '⟦' | '⟧' | '[' | ']' | '［' | '］' {
      brackets.push(Bracket { char, start, end: at, touches_previous })
      touches_previous = true
    } else if char == '\u{1b}' {
      // A text's ESC is spelled out, so this one begins a color's code, whose [ isn't seen.
      at += 1 + (report.bytes[at..].find('m') else panic("a color's code has no end"))
    } else if not leaves_no_gap(char) {
      touches_previous = false
    }
  }
}

fn leaves_no_gap(char: Char) -> Bool {
  is_thin_space = char is '\u{2006}' | '\u{2009}' | '\u{202f}' | '\u{205f}'
  is_thin_space or unicode.category(char) is :nonspacing_mark | :enclosing_mark
}
