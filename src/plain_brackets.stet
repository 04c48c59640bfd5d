// Rewrites a finished report with [[ and ]] in place of ⟦ and ⟧.
//
// Every ⟦ and ⟧ in a report is its own, since a text's are spelled out. A text's square brackets
// aren't, so those that could now fake a mark or end one early are spelled out here.
import unicode
import ./marks

// `touches_previous` says that a reader would see no gap between it and the bracket before it.
data Bracket { char: Char, start: Size, end: Size, touches_previous: Bool }

fn Bracket.opens(self) -> Bool { @char is '⟦' | '[' | '［' }

fn Bracket.is_of_a_mark(self) -> Bool { @char is '⟦' | '⟧' }

pub fn rewrite(report: Str) -> Text {
  brackets = find(report)
  var text = "", from = 0
  for i, bracket in brackets {
    text.add(report[from..bracket.start])
    text.add(printed(bracket.char, is_spelled_out(brackets, i)))
    from = bracket.end
  }

  text.add(report[from..])
  text
}

fn printed(char: Char, is_spelled: Bool) -> Text {
  match char {
    '⟦' => "[["
    '⟧' => "]]"
    else => if is_spelled { "[[{marks.code_name(char)}]]" } else { "{char}" }
  }
}

fn is_spelled_out(brackets: [Bracket], i: Int) -> Bool {
  if is_doubled(brackets, i) { return true }

  // If one half of a [] is spelled out, the other would run into the brackets around that.
  faced = if brackets[i].opens() { i + 1 } else { i - 1 }
  touch(brackets, min(i, faced)) and is_doubled(brackets, faced)
}

// Says whether it's a text's bracket, and touches another that faces the same way.
fn is_doubled(brackets: [Bracket], i: Int) -> Bool {
  not brackets[i].is_of_a_mark() and (are_a_double(brackets, i - 1) or are_a_double(brackets, i))
}

fn are_a_double(brackets: [Bracket], first: Int) -> Bool {
  touch(brackets, first) and brackets[first].opens() == brackets[first + 1].opens()
}

fn touch(brackets: [Bracket], first: Int) -> Bool {
  0 <= first < brackets.size - 1 and brackets[first + 1].touches_previous
}

const other_ascii = ascii_set_where(c => c is not '[' | ']' | '\u{1b}')

fn find(report: Str) -> List<Bracket> {
  var brackets = List<Bracket>(), at = 0, touches_previous = false
  loop {
    start = report.bytes.skip(at, other_ascii)
    if start > at { touches_previous = false }
    (char, size) = report.bytes.decode_char(start) else return brackets
    at = start + size
    if char is '⟦' | '⟧' | '[' | ']' | '［' | '］' {
      brackets.push(Bracket { char, start, end: at, touches_previous })
      touches_previous = true
    } else if char == '\u{1b}' {
      // A text's ESC is spelled out, so this one begins a color's code, whose [ isn't seen.
      at += 1 + (report.bytes[at..].find('m') else panic("a color's code has no end"))
    } else if not leaves_no_gap(char) {
      touches_previous = false
    }
  }
}

fn leaves_no_gap(char: Char) -> Bool {
  is_thin_space = char is '\u{2006}' | '\u{2009}' | '\u{200a}' | '\u{202f}' | '\u{205f}'
  is_thin_space or unicode.category(char) is :nonspacing_mark | :enclosing_mark
}
