// Splits text into words. A word is whatever stands between white space, with its case and its
// punctuation, so that no sign, digit or decimal point can change unnoticed.
import masks

// The bytes start..end of a text.
pub data Word { start: Size, end: Size }

pub spec fn Word.spelling(self, text: [u8]) -> [u8] {
  if @start <= @end <= text.size { text[@start..@end] } else { [] }
}

const batch_bounds = 512

// Passes the words to `visit` a batch at a time, as each one's start and then its end. For each
// line that has a word, `visit_line` gets its number from 1, and how many words are before it.
pub inline fn scan<E>(text: Str, visit: fn([Size]) fails E, visit_line: fn(Size, Size) fails E) {
  var bounds: [Size; batch_bounds + 80] = [0; batch_bounds + 80]
  var count = 0, visited = 0, line = 1, line_start = 0
  var last_space: u64 = 1, spilled_spaces: u64 = 0, padded = [u8(' '); 64]
  for at in 0..text.size + 1 by 64 {
    if at + 64 > text.size { padded[..text.size - at].copy_from(text.bytes[at..]) }
    block = if at + 64 > text.size { padded[..] } else { text.bytes[at..at + 64] }
    var spaces = masks.bitmask_x64(k => is_ascii_space(block[k]))
    spaces |= replace(edit spilled_spaces, 0)
    var leads = masks.bitmask_x64(k => may_start_wide_space(block[k]))
    while leads != 0 {
      k = leads.trailing_zeros()
      wide = wide_space_bits(text.bytes, at + k)
      spaces |= wide <<% k
      spilled_spaces = (wide >> 1) >> (63 - k)
      leads &= leads - 1
    }

    var changes = spaces ^ ((spaces <<% 1) | last_space)
    last_space = spaces >> 63
    var line_ends = masks.bitmask_x64(k => block[k] == '\n')
    while line_ends != 0 {
      ended = visited + (count + (changes & (line_ends ^ (line_ends - 1))).count_ones()) / 2
      if ended > line_start { visit_line(line, line_start) }
      (line, line_start) = (line + 1, ended)
      line_ends &= line_ends - 1
    }

    // Most blocks have under 24 bounds, and writing that many anyway saves a branch.
    edit unwritten = bounds[count..count + 64]
    count += changes.count_ones()
    for k in 0..24 {
      unwritten[k] = at + changes.trailing_zeros()
      changes &= changes -% 1
    }

    for k in 24..24 + changes.count_ones() {
      unwritten[k] = at + changes.trailing_zeros()
      changes &= changes -% 1
    }

    if count >= batch_bounds or at + 64 > text.size {
      visit(bounds[..count - count % 2])
      visited += count / 2
      bounds[0] = bounds[count - count % 2]
      count %= 2
    }
  }

  if visited > line_start { visit_line(line, line_start) }
}

pub simd fn split(text: Str) -> List<Word> {
  var found = List<Word>()
  found.reserve(text.size / 5)
  scan(
    text,
    bounds => {
      for i in 0..bounds.size by 2 { found.push(Word { start: bounds[i], end: bounds[i + 1] }) }
    },
    (_, _) => {},
  )

  found
}

// Unicode calls these white space, but they're part of a word. A hair space is too thin to see, and
// many fonts draw the Ogham space as a dash.
pub fn is_false_space(char: Char) -> Bool { char is '\u{200a}' | '\u{1680}' }

// The five bytes from a tab to a CR are white space too. Like the next test, this has no branch, so
// that it can be made on 64 bytes at once.
inline fn is_ascii_space(byte: u8) -> Bool { (byte == ' ') | (byte -% '\t' < 5) }

// In UTF-8, all other white space begins with C2 (U+0085 and U+00A0), E1 (U+1680), E2 (U+2000 to
// U+205F) or E3 (U+3000). So only the characters with those lead bytes have to be decoded.
inline fn may_start_wide_space(byte: u8) -> Bool { (byte == 0xc2) | (byte -% 0xe1 < 3) }

// Returns a bit for each byte of the white space character that starts here, if one does.
fn wide_space_bits(bytes: [u8], at: Size) -> u64 {
  if bytes.decode_char(at) is some((char, size)) and char.is_space() and not is_false_space(char) {
    (u64(1) << size) - 1
  } else {
    0
  }
}
