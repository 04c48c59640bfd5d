// Splits text into words. A word is whatever stands between white space, with its case and its
// punctuation, so that no sign, digit or decimal point can change unnoticed.

// The bytes start..end of a text, and the line that they're on, counting from 1.
pub data Word { start: Size, end: Size, line: Size }

const visible_ascii = ascii_set_where(c => c is '!'..='~')

pub inline fn for_each<E>(text: Str, visit: fn(Word) fails E) {
  var at = 0, line = 1
  while at < text.size {
    space = space_size(text.bytes, at)
    if space > 0 {
      line += Int(text[at] == '\n')
      at += space
    } else {
      end = word_end(text.bytes, at)
      visit(Word { start: at, end, line })
      at = end
    }
  }
}

pub fn split(text: Str) -> List<Word> {
  var found = List<Word>()
  for_each(text, word => found.push(word))
  found
}

fn word_end(bytes: [u8], start: Size) -> Size {
  var end = bytes.skip(start, visible_ascii)
  while end < bytes.size and space_size(bytes, end) == 0 {
    end = bytes.skip(end + 1, visible_ascii)
  }

  end
}

// Returns the size of the white space character that starts at this byte, or 0 if none does.
inline fn space_size(bytes: [u8], at: Size) -> Size {
  if bytes[at] < 0x80 { return Int(bytes[at] is ' ' | '\t'..='\r') }
  if bytes.decode_char(at) is some((char, size)) and char.is_space() { size } else { 0 }
}
