// The brackets and quotation marks that contracts are written with, in any script.
const prose_brackets =
  "()[]\{}‚„⹂༺༻༼༽᚛᚜﴾﴿〈〉《》「」『』【】〔〕\u{301d}\u{301e}\u{301f}（）［］\u{ff5b}\u{ff5d}｢｣"

fn is_prose_bracket(char: Char) -> Bool {
  is_small_or_vertical = char is '\u{fe10}'..='\u{fe6f}'
  is_small_or_vertical or prose_brackets.contains("{char}")
}

test "every character is printed as itself, as a space, or spelled out" {
  set_time_limit(120s)
  for code in 0..=0x10_ffff {
    char = Char.of(u32(code)) else continue
    escaped = escape("{char}")
    if escaped == "{char}" {
      expect code is 9 | 10 | 0x20..=0x7e or code >= 0xa0
      expect code is not 0xad | 0x200b..=0x200f | 0x2028..=0x202e | 0x2060..=0x206f | 0xfeff
      expect code is not 0x2800 | 0xfffc | 0x1_6fe4 | 0x1_d159
      expect unicode.category(char) is not :format
      expect char is not '⟦' | '⟧' | '〚' | '〛'
      if unicode.category(char) is :open_punctuation | :close_punctuation {
        expect is_prose_bracket(char)
      }
    } else if escaped == " " {
      expect char.is_space()
    } else {
      expect escaped.trim_prefix("⟦U+").trim_suffix("⟧").parse_digits(16) == code

      // Ordinary wording stays readable.
      expect not is_prose_bracket(char) and not unicode.is_digit(char)
      expect not unicode.is_letter(char) or unicode.is_default_ignorable(char)
    }
  }
}

test "a text is escaped a character at a time" (text: Text) {
  expect escape(text) == text.char_list().map(char => escape("{char}")).join("")
}
