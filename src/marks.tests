test "every character is printed as itself, as a space, or spelled out" {
  set_time_limit(120s)
  for code in 0..=0x10_ffff {
    char = Char.of(u32(code)) else continue
    escaped = escape("{char}")
    if escaped == "{char}" {
      expect code is 9 | 10 | 0x20..=0x7e or code >= 0xa0
      expect code is not 0xad | 0x200b..=0x200f | 0x2028..=0x202e | 0x2060..=0x206f | 0xfeff
      expect char is not '⟦' | '⟧' | '〚' | '〛'
    } else if escaped == " " {
      expect char.is_space()
    } else {
      expect escaped.trim_prefix("⟦U+").trim_suffix("⟧").parse_digits(16) == code
    }
  }
}

test "a text is escaped a character at a time" (text: Text) {
  expect escape(text) == text.char_list().map(char => escape("{char}")).join("")
}
