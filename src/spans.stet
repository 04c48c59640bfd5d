// The one type for a range, which any module can import.

// The items start..end of a list. Most are words, of a draft or of the library's text.
pub data Span { start: Int, end: Int }

pub fn Span.length(self) -> Int { @end - @start }
