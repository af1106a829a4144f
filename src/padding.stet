// Drops what can't be seen around a cell or an address. Pasted text often brings some along, and it
// would otherwise be taken for part of a path.
import unicode

pub fn trim(text: Str) -> Str { unicode.trim_where(text, is_padding) }

// An address from an old log may not be UTF-8, and then only its ASCII spaces can be recognized.
pub fn trim_bytes(written: [u8]) -> [u8] {
  if written.utf8() is some(text) { trim(text).bytes } else { written.trim() }
}

fn is_padding(c: Char) -> Bool {
  is_zero_width = c is '\u{200b}' | '\u{2060}' | '\u{feff}'

  // These are all that Unicode lists as Bidi_Control.
  is_direction_mark =
    c is '\u{61c}' | '\u{200e}' | '\u{200f}' | '\u{202a}'..='\u{202e}' | '\u{2066}'..='\u{2069}'
  c.is_space() or is_zero_width or is_direction_mark
}
