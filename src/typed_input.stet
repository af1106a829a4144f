// Cleans and vets a cell or an address that a person typed or pasted, before it's parsed.
import unicode

// Drops what can't be seen around the text. Pasted text often brings some along, and it would
// otherwise be taken for part of a path.
pub fn trim(text: Str) -> Str { unicode.trim_where(text, is_padding) }

// An address from an old log may not be UTF-8, and then only its ASCII spaces can be recognized.
pub fn trim_bytes(written: [u8]) -> [u8] {
  if written.utf8() is some(text) { trim(text).bytes } else { written.trim() }
}

fn is_padding(c: Char) -> Bool {
  is_zero_width = c is '\u{200b}' | '\u{2060}' | '\u{feff}'

  // These are all that Unicode lists as Bidi_Control.
  is_direction_mark =
    c is '\u{61c}' | '\u{200e}' | '\u{200f}' | '\u{202a}'..='\u{202e}' | '\u{2066}'..='\u{2069}'
  c.is_space() or is_zero_width or is_direction_mark
}

// Parsing would escape a line break or a tab, but in what a person supplies, one means that a
// second address or another column has been run together with the first. A byte that isn't part of
// any UTF-8 character, as in an old log, doesn't count as one.
pub fn has_control_char(written: [u8]) -> Bool {
  if written.all(byte => byte is ' '..='~') { return false }  // Most addresses need no decoding.
  text = written.utf8_lossy()
  text.has_controls() or text.contains("\u{2028}") or text.contains("\u{2029}")
}

pub const control_char_complaint = "has a line break, a tab or another control character in it"
