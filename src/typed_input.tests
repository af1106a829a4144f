import ./samples { chars_with, control_chars }

test "just Unicode's spaces and direction controls, and the zero-width spaces, are dropped" {
  var dropped = Set<Char>()
  for code in u32(0)..=0x10ffff {
    if Char.of(code) is some(c) and trim("{c}/a{c}") == "/a" { dropped.add(c) }
  }

  zero_width = ['\u{200b}', '\u{2060}', '\u{feff}']
  expect dropped == Set.of(chars_with("White_Space") + chars_with("Bidi_Control") + zero_width)
}

test "only Unicode's control characters and line breaks count as such" {
  var found = Set<Char>()
  for code in u32(0)..=0x10ffff {
    if Char.of(code) is some(c) and has_control_char("/a{c}b") { found.add(c) }
  }

  expect found == Set.of(control_chars())
}

// The bytes that those characters have in UTF-8, and some that are near them.
const near_controls: List<u8> = [
  'a', 0x80, 0x85, 0x92, 0x9f, 0xa0, 0xa8, 0xa9, 0xc2, 0xc3, 0xe2, 0xf0, 0xff,
]

test "bytes that aren't UTF-8 neither hide a control character nor make one" (picks: List<u8>) {
  written = picks.map(pick => near_controls[Int(pick) % near_controls.size])
  expect has_control_char(written) == control_chars().any(c => written.contains("{c}"))
}
