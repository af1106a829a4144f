import ./samples { chars_with }

test "just Unicode's spaces and direction controls, and the zero-width spaces, are dropped" {
  var dropped = Set<Char>()
  for code in u32(0)..=0x10ffff {
    if Char.of(code) is some(c) and trim("{c}/a{c}") == "/a" { dropped.add(c) }
  }

  zero_width = ['\u{200b}', '\u{2060}', '\u{feff}']
  expect dropped == Set.of(chars_with("White_Space") + chars_with("Bidi_Control") + zero_width)
}
