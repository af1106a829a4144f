import /src/samples { at }

test "only a path on our own site has its punctuation unescaped, and only once" {
  for code in 0..256 {
    byte = u8(code)
    escape = "%{code.hex(2).upper_ascii()}"
    is_unreserved = byte.is_letter() or byte.is_digit() or "-._~".has(byte)
    elsewhere: Text = if is_unreserved { "{Char(byte)}" } else { escape }
    in_path: Text = if "!$&'()*+,=:@[]".has(byte) { "{Char(byte)}" } else { elsewhere }

    for written in [escape, escape.lower_ascii()] {
      expect spelling("/a{written}/{written}b?{written}#{written}")
        == "/a{in_path}/{in_path}b?{elsewhere}#{elsewhere}"
      expect spelling("http://a/{written}?{written}") == "http://a/{elsewhere}?{elsewhere}"
      expect spelling("/%25{written[1..]}") == "/%25{written[1..]}"
    }
  }
}

fn spelled_around(before: Str, byte: u8) -> Text? {
  parse(concat([before, [byte], "z"])).map(address => address.text())
}

test "each plain byte is kept or escaped as README.md says, in every part of an address" {
  for code in 0..256 {
    byte = u8(code)
    escape = "%{code.hex(2).upper_ascii()}"
    is_escaped = byte <= ' ' or byte >= 0x7f or "\"<>%".has(byte)
    kept: Text = if is_escaped { escape } else { "{Char(byte)}" }
    for before in ["/a?q", "/a#f", "/a?q#f", "http://a/p", "http://a/?q", "http://a/?q#f#"] {
      expect spelled_around(before, byte) == "{before}{kept}z"
    }

    // A path on our own site has more escapes, and keeps them when its folder leaves the site.
    in_path: Text = if "|\{}^\\`".has(byte) { escape } else { kept }
    expect spelled_around("/old/p", byte) == "/old/p{in_path}z"
    visitor = parse_local(concat(["/old/p", [byte], "z"])) else panic("it starts with a slash")
    expect visitor.moved_to(at("http://a/").as_folder(), 1).text() == "http://a/p{in_path}z"
  }
}

// One byte of a page's name, and how it's written. A few have to be escaped to be part of a name.
data PathByte { byte: u8, is_escaped: Bool, is_lowercase: Bool }

fn PathByte.written(self) -> List<u8> {
  if not @is_escaped and not "/;?#%".has(@byte) { return [@byte] }
  escape = "%{Int(@byte).hex(2)}"
  concat([if @is_lowercase { escape.lower_ascii() } else { escape.upper_ascii() }])
}

test "all the spellings of a page are one address" (name: List<PathByte>) {
  written = concat(["/a", name.flat_map(part => part.written())])
  escaped = "/a{name.map(part => "%{Int(part.byte).hex(2)}").join("")}"
  expect parse_local(written) == at(escaped) and parse(written) == at(escaped)
}
