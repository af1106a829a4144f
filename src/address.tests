import ./samples { at }

fn spelling(written: Str) -> Text? { parse(written).map(address => address.text()) }

test spelling {
  "/"                                => "/"
  "/a/b"                             => "/a/b"
  "/A/b/"                            => "/A/b/"
  "/a?x=1#top"                       => "/a?x=1#top"
  "/a#top?x=/../"                    => "/a#top?x=/../"
  "/%7ejo/%41"                       => "/~jo/A"
  "/a%2fb%3F"                        => "/a%2Fb%3F"
  "/café menu.pdf"                   => "/caf%C3%A9%20menu.pdf"
  "/100%/%4/%zz"                     => "/100%25/%254/%25zz"
  "/\\evil.example"                  => "/%5Cevil.example"
  "/a//b/./c/../d"                   => "/a/b/d"
  "/a/b/%2E%2e"                      => "/a/"
  "/../../a"                         => "/a"
  "HTTPS://Example.org"              => "https://example.org/"
  "http://example.org:8080?q"        => "http://example.org:8080/?q"
  "https://a.example/05/http://b/c/" => "https://a.example/05/http://b/c/"
  ""                                 => none
  "a/b"                              => none
  "//example.org/a"                  => none
  "https:///a"                       => none
  "https://a b/"                     => none
  "https://uni.example@evil.example" => none
  "javascript://example.org/"        => none
}

test "a visitor's address may start with two slashes, or have bytes that aren't UTF-8" {
  expect parse_local("//a") == at("/a")
  expect parse_local(['/', 0xe9]) == at("/%E9")
  expect parse_local("https://example.org/a") is none
}

test "only a path on our own site has its punctuation unescaped, and only once" {
  for code in 0..256 {
    byte = u8(code)
    escape = "%{code.hex(2).upper_ascii()}"
    is_unreserved = byte.is_letter() or byte.is_digit() or "-._~".has(byte)
    elsewhere: Text = if is_unreserved { "{Char(byte)}" } else { escape }
    in_path: Text = if "!$&'()*+,=:@[]".has(byte) { "{Char(byte)}" } else { elsewhere }

    for written in [escape, escape.lower_ascii()] {
      expect spelling("/a{written}/{written}b?{written}#{written}")
        == "/a{in_path}/{in_path}b?{elsewhere}#{elsewhere}"
      expect spelling("http://a/{written}?{written}") == "http://a/{elsewhere}?{elsewhere}"
      expect spelling("/%25{written[1..]}") == "/%25{written[1..]}"
    }
  }
}

fn spelled_around(before: Str, byte: u8) -> Text? {
  parse(concat([before, [byte], "z"])).map(address => address.text())
}

test "each plain byte is kept or escaped as README.md says, in every part of an address" {
  for code in 0..256 {
    byte = u8(code)
    escape = "%{code.hex(2).upper_ascii()}"
    is_escaped = byte <= ' ' or byte >= 0x7f or "\"<>%".has(byte)
    kept: Text = if is_escaped { escape } else { "{Char(byte)}" }
    for before in ["/a?q", "/a#f", "/a?q#f", "http://a/p", "http://a/?q", "http://a/?q#f#"] {
      expect spelled_around(before, byte) == "{before}{kept}z"
    }

    // A path on our own site has more escapes, and keeps them when its folder leaves the site.
    in_path: Text = if "|\{}^\\`".has(byte) { escape } else { kept }
    expect spelled_around("/old/p", byte) == "/old/p{in_path}z"
    visitor = parse_local(concat(["/old/p", [byte], "z"])) else panic("it starts with a slash")
    expect visitor.moved_to(at("http://a/").as_folder(), 1).text() == "http://a/p{in_path}z"
  }
}

test "a host can't have the marks that only a path, a query or a fragment keeps" {
  expect spelling("http://a{each("|", "\{", "}", "^", "\\", "`", "\\@")}b/") is none
}

// One byte of a page's name, and how it's written. A few have to be escaped to be part of a name.
data PathByte { byte: u8, is_escaped: Bool, is_lowercase: Bool }

fn PathByte.written(self) -> List<u8> {
  if not @is_escaped and not "/;?#%".has(@byte) { return [@byte] }
  escape = "%{Int(@byte).hex(2)}"
  concat([if @is_lowercase { escape.lower_ascii() } else { escape.upper_ascii() }])
}

test "all the spellings of a page are one address" (name: List<PathByte>) {
  written = concat(["/a", name.flat_map(part => part.written())])
  escaped = "/a{name.map(part => "%{Int(part.byte).hex(2)}").join("")}"
  expect parse_local(written) == at(escaped) and parse(written) == at(escaped)
}

table Piece | text: Str {
  slash     | "/"
  dot       | "."
  percent   | "%"
  two       | "2"
  e         | "e"
  f         | "F"
  question  | "?"
  hash      | "#"
  backslash | "\\"
  tab       | "\t"
}

fn join_pieces(pieces: [Piece]) -> Text { pieces.map(piece => piece.text).join("") }

test "an address reads back from its own spelling" (pieces: List<Piece>, is_local: Bool) {
  address = at("{if is_local { "/a" } else { "http://a/" }}{join_pieces(pieces)}")
  expect at(address.text()) == address
}

test "moving a folder to the top never spells another site's address" (pieces: List<Piece>) {
  address = parse_local("/old/{join_pieces(pieces)}") else panic("it starts with a slash")
  landing = address.moved_to(at("/").as_folder(), 1).text()
  expect url.resolve("https://uni.example/", landing) is some(full)
    and full.starts_with("https://uni.example/")
}

test "a folder reads back from its own spelling" (pieces: List<Piece>) {
  folder = at("http://a/{join_pieces(pieces)}").as_folder()
  expect at(folder.text()).as_folder() == folder
}

fn after_move(visited: Str, folder: Str) -> Text {
  at(visited).moved_to(at(folder).as_folder(), 1).text()
}

test after_move {
  "/old/a/b", "/new/"               => "/new/a/b"
  "/old/a/", "/new"                 => "/new/a/"
  "/old/", "/new"                   => "/new/"
  "/old", "/new/"                   => "/new"
  "/old", "/"                       => "/"
  "/old/a", "https://example.org"   => "https://example.org/a"
  "/old/o%27b", "http://a/o%27b"    => "http://a/o%27b/o'b"
  "/old/a?x=1#top", "/new"          => "/new/a?x=1#top"
  "/old/a?x=1#top", "/new?from=old" => "/new/a?from=old#top"
  "/old/a?x=1#top", "/new#moved"    => "/new/a?x=1#moved"
}

fn other_form_of(written: Str) -> Text? {
  page = parse_local(written) else panic("not a path")
  Address { path: try other_form(page.path) }.text()
}

test other_form_of {
  "/"      => none
  "/a/.."  => none
  "/a"     => "/a/"
  "/a/"    => "/a"
  "/a/b//" => "/a/b"
  "/a%2F"  => "/a%2F/"
  "/%2f/"  => "/%2F"
}
