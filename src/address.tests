fn spelling(written: Str) -> Text? { parse(written).map(address => address.text()) }

fn at(written: Str) -> Address { parse(written) else panic("not an address") }

test spelling {
  "/"                                => "/"
  "/a/b"                             => "/a/b"
  "/A/b/"                            => "/A/b/"
  "/a?x=1#top"                       => "/a?x=1#top"
  "/a#top?x=/../"                    => "/a#top?x=/../"
  "/%7ejo/%41"                       => "/~jo/A"
  "/a%2fb%3F"                        => "/a%2Fb%3F"
  "/café menu.pdf"                   => "/caf%C3%A9%20menu.pdf"
  "/100%/%4/%zz"                     => "/100%25/%254/%25zz"
  "/\\evil.example"                  => "/%5Cevil.example"
  "/a//b/./c/../d"                   => "/a/b/d"
  "/a/b/%2E%2e"                      => "/a/"
  "/../../a"                         => "/a"
  "HTTPS://Example.org"              => "https://example.org/"
  "http://example.org:8080?q"        => "http://example.org:8080/?q"
  "https://a.example/05/http://b/c/" => "https://a.example/05/http://b/c/"
  ""                                 => none
  "a/b"                              => none
  "//example.org/a"                  => none
  "https:///a"                       => none
  "https://a b/"                     => none
  "https://uni.example@evil.example" => none
  "javascript://example.org/"        => none
}

test "a visitor's address may start with two slashes, or have bytes that aren't UTF-8" {
  expect parse_local("//a") == at("/a")
  expect parse_local(['/', 0xe9]) == at("/%E9")
  expect parse_local("https://example.org/a") is none
}

table Piece | text: Str {
  slash     | "/"
  dot       | "."
  percent   | "%"
  two       | "2"
  e         | "e"
  f         | "F"
  question  | "?"
  hash      | "#"
  backslash | "\\"
  tab       | "\t"
}

fn join_pieces(pieces: [Piece]) -> Text { pieces.map(piece => piece.text).join("") }

test "an address reads back from its own spelling" (pieces: List<Piece>, is_local: Bool) {
  address = at("{if is_local { "/a" } else { "http://a/" }}{join_pieces(pieces)}")
  expect at(address.text()) == address
}

test "moving a folder to the top never spells another site's address" (pieces: List<Piece>) {
  address = parse_local("/old/{join_pieces(pieces)}") else panic("it starts with a slash")
  landing = address.moved_to(at("/").as_folder(), 1).text()
  expect url.resolve("https://uni.example/", landing) is some(full)
    and full.starts_with("https://uni.example/")
}

test "a folder reads back from its own spelling" (pieces: List<Piece>) {
  folder = at("http://a/{join_pieces(pieces)}").as_folder()
  expect at(folder.text()).as_folder() == folder
}

fn after_move(visited: Str, folder: Str) -> Text {
  at(visited).moved_to(at(folder).as_folder(), 1).text()
}

test after_move {
  "/old/a/b", "/new/"               => "/new/a/b"
  "/old/a/", "/new"                 => "/new/a/"
  "/old/", "/new"                   => "/new/"
  "/old", "/new/"                   => "/new"
  "/old", "/"                       => "/"
  "/old/a", "https://example.org"   => "https://example.org/a"
  "/old/a?x=1#top", "/new"          => "/new/a?x=1#top"
  "/old/a?x=1#top", "/new?from=old" => "/new/a?from=old#top"
  "/old/a?x=1#top", "/new#moved"    => "/new/a?x=1#moved"
}
