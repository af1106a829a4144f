import /src/samples { at }

test spelling {
  "/"                                => "/"
  "/a/b"                             => "/a/b"
  "/A/b/"                            => "/A/b/"
  "/a?x=1#top"                       => "/a?x=1#top"
  "/a#top?x=/../"                    => "/a#top?x=/../"
  "/%7ejo/%41"                       => "/~jo/A"
  "/a%2fb%3F"                        => "/a%2Fb%3F"
  "/café menu.pdf"                   => "/caf%C3%A9%20menu.pdf"
  "/100%/%4/%zz"                     => "/100%25/%254/%25zz"
  "/\\evil.example"                  => "/%5Cevil.example"
  "/a//b/./c/../d"                   => "/a/b/d"
  "/a/b/%2E%2e"                      => "/a/"
  "/../../a"                         => "/a"
  "HTTPS://Example.org"              => "https://example.org/"
  "http://example.org:8080?q"        => "http://example.org:8080/?q"
  "https://a.example/05/http://b/c/" => "https://a.example/05/http://b/c/"
  ""                                 => none
  "a/b"                              => none
  "//example.org/a"                  => none
  "https:///a"                       => none
  "https://a b/"                     => none
  "https://uni.example@evil.example" => none
  "javascript://example.org/"        => none
}

test "a visitor's address may start with two slashes, or have bytes that aren't UTF-8" {
  expect parse_local("//a") == at("/a")
  expect parse_local(['/', 0xe9]) == at("/%E9")
  expect parse_local("https://example.org/a") is none
}

test "a host can't have the marks that only a path, a query or a fragment keeps" {
  expect spelling("http://a{each("|", "\{", "}", "^", "\\", "`", "\\@")}b/") is none
}

test "an address reads back from its own spelling" (pieces: List<Piece>, is_local: Bool) {
  address = at("{if is_local { "/a" } else { "http://a/" }}{join_pieces(pieces)}")
  expect at(address.text()) == address
}
