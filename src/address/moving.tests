import /src/samples { at }

fn after_move(visited: Str, folder: Str) -> Text {
  at(visited).moved_to(at(folder).as_folder(), 1).text()
}

test after_move {
  "/old/a/b", "/new/"               => "/new/a/b"
  "/old/a/", "/new"                 => "/new/a/"
  "/old/", "/new"                   => "/new/"
  "/old", "/new/"                   => "/new"
  "/old", "/"                       => "/"
  "/old/a", "https://example.org"   => "https://example.org/a"
  "/old/o%27b", "http://a/o%27b"    => "http://a/o%27b/o'b"
  "/old/a?x=1#top", "/new"          => "/new/a?x=1#top"
  "/old/a?x=1#top", "/new?from=old" => "/new/a?from=old#top"
  "/old/a?x=1#top", "/new#moved"    => "/new/a?x=1#moved"
}

test "moving a folder to the top never spells another site's address" (pieces: List<Piece>) {
  address = parse_local("/old/{join_pieces(pieces)}") else panic("it starts with a slash")
  landing = address.moved_to(at("/").as_folder(), 1).text()
  expect url.resolve("https://uni.example/", landing) is some(full)
    and full.starts_with("https://uni.example/")
}
