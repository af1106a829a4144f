import /src/samples { at }

fn other_form_of(written: Str) -> Text? {
  page = parse_local(written) else panic("not a path")
  Address { path: try other_form(page.path) }.text()
}

test other_form_of {
  "/"      => none
  "/a/.."  => none
  "/a"     => "/a/"
  "/a/"    => "/a"
  "/a/b//" => "/a/b"
  "/a%2F"  => "/a%2F/"
  "/%2f/"  => "/%2F"
}

test "a folder reads back from its own spelling" (pieces: List<Piece>) {
  folder = at("http://a/{join_pieces(pieces)}").as_folder()
  expect at(folder.text()).as_folder() == folder
}
