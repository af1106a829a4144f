import ./samples { at, compile_rows }

fn sample() -> MapFile {
  map_file.open(compile_rows([
    "exact,/a,/b,Law",
    "exact,/b,/c,Law",
    "exact,/c,/one/page,Law",
    "folder,/one/,/two/,Art",
    "exact,/two/page,/end#top,Art",
    "exact,/out,https://example.org/a,Art",
    "folder,/ping/,/pong/,Art",
    "exact,/pong/x,/ping/x,Law",
  ]))
}

fn followed(start: Str, limit: HopLimit) -> Text {
  route = follow(sample(), at(start), limit)
  ending = match route.ending {
    :arrived(end) => "at {end}"
    :over_limit => "over"
  }

  (route.hops.map(hop => hop.to.text()) + [ending]).join(" ")
}

test followed {
  "/none", 1   => "at /none"
  "/a", 3      => "/one/page /two/page /end#top at /end#top"
  "/a", 2      => "/one/page /two/page over"
  "/c?x=1", 9  => "/one/page?x=1 /two/page?x=1 /end?x=1#top at /end?x=1#top"
  "/out", 1    => "https://example.org/a at https://example.org/a"
  "/ping/y", 1 => "/pong/y at /pong/y"
  "/ping/x", 3 => "/pong/x /ping/x /pong/x over"
}
