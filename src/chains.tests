// Reads rules that are written as "/a>/b /b>/c".
fn rules_of(written: Str) -> Map<Segments, Rule> {
  Map.of(written.words().list(), rule => {
    [from, to] = rule.split('>').filter_map(side => address.parse(side)) else panic("not a rule")
    (from.path, Rule { to, sources: [] })
  })
}

fn shortened(written: Str) -> Text {
  shorten(rules_of(written)).map(shortcut => "{shortcut.end} in {shortcut.length}").join(", ")
}

test shortened {
  ""                                => ""
  "/a>/b /b>/c /c>/d"               => "/d in 3, /d in 2, /d in 1"
  "/c>/d /a>/b /x>/b /b>/c"         => "/d in 1, /d in 3, /d in 3, /d in 2"
  "/a>/a/"                          => "/a/ in 1"
  "/a>https://example.org/a"        => "https://example.org/a in 1"
  "/a>/b?x=1#one /b>/c#two /c>/d?y" => "/d?y#two in 3, /d?y#two in 2, /d?y in 1"
}

test "each loop is reported once, without the rules that only lead into it" {
  expect shortened("/a>/a") fails Loops { all: [[0]] }
  expect shortened("/a>/a?again") fails Loops { all: [[0]] }
  expect shortened("/in>/a /a>/b /b>/a /late>/b /fine>/end /x>/y /y>/x") fails Loops {
    all: [[1, 2], [5, 6]],
  }
}
