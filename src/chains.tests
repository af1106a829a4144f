import ./samples { rules_of }

fn shortened(written: Str, either_slash: Bool = false) -> Text {
  shorten(rules_of(written, either_slash))
    .map(shortcut => "{shortcut.end} in {shortcut.length}")
    .join(", ")
}

test shortened {
  ""                                => ""
  "/a>/b /b>/c /c>/d"               => "/d in 3, /d in 2, /d in 1"
  "/c>/d /a>/b /x>/b /b>/c"         => "/d in 1, /d in 3, /d in 3, /d in 2"
  "/a>/a/"                          => "/a/ in 1"
  "/a>https://example.org/a"        => "https://example.org/a in 1"
  "/a>/b?x=1#one /b>/c#two /c>/d?y" => "/d?y#two in 3, /d?y#two in 2, /d?y in 1"
  "/a>/b /b>/c /c>/d /d>/e /c?x>/f" => "/c in 2, /c in 1, /e in 2, /e in 1"
  "/a>/b /b>/a?x /a?x>/c"           => "/a?x in 2, /a?x in 1"
}

test "each loop is reported once, without the rules that only lead into it" {
  expect shortened("/a>/a") fails Loops { all: [[0]] }
  expect shortened("/a>/a?again") fails Loops { all: [[0]] }
  expect shortened("/in>/a /a>/b /b>/a /late>/b /fine>/end /x>/y /y>/x") fails Loops {
    all: [[1, 2], [5, 6]],
  }
}

test "a query rule starts a chain as an exact rule does" {
  rules = rules_of("/a>/b#top /b>/c /c>/d /c?x>/a?y")
  shortcut = shortcut_from(rules, rules.queries[["c"]].value_at(0).rule.to, shorten(rules))
  expect shortcut.end.text() == "/c?y#top" and shortcut.length == 3
}

fn shortened_either_way(written: Str) -> Text { shortened(written, either_slash: true) }

test shortened_either_way {
  "/a>/b/ /b>/c /c/>/d/"      => "/d/ in 3, /d/ in 2, /d/ in 1"
  "/a>/b/ /b>/c /b/>/d"       => "/d in 2, /c in 1, /d in 1"
  "/a>/a/"                    => "/a/ in 1"
  "/a/>/a?x#y /b>/a/"         => "/a?x#y in 1, /a?x#y in 2"
  "/a>/a/ /a/>/b"             => "/b in 2, /b in 1"
  "/a>/b/ /b>/c /b?x>/d"      => "/c in 2, /c in 1"
  "/a>/b/ /b>/c /b/?x>/d"     => "/b/ in 1, /c in 1"
  "/a>https://example.org/a/" => "https://example.org/a/ in 1"
}

test "a borrowed rule can close a loop" {
  expect shortened_either_way("/a>/b/ /b>/a/") fails Loops { all: [[0, 1]] }
}

test "a page's own rule that leads back to it is still a loop" {
  expect shortened_either_way(each("/a>/a", "/a/>/a/")) fails Loops { all: [[0]] }
  expect shortened_either_way("/a>/a/ /a/>/a") fails Loops { all: [[0, 1]] }
}
