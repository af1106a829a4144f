import ./samples { rules_of }

// Returns the `from` of each rule of each loop that passes a page with query rules.
fn loops_in(written: Str) -> Text {
  rules = rules_of(written)
  var listed = List<Text>()
  count = report_from_map(rules, map_writer.compile(rules).bytes, found => {
    listed.push(found.map(rule => rule.from.text()).join(" "))
  })

  expect count == listed.size
  listed.join(", ")
}

test "coming back to a page isn't always a loop" {
  expect loops_in(
    each(
      "/p?id=7>/p",
      "/p>/p?id=1 /p?id=1>/home",
      "/p?a>/p?b /p?b>/p?c",
      "/p?a>/q /q?a>/p",
      "/p?a>/p?a&b /p?a&b>/home",
      "/p?b>/p?a&b /p?a>/home",
      "/p?a>/q? /q>/p",
      "/p?a>http://other/p?a",
      "/p?a>/d/p?a /d/>>/",
    )
  ) == ""
}

test loops_in {
  "/p?id=7>/fees?id=7 /fees>/p"                  => "/p?id=7 /fees"
  "/p?t=a+b>/p?t=a%20b&utm#top"                  => "/p?t=a+b"
  "/p>/p?id=1 /p?id=1>/p"                        => "/p?id=1 /p"
  "/p?a>/p?a&b /p?b>/home"                       => "/p?a"
  "/p?a>/q?b&c /q?b>/r /r?c>/p?a"                => "/p?a /q?b /r?c"
  "/p?a>/q?a /p?b>/q?b /q>/p"                    => "/p?a /q, /p?b /q"
  "/p?a>/q?b /p?b>/q?a /q>/p"                    => "/p?a /q /p?b /q"
  "/in?x>/p?y /in?y>/p?x /p>/q /q>/p /p?z>/home" => "/p /q"
  "/in?x>/p?a&x /p?a>/p?a&y"                     => "/p?a"
}
