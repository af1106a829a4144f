import sim
import ./samples { Padding, control_chars }

const header = "kind,from,to,department\n"

fn problems_in(contents: [u8]) -> Text {
  var rules = RuleSet()
  read_into(edit rules, "a.csv", contents).map(problem => problem.text()).join("\n")
}

fn problems_below_header(rows: Str) -> Text { problems_in("{header}{rows}") }

test "a spreadsheet's export is read, whatever its columns' order and case" {
  var rules = RuleSet()
  sheet = "\u{feff}Department,Year, From ,To,Kind,Note\r\n"
    + "Physics,1998, /a ,/b,Exact,\"Moved, twice\"\r\n,,,,,\r\nLaw,2004,/a/,/c/,folder,\r\n"
  expect read_into(edit rules, "a.csv", sheet).is_empty()
  expect rules.exact.size == 1 and rules.folders.size == 1
  expect rules.exact[["a"]].to.text() == "/b" and rules.folders[["a"]].to.text() == "/c"
  expect rules.exact[["a"]].sources
    == [Source { department: "Physics", note: "Moved, twice", file: "a.csv", line: 2 }]
}

fn read_padded(rows: [Str], blanks: Padding) -> (RuleSet, List<Problem>) {
  lines = rows.map(row => row.split(',').map(text => blanks.around(text)).join(","))
  var rules = RuleSet()
  problems = read_into(edit rules, "a.csv", lines.join("\n"))
  (rules, problems)
}

test "what can't be seen around a cell or a heading changes nothing" (blanks: Padding) {
  rows = [
    "kind,from,to,department,note",
    "exact,/voilà,/a b?c#d,Law,Moved twice",
    "folder,/old/,https://example.org,Modern Art,",
    ",,,,",
    "exact,/c,/d,,Nobody's",
  ]
  (rules, problems) = read_padded(rows, blanks)
  (plain, _) = read_padded(rows, Padding { before: [], after: [] })
  expect problems == [Problem { file: "a.csv", line: 5, mistake: :no_department }]
  expect rules.exact == plain.exact and rules.folders == plain.folders
  expect rules.exact[["voil%C3%A0"]].to.text() == "/a%20b?c#d"
}

test "two columns that are ignored may have the same name" {
  expect problems_in("kind,from,checked,to,checked,department\nexact,/a,yes,/b,no,Law") == ""
}

data OtherColumn { position: u8, heading: OtherHeading }

table OtherHeading | text: Str {
  empty            | ""
  space            | " "
  year             | "year"
  capital_year     | "Year"
  to_do            | "to do"
}

test "other columns change nothing, whatever their names and places" (others: List<OtherColumn>) {
  var headings: List<Text> = ["kind", "from", "to", "department", "note"]
  var cells: List<Text> = ["exact", "/a", "/b", "Law", "Moved"]
  for other in others {
    position = Int(other.position) % (headings.size + 1)
    headings.insert(position, other.heading.text)
    cells.insert(position, "/other")
  }

  var rules = RuleSet()
  expect read_into(edit rules, "a.csv", "{headings.join(",")}\n{cells.join(",")}").is_empty()
  expect rules.exact.size == 1 and rules.exact[["a"]].to.text() == "/b"
  expect rules.exact[["a"]].sources
    == [Source { department: "Law", note: "Moved", file: "a.csv", line: 2 }]
}

test "a column that's read can't be there twice" {
  column = each("kind", "from", "to", "department", "note")
  expect problems_in("kind,from,to,department,note,{column}")
    == "a.csv:1: two columns have the same name"
}

test "departments that agree are both credited" {
  var rules = RuleSet()
  expect read_into(edit rules, "a.csv", "{header}folder,/~a,/b,Law").is_empty()
  expect read_into(edit rules, "b.csv", "{header}folder,/%7Ea/,/b/,Art").is_empty()
  expect rules.folders[["~a"]].sources.map(source => source.department) == ["Law", "Art"]
}

test problems_below_header {
  ""                                 => ""
  "page,/a,/b,Law"                   => "a.csv:2: 'kind' has to be query, exact or folder"
  "exact,a,/b,Law"                   => "a.csv:2: 'from' has to be a path that starts with one /"
  "exact,//a,/b,Law"                 => "a.csv:2: 'from' has to be a path that starts with one /"
  "exact,http://a/,/b,Law"           => "a.csv:2: 'from' has to be a path that starts with one /"
  "exact,/a,/b, "                    => "a.csv:2: 'department' is empty"
  "exact,/a,/b,\u{a0}"               => "a.csv:2: 'department' is empty"
  "exact,/a,/b,Law\nexact,/a,/c,Art" => "a.csv:3: Law already sends this to /b (a.csv:2)"
  "exact,/a,\"/b,Law"                => "a.csv:2: a quote isn't closed"
}

test "every bad row is reported" {
  expect problems_below_header("exact,/a?id=7,/b,Law\nexact,/c,/d,Law\nexact,/e,f,Law") == """
    a.csv:2: 'from' can't have a ? or a #, since this kind matches only the path: use the query kind to match a query
    a.csv:4: 'to' has to be a path that starts with one /, or an http or https URL
    """
}

test "many rows that clash with a rule that many supplied take little memory" {
  rows = "exact,/index.php,/home,Law\n".repeat(500) + "exact,/index.php,/art,Art\n".repeat(500)
  used = sim.bytes_allocated(() => { expect problems_below_header(rows).lines().size == 500 })
  expect used < 4_000_000
}

test "a row that could be read in two ways is refused" {
  expect problems_below_header("exact,/a,/b,c,Law")
    == "a.csv:2: a row has a different number of cells than the header"
  expect problems_in("kind,from,to,department,To\nexact,/a,/b,Law,/c")
    == "a.csv:1: two columns have the same name"
  expect problems_below_header("exact,/a#top,/b,Law").contains("can't have a ? or a #")
}

test "two addresses in one cell are never taken for one" {
  between = each(control_chars())
  complaint = "has a line break, a tab or another control character in it"
  expect problems_below_header("exact,\"/a{between}/b\",/c,Law") == "a.csv:2: 'from' {complaint}"
  expect problems_below_header("folder,/a,\"{each("/b", "http://b/")}{between}/c\",Law")
    == "a.csv:2: 'to' {complaint}"
}

table Piece      | text: Str {
  name           | "a"
  slash          | "/"
  up             | "/.."
  star           | "*"
  escaped_star   | "%2A"
  lowercase_star | "%2a"
}

fn joined(pieces: [Piece]) -> Text { pieces.map(piece => piece.text).join("") }

test "a row is refused just when a path on our own site has a plain star" (
  from: List<Piece>,
  to: List<Piece>,
) {
  kind = each(Kind.all)
  query = if kind is :query { "?id=7" } else { "" }
  site = each("", "http://other")
  extras = each("", "?*", "#*", "?a#*", "#*?*")
  advice = "has a * in its path: a folder rule needs no star, "
    + "and %2A names a page that really has one"
  expected: Text = if from.has(:star) and kind is :query {
    "a.csv:2: 'from' has a *: a query rule has no wildcards, and %2A names a real star"
  } else if from.has(:star) {
    "a.csv:2: 'from' {advice}"
  } else if to.has(:star) and site == "" {
    "a.csv:2: 'to' {advice}"
  } else {
    ""
  }

  expect problems_below_header("{kind},/a{joined(from)}{query},{site}/b{joined(to)}{extras},Law")
    == expected
}

test "a file that isn't a sheet of rules is refused" {
  expect problems_in("") == "a.csv:1: the header has no 'kind' column"
  expect problems_in("kind,from,to\n") == "a.csv:1: the header has no 'department' column"
  expect problems_in(concat([header, "exact,/caf", [0xe9]])) == "a.csv:2: the text isn't UTF-8"
}

fn mistake_in_query_rule(from: Str) -> Mistake? {
  var rules = RuleSet()
  read_into(edit rules, "a.csv", "{header}query,{from},/b,Law").first()?.mistake
}

test mistake_in_query_rule {
  "/p?id"            => none
  "/p?&id=7&&ID=7&"  => none
  "/%2A?%2a=%2A"     => none
  "/p?a+b=1&a%2Bb=1" => none
  "/p"               => :no_parameter
  "/p?"              => :no_parameter
  "/p?&&"            => :no_parameter
  "/p?id=7&=8"       => :empty_name
  "/p?="             => :empty_name
  "/p?id=7&t&id=7"   => :repeated_name
  "/p?id=7&%69d=8"   => :repeated_name
  "/p?a+b=1&a%20b"   => :repeated_name
  "/p?id=7#top"      => :fragment_in_query_rule
  "/p?id=7#"         => :fragment_in_query_rule
  "/p?id=*"          => :star_in_query_rule
  "/p?*"             => :star_in_query_rule
  "/*/../p?id=7"     => :star_in_query_rule
  "?id=7"            => :bad_from
  "//p?id=7"         => :bad_from
  "http://a/p?id=7"  => :bad_from
  "/p?id=7\t8"       => :control_char("from")
}

test "query rules with the same path and parameters are one rule, as it was first written" {
  var rules = RuleSet()
  rows = """
    query,/p?t=a+b&id=7,/fees,Law
    query,/./p?%69d=7&&t=a%20b,/fees,Art
    query,/p?id=7&t=a%20b,/grants,Press
    query,/p?id=7,/grants,Press
    query,/p/?id=7&t=a+b,/grants,Press
    """
  expect read_into(edit rules, "a.csv", "{header}{rows}").map(problem => problem.text())
    == ["a.csv:4: Law already sends this to /fees (a.csv:2)"]
  expect rules.queries.values().map(page => page.size) == [2, 1]
  first = rules.queries[["p"]].value_at(0)
  expect first.query == "t=a+b&id=7"
  expect first.rule.sources.map(source => source.department) == ["Law", "Art"]
}
