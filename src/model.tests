// Checks the whole way from CSV to an explained route against a slow reading of SPEC.md, which
// keeps the rules in a list, compares plain strings and shortens nothing.
import sim
import ./address
import ./chains
import ./map_file
import ./map_writer
import ./provenance { WrittenRule }
import ./routes
import ./rule_set { RuleSet }
import ./sheet { Problem }

// There are few places, so that rules often chain, nest and loop.
table Place | path: Str {
  top       | "/"
  a         | "/a"
  a_slash   | "/a/"
  ab        | "/ab"
  a_b       | "/a/b"
  a_b_a     | "/a/b/a"
  b         | "/b"
  b_a       | "/b/a"
  c         | "/c"
  marked    | "/b/!$&'()*+,=:@[]"
}

// A note of two lines moves every later row down by one.
table Note  | text: Str {
  empty     | ""
  plain     | "Moved"
  comma     | "Café, 1998"
  two_lines | "Moved\ntwice"
}

pub type Spelling = plain | escaped | lowercase_escapes | dotted | detour | doubled | no_final_slash
type Extra = nothing | query | fragment | other_site
type Earlier = Int where 0 <= it < 12

// A draft that repeats an earlier one supplies that rule again, as another department.
pub data Draft {
  is_exact: Bool,
  from: Place,
  to: Place,
  extra: Extra,
  repeats: Earlier?,
  spelling: Spelling,
  note: Note,
  is_in_second_file: Bool,
}

pub type Drafts = List<Draft> where it.size <= 12
pub type Limit = Int where 1 <= it <= 5

// A folder's paths have no final slash here.
pub data Move { is_exact: Bool, from: Text, site: Text, to: Text, query: Text, fragment: Text }
pub data Credit { department: Text, note: Text, file: Text, line: Int }
pub data PlainRule { move: Move, credits: List<Credit> }

// A row that's refused, and the first row that had already sent its path elsewhere.
pub data Clash { file: Text, line: Int, earlier: Credit }

// The text of a.csv and b.csv, and what a build should find in them.
pub data Campus { sheets: List<(Text, Text)>, rules: List<PlainRule>, clashes: List<Clash> }

fn moves_of(drafts: [Draft]) -> List<Move> {
  var moves = List<Move>()
  for number, draft in drafts {
    if draft.repeats is some(earlier) and earlier < number {
      moves.push(moves[earlier])
      continue
    }

    moves.push(Move {
      is_exact: draft.is_exact,
      from: if draft.is_exact { draft.from.path } else { draft.from.path.trim_suffix("/") },
      site: if draft.extra is :other_site { "http://other" } else { "" },
      to: if draft.is_exact { draft.to.path } else { draft.to.path.trim_suffix("/") },
      query: if draft.extra is :query { "?{number}" } else { "" },
      fragment: if draft.extra is :fragment { "#{number}" } else { "" },
    })
  }

  moves
}

const marks = "!$&'()*+,=:@[]"
const escaped_marks = "%21%24%26%27%28%29%2A%2B%2C%3D%3A%40%5B%5D"

// Returns another way to write a path of the map's own site.
fn respelled(path: Str, spelling: Spelling) -> Text {
  match spelling {
    :plain | :no_final_slash => path
    :escaped => path.replace("a", "%61").replace(marks, escaped_marks)
    :lowercase_escapes => path.replace(marks, escaped_marks.lower_ascii())
    :dotted => "/.{path}"
    :detour => "/c/%2e.{path}"
    :doubled => "/{path[1..].replace("/", "//")}"
  }
}

fn Move.cells(self, spelling: Spelling) -> Text {
  slash = if @is_exact { "" } else { "/" }
  var from = respelled("{@from}{slash}", spelling), to = respelled("{@to}{slash}", spelling)
  if @site != "" {
    to = "{if spelling is :plain { @site } else { @site.upper_ascii() }}{@to}{slash}"
  }

  if spelling is :no_final_slash and @from != "" { from = @from }
  if spelling is :no_final_slash and @to != "" { to = "{@site}{@to}" }

  // A rule has to escape a star in a path on the map's own site.
  from = from.replace("*", "%2A")
  if @site == "" { to = to.replace("*", "%2A") }
  "{if @is_exact { "exact" } else { "folder" }},\"{from}\",\"{to}{@query}{@fragment}\""
}

pub fn Campus.new(drafts: [Draft]) -> Campus {
  var campus = Campus { sheets: [], rules: [], clashes: [] }
  moves = moves_of(drafts)
  for file in ["a.csv", "b.csv"] {
    var text = "kind,from,to,department,note\n"
    for number, draft in drafts {
      if draft.is_in_second_file != (file == "b.csv") { continue }
      line = text.count("\n") + 1
      credit = Credit { department: "D{number}", note: draft.note.text, file, line }
      text.add("{moves[number].cells(draft.spelling)},{credit.department},\"{credit.note}\"\n")
      campus.supply(moves[number], credit)
    }

    campus.sheets.push((file, text))
  }

  campus
}

fn Campus.supply(edit self, move: Move, credit: Credit) {
  for edit rule in @rules {
    if rule.move.is_exact != move.is_exact or rule.move.from != move.from { continue }
    if rule.move == move {
      rule.credits.push(credit)
    } else {
      @clashes.push(Clash { file: credit.file, line: credit.line, earlier: rule.credits[0] })
    }

    return
  }

  @rules.push(PlainRule { move, credits: [credit] })
}

fn Campus.exact_rule(self, path: Str) -> PlainRule? {
  @rules.first_where(rule => rule.move.is_exact and rule.move.from == path)
}

fn Campus.winner(self, path: Str) -> PlainRule? {
  if @exact_rule(path) is some(rule) { return rule }
  @rules
    .filter(rule => not rule.move.is_exact and "{path}/".starts_with("{rule.move.from}/"))
    .max_by(rule => rule.move.from.size)
}

// Returns the paths from which exact rules lead back to where they started.
fn Campus.looping_paths(self) -> List<Text> {
  @rules.filter(rule => rule.move.is_exact).map(rule => rule.move.from).filter(first => {
    var path = copy first
    for _ in 0..@rules.size {
      rule = @exact_rule(path) else return false
      path = rule.move.site + rule.move.to
      if path == first { return true }
    }

    false
  })
}

pub fn Campus.is_buildable(self) -> Bool { @clashes.is_empty() and @looping_paths().is_empty() }

// A hop's rules are written as "exact /a /b?1" or "folder /a /b", each with its credits.
pub data PlainHop { to: Text, rules: List<(Text, List<Credit>)> }

// The end is none if the route is over the limit.
pub data Journey { start: Text, hops: List<PlainHop>, end: Text? }

pub data Visit { path: Text, query: Text, fragment: Text }

// Each place, and a page below it, with and without a query and a fragment.
pub fn visits() -> List<Visit> {
  Place.all.flat_map(
    place => [
      Visit { path: place.path, query: "", fragment: "" },
      Visit { path: place.path, query: "?mine", fragment: "#mine" },
      Visit { path: place.path.trim_suffix("/") + "/x/", query: "?mine", fragment: "" },
    ].list()
  )
}

pub fn Visit.written(self, spelling: Spelling) -> Text {
  "{respelled(@path, spelling)}{@query}{@fragment}"
}

fn or_top(path: Str) -> Str {
  if path == "" { "/" } else { path }
}

fn Move.text(self) -> Text {
  kind = if @is_exact { "exact" } else { "folder" }
  "{kind} {or_top(@from)} {@site}{or_top(@to)}{@query}{@fragment}"
}

pub fn Campus.journey(self, visit: Visit, limit: Int) -> Journey {
  start = visit.written(:plain)
  var at = visit, site = "", hops = List<PlainHop>(), was_exact = false
  while site == "" and @winner(at.path) is some(PlainRule { move, credits }) {
    if not (was_exact and move.is_exact) {
      if hops.size == limit { return Journey { start, hops, end: none } }
      hops.push(PlainHop { to: "", rules: [] })
    }

    site = move.site
    at.path = or_top(move.to + at.path[move.from.size..])
    if move.query != "" { at.query = move.query }
    if move.fragment != "" { at.fragment = move.fragment }
    edit hop = hops[hops.size - 1]
    hop.to = site + at.written(:plain)
    hop.rules.push((move.text(), credits))
    was_exact = move.is_exact
  }

  Journey { start, hops, end: site + at.written(:plain) }
}

fn credit_of(source: rule_set.Source) -> Credit {
  Credit { department: source.department, note: source.note, file: source.file, line: source.line }
}

fn clash_of(problem: Problem) -> Clash {
  :conflict(earlier) = problem.mistake else panic("every row is well formed")
  Clash { file: problem.file, line: problem.line, earlier: credit_of(earlier.source) }
}

fn described(written: WrittenRule) -> (Text, List<Credit>) {
  ("{written.kind} {written.from} {written.rule.to}", written.rule.sources.map(credit_of))
}

fn compiled_journey(map: map_file.MapFile, written: Str, limit: Limit) -> Journey {
  route = routes.follow(map, address.parse_local(written) else panic("not a path"), limit)
  Journey {
    start: route.start.text(),
    hops: provenance.trace_route(map, route)
      .map(hop => PlainHop { to: hop.to.text(), rules: hop.rules.map(described) }),
    end: if route.ending is :arrived(place) { place.text() } else { none },
  }
}

test "a compiled map agrees with following the rules one by one" (
  drafts: Drafts,
  spelling: Spelling,
  limit: Limit,
) {
  campus = Campus(drafts)
  var rules = RuleSet(), problems = List<Problem>()
  for (file, text) in campus.sheets { problems.append(sheet.read_into(edit rules, file, text)) }
  expect problems.map(clash_of) == campus.clashes

  // A clash would stop a build. The other rules are compiled here anyway, to try more of them.
  compiled = map_writer.compile(rules) catch chains.Loops(loops) {
    reported = loops.all.flat_map(found => found.map(rule => rules.exact.key_at(rule)))
    expect reported.map(path => "/{path.join("/")}").sorted() == campus.looping_paths().sorted()
    return
  }

  expect campus.looping_paths().is_empty()
  map = map_file.open(compiled.bytes)
  for visit in visits() {
    expect compiled_journey(map, visit.written(spelling), limit) == campus.journey(visit, limit)
  }
}

// The memory that it takes to read and compile a campus's sheets, if each is given many times.
fn memory_to_build(campus: Campus, copies: Int) -> Int {
  sim.bytes_allocated(() => {
    var rules = RuleSet()
    for _ in 0..copies {
      for (file, text) in campus.sheets { _ = sheet.read_into(edit rules, file, text) }
    }

    _ = map_writer.compile(rules) catch chains.Loops(_) {}
  })
}

// Lists grow in steps, so eight times the rows may take somewhat more than eight times the memory.
test "a build's memory grows in step with its rows, however they agree, clash or loop" (
  drafts: Drafts,
) {
  campus = Campus(drafts)
  expect memory_to_build(campus, 256) <= 10 * memory_to_build(campus, 32)
}
