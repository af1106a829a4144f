// Checks the whole way from CSV to an explained route against a slow reading of the rules, which
// keeps the rules in a list, compares plain strings and shortens nothing.
import sim
import ./address
import ./chains
import ./loops
import ./map_file
import ./map_writer
import ./provenance { WrittenRule }
import ./routes
import ./rule_set { RuleSet }
import ./sheet { Problem }

// There are few places, so that rules often chain, nest and loop.
table Place | path: Str {
  top       | "/"
  a         | "/a"
  a_slash   | "/a/"
  ab        | "/ab"
  a_b       | "/a/b"
  a_b_a     | "/a/b/a"
  b         | "/b"
  b_slash   | "/b/"
  b_a       | "/b/a"
  c         | "/c"
  marked    | "/b/!$&'()*+,=:@[]"
}

// A note of two lines moves every later row down by one.
table Note  | text: Str {
  empty     | ""
  plain     | "Moved"
  comma     | "Café, 1998"
  two_lines | "Moved\ntwice"
}

// A parameter, and two ways to write it.
table Term | name_text: Str | value: Str | plain: Str | escaped: Str {
  seven    | "id"           | "7/"       | "id=7/"    | "id=7%2F"
  spaced   | "id x"         | ""         | "id+x"     | "id%20x="
  seventy  | "id"           | "7/0"      | "id=7/0"   | "id=7%2F0"
  equals   | "a"            | "="        | "a=="      | "a=%3D"
}

type Terms = List<Term> where it.size <= 3

fn query_of(terms: [Term], is_escaped: Bool) -> Text {
  "?{terms.map(term => if is_escaped { term.escaped } else { term.plain }).join("&")}"
}

fn term_of(piece: Str) -> Term? {
  Term.all.first_where(term => piece == term.plain or piece == term.escaped)
}

fn pieces_of(query: Str) -> List<Str> {
  query.trim_prefix("?").split('&').filter(piece => piece != "")
}

// Every set of terms, as a query.
fn all_queries() -> List<Text> {
  var sets: List<List<Term>> = [[]]
  for term in Term.all { sets.append(sets.map(set => set + [term])) }
  sets.map(set => query_of(set, is_escaped: set.size % 2 == 0))
}

pub type Spelling = plain | escaped | lowercase_escapes | dotted | detour | doubled | no_final_slash
type Extra = nothing | terms(Terms) | query | fragment | other_site
type Earlier = Int where 0 <= it < 12

// A draft that repeats an earlier one supplies that rule again, as another department. An exact
// one that has terms is a query rule.
pub data Draft {
  is_exact: Bool,
  terms: Terms,
  from: Place,
  to: Place,
  extra: Extra,
  repeats: Earlier?,
  spelling: Spelling,
  note: Note,
  is_in_second_file: Bool,
}

pub type Drafts = List<Draft> where it.size <= 12
pub type Limit = Int where 1 <= it <= 5

// A folder's paths have no final slash here. A query rule is an exact one with terms, in order.
pub data Move {
  is_exact: Bool,
  terms: List<Term>,
  from: Text,
  site: Text,
  to: Text,
  query: Text,
  fragment: Text,
}

pub data Credit { department: Text, note: Text, file: Text, line: Int }
pub data PlainRule { move: Move, first_query: Text, credits: List<Credit> }

// A row that's refused, and the first row that had already sent its path elsewhere.
pub data Clash { file: Text, line: Int, earlier: Credit }

// The text of a.csv and b.csv, and what a build should find in them.
pub data Campus {
  sheets: List<(Text, Text)>,
  rules: List<PlainRule>,
  clashes: List<Clash>,
  either_slash: Bool,
}

// A query or a fragment keeps these as they're written.
const extra_marks = "|\{}^\\`%7C%23"

fn moves_of(drafts: [Draft]) -> List<Move> {
  var moves = List<Move>()
  for number, draft in drafts {
    if draft.repeats is some(earlier) and earlier < number {
      moves.push(moves[earlier])
      continue
    }

    var terms = draft.terms.sorted_by(term => term.name_text)
    terms.dedup_by(term => term.name_text)
    moves.push(Move {
      is_exact: draft.is_exact,
      terms: if draft.is_exact { terms } else { [] },
      from: if draft.is_exact { draft.from.path } else { draft.from.path.trim_suffix("/") },
      site: if draft.extra is :other_site { "http://other" } else { "" },
      to: if draft.is_exact { draft.to.path } else { draft.to.path.trim_suffix("/") },
      query: match draft.extra {
        :query => "?{number}{extra_marks}"
        :terms(own) => query_of(own, is_escaped: number % 2 == 0)
        else => ""
      },
      fragment: if draft.extra is :fragment { "#{number}#{extra_marks}" } else { "" },
    })
  }

  moves
}

const marks = "!$&'()*+,=:@[]"
const escaped_marks = "%21%24%26%27%28%29%2A%2B%2C%3D%3A%40%5B%5D"

// Returns another way to write a path of the map's own site.
fn respelled(path: Str, spelling: Spelling) -> Text {
  match spelling {
    :plain | :no_final_slash => path
    :escaped => path.replace("a", "%61").replace(marks, escaped_marks)
    :lowercase_escapes => path.replace(marks, escaped_marks.lower_ascii())
    :dotted => "/.{path}"
    :detour => "/c/%2e.{path}"
    :doubled => "/{path[1..].replace("/", "//")}"
  }
}

fn Move.kind(self) -> Str {
  if not @is_exact { "folder" } else if @terms.is_empty() { "exact" } else { "query" }
}

fn Move.written_query(self, spelling: Spelling) -> Text {
  if @terms.is_empty() { return "" }
  query_of(if spelling is :plain { @terms } else { @terms.reversed() }, spelling is :escaped)
}

fn Move.cells(self, spelling: Spelling) -> Text {
  slash = if @is_exact { "" } else { "/" }
  var from = respelled("{@from}{slash}", spelling), to = respelled("{@to}{slash}", spelling)
  if @site != "" {
    to = "{if spelling is :plain { @site } else { @site.upper_ascii() }}{@to}{slash}"
  }

  if spelling is :no_final_slash and @from != "" { from = @from }
  if spelling is :no_final_slash and @to != "" { to = "{@site}{@to}" }

  // A rule has to escape a star in a path on the map's own site.
  from = from.replace("*", "%2A")
  if @site == "" { to = to.replace("*", "%2A") }
  "{@kind()},\"{from}{@written_query(spelling)}\",\"{to}{@query}{@fragment}\""
}

pub fn Campus.new(drafts: [Draft], either_slash: Bool = false) -> Campus {
  var campus = Campus { sheets: [], rules: [], clashes: [], either_slash }
  moves = moves_of(drafts)
  for file in ["a.csv", "b.csv"] {
    var text = "kind,from,to,department,note\n"
    for number, draft in drafts {
      if draft.is_in_second_file != (file == "b.csv") { continue }
      line = text.count("\n") + 1
      credit = Credit { department: "D{number}", note: draft.note.text, file, line }
      text.add("{moves[number].cells(draft.spelling)},{credit.department},\"{credit.note}\"\n")
      campus.supply(moves[number], draft.spelling, credit)
    }

    campus.sheets.push((file, text))
  }

  campus
}

fn Campus.supply(edit self, move: Move, spelling: Spelling, credit: Credit) {
  for edit rule in @rules {
    if rule.move.is_exact != move.is_exact or rule.move.from != move.from { continue }
    if rule.move.terms != move.terms { continue }
    if rule.move == move {
      rule.credits.push(credit)
    } else {
      @clashes.push(Clash { file: credit.file, line: credit.line, earlier: rule.credits[0] })
    }

    return
  }

  @rules.push(PlainRule { move, first_query: move.written_query(spelling), credits: [credit] })
}

// An exact rule matches as a query rule with no terms would, so any other beats it.
fn Campus.page_rule(self, at: Visit) -> PlainRule? {
  own = pieces_of(at.query).filter_map(piece => term_of(piece))
  @rules
    .filter(
      rule => rule.move.is_exact
        and rule.move.from == at.path
        and rule.move.terms.all(term => own.has(term))
    )
    .min_by(
      rule => (-rule.move.terms.size, rule.move.terms.map(term => (term.name_text, term.value)))
    )
}

// Both forms of a path, with its own first.
fn forms_of(path: Str) -> List<Text> {
  if path == "/" { return [path] }
  [path, if path.ends_with("/") { path.trim_suffix("/") } else { "{path}/" }]
}

// The page's own query or exact rule, or else the exact rule that it borrows. It borrows none that
// was written to lead to it.
fn Campus.used_rule(self, at: Visit) -> PlainRule? {
  if @page_rule(at) is some(rule) { return rule }
  if not @either_slash { return none }
  lent = try @page_rule(Visit { path: try forms_of(at.path).get(1), query: "", fragment: "" })
  if "{lent.move.site}{lent.move.to}" == at.path { none } else { lent }
}

fn Campus.has_query_rule(self, path: Str) -> Bool {
  @rules.any(rule => rule.move.from == path and not rule.move.terms.is_empty())
}

fn Campus.winner(self, at: Visit) -> PlainRule? {
  if @used_rule(at) is some(rule) { return rule }
  @rules
    .filter(rule => not rule.move.is_exact and "{at.path}/".starts_with("{rule.move.from}/"))
    .max_by(rule => rule.move.from.size)
}

// Returns each loop that any address falls into, by following every page with every set of terms.
fn Campus.loops(self) -> List<List<Text>> {
  var found = Set<List<Text>>()
  queries = all_queries()
  for path in Set.of(
    @rules.filter(rule => rule.move.is_exact).flat_map(rule => forms_of(rule.move.from))
  ) {
    for query in queries {
      if @loop_from(Visit { path, query, fragment: "" }) is some(met) { found.add(rotated(met)) }
    }
  }

  found.keys().sorted()
}

fn Campus.loop_from(self, start: Visit) -> List<Text>? {
  var trail = List<Visit>(), met = List<Text>(), at = start
  while not trail.has(at) {
    rule = try @used_rule(at)
    if rule.move.site != "" { return none }
    trail.push(at)
    met.push(rule.text())
    at = at.after(rule.move)
  }

  copy met[(try trail.find(at))..]
}

// A loop is the same wherever its list starts.
fn rotated(met: [Text]) -> List<Text> {
  List.filled_by(met.size, first => met[first..] + met[..first]).min()
    else panic("a loop has a rule")
}

pub fn Campus.is_buildable(self) -> Bool { @clashes.is_empty() and @loops().is_empty() }

// Leaves out each draft that would stop the build.
pub fn buildable(drafts: [Draft], either_slash: Bool) -> Campus {
  var kept = List<Draft>()
  for draft in drafts {
    if Campus(kept + [draft], either_slash).is_buildable() { kept.push(draft) }
  }

  Campus(kept, either_slash)
}

// A hop's rules are written as "exact /a /b?1" or "folder /a /b", each with its credits.
pub data PlainHop { to: Text, rules: List<(Text, List<Credit>)> }

// The end is none if the route is over the limit.
pub data Journey { start: Text, hops: List<PlainHop>, end: Text? }

pub data Visit { path: Text, query: Text, fragment: Text }

// Each place in both forms, and a page below it, with and without a query and a fragment.
pub fn visits() -> List<Visit> {
  Place.all.flat_map(
    place => [
      Visit { path: place.path, query: "", fragment: "" },
      Visit { path: place.path, query: "?mine{extra_marks}", fragment: "#mine#{extra_marks}" },
      Visit { path: place.path, query: "?id=7%2F0&&mine&id+x&id=7/&id=7/0", fragment: "#mine" },
      Visit { path: place.path.trim_suffix("/") + "/x/", query: "?mine", fragment: "" },
      Visit { path: place.path.trim_suffix("/") + "/", query: "?id=7/", fragment: "#mine" },
    ].list()
  )
}

pub fn Visit.written(self, spelling: Spelling) -> Text {
  "{respelled(@path, spelling)}{@query}{@fragment}"
}

fn or_top(path: Str) -> Str {
  if path == "" { "/" } else { path }
}

fn PlainRule.text(self) -> Text {
  Move { from, site, to, query, fragment, .. } = @move
  "{@move.kind()} {or_top(from)}{@first_query} {site}{or_top(to)}{query}{fragment}"
}

fn Visit.after(self, move: Move) -> Visit {
  rest = if move.is_exact { "" } else { @path[move.from.size..] }
  var at = Visit { ..self, path: or_top(move.to + rest) }
  if not move.terms.is_empty() {
    kept = pieces_of(@query).filter(piece => not move.terms.any(term => term_of(piece) == term))
    at.query = if kept.is_empty() { "" } else { "?{kept.join("&")}" }
  }

  if move.query != "" { at.query = move.query }
  if move.fragment != "" { at.fragment = move.fragment }
  at
}

pub fn Campus.journey(self, visit: Visit, limit: Int) -> Journey {
  start = visit.written(:plain)
  var at = visit, site = "", hops = List<PlainHop>(), was_exact = false
  while site == "" and @winner(at) is some(rule) {
    if not (was_exact and rule.move.is_exact) or @has_query_rule(at.path) {
      if hops.size == limit { return Journey { start, hops, end: none } }
      hops.push(PlainHop { to: "", rules: [] })
    }

    site = rule.move.site
    at = at.after(rule.move)
    edit hop = hops[hops.size - 1]
    hop.to = site + at.written(:plain)
    hop.rules.push((rule.text(), rule.credits))
    was_exact = rule.move.is_exact
  }

  Journey { start, hops, end: site + at.written(:plain) }
}

fn credit_of(source: rule_set.Source) -> Credit {
  Credit { department: source.department, note: source.note, file: source.file, line: source.line }
}

fn clash_of(problem: Problem) -> Clash {
  :conflict(earlier) = problem.mistake else panic("every row is well formed")
  Clash { file: problem.file, line: problem.line, earlier: credit_of(earlier.source) }
}

fn described(written: WrittenRule) -> (Text, List<Credit>) {
  ("{written.kind} {written.from} {written.rule.to}", written.rule.sources.map(credit_of))
}

fn compiled_journey(map: map_file.MapFile, written: Str, limit: Limit) -> Journey {
  route = routes.follow(map, address.parse_local(written) else panic("not a path"), limit)
  Journey {
    start: route.start.text(),
    hops: provenance.trace_route(map, route)
      .map(hop => PlainHop { to: hop.to.text(), rules: hop.rules.map(described) }),
    end: if route.ending is :arrived(place) { place.text() } else { none },
  }
}

fn check_against(campus: Campus, visited: [Visit], spelling: Spelling, limit: Limit) {
  var rules = RuleSet(campus.either_slash), problems = List<Problem>()
  for (file, text) in campus.sheets { problems.append(sheet.read_into(edit rules, file, text)) }
  expect problems.map(clash_of) == campus.clashes

  // A clash would stop a build. The other rules are compiled here anyway, to try more of them.
  var reported = List<List<Text>>()
  compiled = map_writer.compile(rules) catch chains.Loops(known) {
    loops.report_without_map(rules, known, found => reported.push(loop_of(found)))
    expect reported.sorted() == campus.loops()
    return
  }

  count = loops.report_from_map(rules, compiled.bytes, found => reported.push(loop_of(found)))
  expect reported.sorted() == campus.loops() and count == reported.size
  map = map_file.open(compiled.bytes)
  for visit in visited {
    expect compiled_journey(map, visit.written(spelling), limit) == campus.journey(visit, limit)
  }
}

fn loop_of(found: [WrittenRule]) -> List<Text> { rotated(found.map(rule => described(rule).0)) }

test "a compiled map agrees with following the rules one by one" (
  drafts: Drafts,
  spelling: Spelling,
  limit: Limit,
) {
  check_against(Campus(drafts, either_slash: each(false, true)), visits(), spelling, limit)
}

// Puts a draft on one of three pages, so that query rules often compete, chain and loop.
fn crowded(draft: Draft, own: Terms?) -> Draft {
  Draft {
    ..draft,
    is_exact: true,
    from: Place.all[Int(draft.from) % 3],
    to: Place.all[Int(draft.to) % 3],
    extra: if own is some(terms) { :terms(terms) } else { :nothing },
    repeats: none,
  }
}

type CrowdedDrafts = List<(Draft, Terms?)> where it.size <= 12

test "on crowded pages, every query takes the model's route, and just its loops are listed" (
  drawn: CrowdedDrafts,
  limit: Limit,
) {
  drafts = drawn.map(((draft, own)) => crowded(draft, own))
  visited = Place.all[..3].flat_map(place => {
    all_queries().map(query => Visit { path: place.path, query, fragment: "" })
  })

  check_against(Campus(drafts, either_slash: each(false, true)), visited, :plain, limit)
}

// The memory that it takes to read and compile a campus's sheets, if each is given many times.
fn memory_to_build(campus: Campus, copies: Int) -> Int {
  sim.bytes_allocated(() => {
    var rules = RuleSet()
    for _ in 0..copies {
      for (file, text) in campus.sheets { _ = sheet.read_into(edit rules, file, text) }
    }

    _ = map_writer.compile(rules) catch chains.Loops(_) {}
  })
}

// Lists grow in steps, so eight times the rows may take somewhat more than eight times the memory.
test "a build's memory grows in step with its rows, however they agree, clash or loop" (
  drafts: Drafts,
) {
  campus = Campus(drafts)
  expect memory_to_build(campus, 256) <= 10 * memory_to_build(campus, 32)
}
