// Checks the whole way from CSV to an explained route against a slow reading of SPEC.md, which
// keeps the rules in a list, compares plain strings and shortens nothing.
import ./chains
import ./map_file
import ./provenance
import ./routes
import ./samples { at, compile_rows }

// There are few places, so that rules often chain, nest and loop.
table Place | path: Str {
  top       | "/"
  a         | "/a"
  a_slash   | "/a/"
  ab        | "/ab"
  a_b       | "/a/b"
  a_b_a     | "/a/b/a"
  b         | "/b"
  b_a       | "/b/a"
  c         | "/c"
}

type Extra = nothing | query | fragment | other_site
data Draft { is_exact: Bool, from: Place, to: Place, extra: Extra }
type Drafts = List<Draft> where it.size <= 12
type Limit = Int where 1 <= it <= 5

// A folder's paths have no final slash here.
data PlainRule {
  is_exact: Bool,
  from: Text,
  to: Text,
  query: Text,
  fragment: Text,
  department: Text,
}

// Leaves out a draft for a path that already has a rule of its kind, since a build refuses those.
fn plain_rules(drafts: [Draft]) -> List<PlainRule> {
  var rules = List<PlainRule>()
  for number, draft in drafts {
    from = if draft.is_exact { draft.from.path } else { draft.from.path.trim_suffix("/") }
    to = if draft.is_exact { draft.to.path } else { draft.to.path.trim_suffix("/") }
    if rules.any(rule => rule.is_exact == draft.is_exact and rule.from == from) { continue }
    rules.push(PlainRule {
      is_exact: draft.is_exact,
      from,
      to: if draft.extra is :other_site { "http://other{to}" } else { to },
      query: if draft.extra is :query { "?{number}" } else { "" },
      fragment: if draft.extra is :fragment { "#{number}" } else { "" },
      department: "D{number}",
    })
  }

  rules
}

fn PlainRule.row(self) -> Text {
  (kind, slash) = if @is_exact { ("exact", "") } else { ("folder", "/") }
  "{kind},{@from}{slash},{@to}{slash}{@query}{@fragment},{@department}"
}

fn winner(rules: [PlainRule], path: Str) -> PlainRule? {
  if rules.first_where(rule => rule.is_exact and rule.from == path) is some(rule) { return rule }
  rules
    .filter(
      rule => not rule.is_exact and path.starts_with("/") and "{path}/".starts_with("{rule.from}/")
    )
    .max_by(rule => rule.from.size)
}

// More exact rules in a row than there are rules means that one came round again.
fn has_loop(rules: [PlainRule]) -> Bool {
  rules.any(first => {
    var path = first.from
    for _ in 0..=rules.size {
      rule = rules.first_where(rule => rule.is_exact and rule.from == path) else return false
      path = rule.to
    }

    true
  })
}

// The end is none if the route is over the limit.
data Journey { end: Text?, hop_count: Int, departments: List<Text> }

fn plain_journey(rules: [PlainRule], start: Str, limit: Int) -> Journey {
  var path: Text = start, query = "?mine", fragment = ""
  var hop_count = 0, departments = List<Text>(), was_exact = false
  while winner(rules, path) is some(rule) {
    if not (was_exact and rule.is_exact) {
      if hop_count == limit { return Journey { end: none, hop_count, departments } }
      hop_count += 1
    }

    path = rule.to + path[rule.from.size..]
    if path == "" or path == "http://other" { path.add("/") }
    if rule.query != "" { query = rule.query }
    if rule.fragment != "" { fragment = rule.fragment }
    departments.push(rule.department)
    was_exact = rule.is_exact
  }

  Journey { end: "{path}{query}{fragment}", hop_count, departments }
}

fn compiled_journey(map: map_file.MapFile, start: Str, limit: Limit) -> Journey {
  route = routes.follow(map, at("{start}?mine"), limit)
  var departments = List<Text>()
  for hop in provenance.trace_route(map, route) {
    for written in hop.rules {
      departments.append(written.rule.sources.map(source => source.department))
    }
  }

  end = if route.ending is :arrived(place) { place.text() } else { none }
  Journey { end, hop_count: route.hops.size, departments }
}

test "a compiled map agrees with following the rules one by one" (drafts: Drafts, limit: Limit) {
  rules = plain_rules(drafts)
  lines = rules.map(rule => rule.row())
  rows = lines.map(line => line[..])
  if has_loop(rules) {
    expect compile_rows(rows) fails chains.Loops { .. }
    return
  }

  map = map_file.open(compile_rows(rows))
  for place in Place.all {
    for start in [place.path + "", place.path.trim_suffix("/") + "/x/"] {
      expect compiled_journey(map, start, limit) == plain_journey(rules, start, limit)
    }
  }
}
