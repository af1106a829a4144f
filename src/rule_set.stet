// The rules of one build, gathered from every department.
import ./address { Address, Segments }
import ./query_string { Parameter, Parameters }

pub type Kind = exact | folder | query

// Who supplied a rule, and where they wrote it.
pub data Source { department: Text, note: Text, file: Text, line: Size }

// A rule has several sources if it was supplied more than once.
pub data Rule { to: Address, sources: List<Source> }

// The query is the one that the rule's first source wrote.
pub data QueryRule { query: Text, rule: Rule }

// The query rules of one page, each under the parameters that it matches.
pub type Page = Map<Parameters, QueryRule>

// Each rule is kept under the path that it moves.
pub type RuleSet {
  pub readonly exact: Map<Segments, Rule>,
  pub readonly folders: Map<Segments, Rule>,
  pub readonly queries: Map<Segments, Page>,
  // Whether a page with no exact rule borrows that of its other form.
  pub readonly either_slash: Bool,
}
  // Every rule is credited to someone, and has a destination that a map can store.
  claim every _, rule in @exact { rule.sources.size > 0 and rule.to.is_page() }
  claim every _, rule in @folders {
    rule.sources.size > 0 and rule.to.is_tidy() and rule.to.is_folder()
  }
  claim every _, page in @queries { is_sound(page) }

pub fn RuleSet.new(either_slash: Bool = false) -> RuleSet {
  claim result.exact.is_empty() and result.folders.is_empty() and result.queries.is_empty()
  claim result.either_slash == either_slash

  RuleSet { exact: Map(), folders: Map(), queries: Map(), either_slash }
}

// Returns the position in `exact` of the rule that a page uses, which may be a borrowed one.
pub fn RuleSet.exact_position(self, path: Segments) -> Int? {
  claim match result {
    some(position) => 0 <= position < @exact.size and @exact_path(path) == @exact.key_at(position)
    none => @exact_path(path) is none
  }

  if @exact.position(path) is some(own) { return own }
  if not @either_slash { return none }
  lent = try @exact.position(try address.other_form(path))
  if @exact.value_at(lent).to.is_at(path) { none } else { lent }
}

// The path that was written in the exact rule that a page uses: its own, or else its other form,
// unless that one's rule leads straight back to the page.
pub spec fn RuleSet.exact_path(self, path: Segments) -> Segments? {
  if @exact.has(path) { return path }
  if path.size > Size.max_items() { return none }  // Only a proof's list can be that long.
  other = try address.other_form(path)
  to = (try @exact.get(other)).to
  if @either_slash and (to.site is not none or to.path != path) { other } else { none }
}

pub spec fn RuleSet.exact_rule(self, path: Segments) -> Rule? { @exact.get(try @exact_path(path)) }

// Where the earlier rule leads, and who supplied it first. A build keeps one of these for every row
// that clashes, so it doesn't hold the rule's whole list of sources.
pub data Conflict { to: Address, source: Source }

// Fails if an earlier rule of this kind sends the same path somewhere else. Query rules also have
// to have the same parameters.
pub fn RuleSet.add(edit self, kind: Kind, from: Address, to: Address, source: Source) {
  proved require to.is_page() and (kind is not :query or from.has_any_parameter())
  spec parameters = query_string.parameters(from.query else "")
  claim kind is :query or identical(@queries, old @queries)
  claim if kind is :exact {
    identical(@folders, old @folders)
      and is_added(old @exact, @exact, from.path, to, source) == succeeds
  }

  claim if kind is :folder {
    identical(@exact, old @exact)
      and is_added(old @folders, @folders, from.as_folder().path, to.as_folder(), source)
        == succeeds
  }

  claim if kind is :query {
    identical(@exact, old @exact)
      and identical(@folders, old @folders)
      and is_query_added(old @queries, @queries, from, parameters, to, source) == succeeds
  }

  // No other rule is refused, and one that's refused changes nothing.
  claim fails == match kind {
    :exact => is_sent_elsewhere(old @exact, from.path, to)
    :folder => is_sent_elsewhere(old @folders, from.as_folder().path, to.as_folder())
    :query =>
      query_rule(old @queries, from.path, parameters) is some(earlier) and earlier.rule.to != to
  }

  claim if fails {
    @exact == old @exact and @folders == old @folders and @queries == old @queries
  }

  match kind {
    :exact => add_rule(edit @exact, from.path, to, source)
    :folder => add_rule(edit @folders, from.as_folder().path, to.as_folder(), source)
    :query => add_query_rule(edit @queries, from, to, source)
  }
}

// Leads the exact rule at this position off the site. It's only for `loops.with_loops_broken`,
// whose rules are searched for more loops and never saved.
pub fn RuleSet.break_loop_at(edit self, position: Int, off_site: Address) {
  require 0 <= position < @exact.size
  proved require off_site.is_page()

  path = copy @exact.key_at(position)
  @exact[path].to = off_site
}

fn add_rule(edit rules: Map<Segments, Rule>, from: Segments, to: Address, source: Source) {
  proved require every _, rule in rules { rule.sources.size > 0 }
  claim fails == is_sent_elsewhere(old rules, from, to)
  claim if succeeds {
    rules.get(from) is some(rule) and rule.to == to and rule.sources.has(source)
  }

  claim if succeeds { is_added(old rules, rules, from, to, source) } else { rules == old rules }

  // No rule is ever replaced, and no department loses its credit.
  claim every path, earlier in old rules {
    rules.get(path) is some(rule)
      and rule.to == earlier.to
      and rule.sources.starts_with(earlier.sources)
  }

  rules.get_or_insert(from, Rule { to, sources: [] }).credit(to, source)
}

fn add_query_rule(edit pages: Map<Segments, Page>, from: Address, to: Address, source: Source) {
  proved require to.is_page() and from.has_any_parameter()
  proved require every _, page in pages { is_sound(page) }
  claim every _, page in pages { is_sound(page) }

  query = from.query else ""
  parameters = query_string.parameters(query)
  edit page = pages.get_or_insert(from.path, Map())
  edit supplied =
    page.get_or_insert(parameters, QueryRule { query, rule: Rule { to, sources: [] } })
  supplied.rule.credit(to, source)
}

// Credits a source that agrees with the rule, and refuses one that doesn't.
inline fn Rule.credit(edit self, to: Address, source: Source) {
  if @to != to { fail Conflict { to: @to, source: @sources[0] } }
  @sources.push(source)
}

// Whether the page has rules, and each is credited, can be stored and is under its own parameters.
spec fn is_sound(page: Page) -> Bool {
  page.size > 0 and every parameters, supplied in page {
    supplied.rule.sources.size > 0
      and supplied.rule.to.is_page()
      and parameters.size > 0
      and query_string.lists(supplied.query, parameters)
  }
}

pub spec fn query_rule(
  pages: Map<Segments, Page>,
  path: Segments,
  parameters: Parameters,
) -> QueryRule? {
  (try pages.get(path)).get(parameters)
}

spec fn is_sent_elsewhere(rules: Map<Segments, Rule>, from: Segments, to: Address) -> Bool {
  rules.get(from) is some(earlier) and earlier.to != to
}

// Whether the only change is that this source is now credited with this rule, after any others.
spec fn is_added(
  before: Map<Segments, Rule>,
  after: Map<Segments, Rule>,
  from: Segments,
  to: Address,
  source: Source,
) -> Bool {
  credited = if before.get(from) is some(earlier) { earlier.sources } else { [] }
  after.get(from) is some(rule)
    and rule.to == to
    and rule.sources == credited + [source]
    and every other: Segments { other == from or after.get(other) == before.get(other) }
}

// The same for a query rule, which keeps the query that was written first.
spec fn is_query_added(
  before: Map<Segments, Page>,
  after: Map<Segments, Page>,
  from: Address,
  parameters: Parameters,
  to: Address,
  source: Source,
) -> Bool {
  earlier = query_rule(before, from.path, parameters)
  query_rule(after, from.path, parameters) is some(added)
    and added.query == (earlier?.query else from.query else "")
    and added.rule.to == to
    and added.rule.sources == (if earlier is some(had) { had.rule.sources } else { [] }) + [source]
    and every path: Segments {
      every other: Parameters {
        (path == from.path and other == parameters)
          or query_rule(after, path, other) == query_rule(before, path, other)
      }
    }
}

// Whether a query rule has these parameters, and the visitor has its path and all of them.
pub spec fn RuleSet.matches(self, at: Address, parameters: Parameters) -> Bool {
  query_rule(@queries, at.path, parameters) is not none
    and every parameter in parameters { at.has_parameter(parameter) }
}

pub spec fn RuleSet.has_match(self, at: Address) -> Bool {
  any parameters: Parameters { @matches(at, parameters) }
}

// Whether the query rule with these parameters matches, and beats every other that does.
pub spec fn RuleSet.wins(self, at: Address, parameters: Parameters) -> Bool {
  opaque
  @matches(at, parameters) and every other: Parameters {
    if @matches(at, other) { other == parameters or query_string.beats(parameters, other) }
  }
}

// Which query rule wins depends only on which parameters the visitor has, and which rules there
// are. So neither the order or spelling of a query nor the order of the rows can change it.
pub proof fn order_never_decides(
  rules: RuleSet,
  at: Address,
  reordered: RuleSet,
  respelled: Address,
) {
  require every parameter: Parameter {
    at.has_parameter(parameter) == respelled.has_parameter(parameter)
  }

  require every parameters: Parameters {
    (query_rule(rules.queries, at.path, parameters) is none)
      == (query_rule(reordered.queries, respelled.path, parameters) is none)
  }

  claim rules.has_match(at) == reordered.has_match(respelled)
  claim every one: Parameters {
    every other: Parameters {
      if rules.wins(at, one) and reordered.wins(respelled, other) { one == other }
    }
  }

  prove every parameters: Parameters {
    rules.matches(at, parameters) == reordered.matches(respelled, parameters)
  }
}

// Whether a folder that has at least this many segments holds the path.
pub spec fn RuleSet.has_folder(self, path: [Text], least_depth: Int) -> Bool {
  any depth in max(least_depth, 0)..=path.size { @folders.has(path[..depth]) }
}
