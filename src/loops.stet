// Reports a build's loops, which are of two kinds. A chain that loops stops the rules from
// compiling, and chains.stet finds it. A loop that passes a page with query rules doesn't, and is
// found here. So a build calls `report_from_map` if its rules compiled, and `report_without_map` if
// they didn't.
//
// Whether a visitor leaves a page with query rules depends on their query, so the search follows
// addresses through a compiled map, as a lookup would.
//
// It's enough to start from each such page with no query, and from each query rule's own address.
// If a loop has a destination with its own query, all who take that hop go on alike, and one of
// those starts takes it. If it has none, it can't have a query rule, which would drop a parameter
// for good, so it also catches a visitor with no query.
part proofs/loops

import ./address { Address, Segments }
import ./chains
import ./contents
import ./map_file { MapFile, Unreadable }
import ./map_writer
import ./provenance { WrittenRule }
import ./query_string { Parameter, Parameters }
import ./routes { Hop }
import ./rule_set { Page, RuleSet }

// Reports each loop of the map that these rules compiled into, and returns how many there are.
pub fn report_from_map(rules: RuleSet, compiled: [u8], report: fn([WrittenRule])) -> Int {
  proved require contents.holds(compiled, rules)

  // There's a report just when exact and query rules would send some address round for ever.
  claim (result > 0) == any round: List<Hop> { is_round(rules, round) }

  prove every round: List<Hop> {
    if is_round(rules, round) { not rules.queries.is_empty() }
  } by {
    is_on_query_page(rules, round, 0)
  }

  if rules.queries.is_empty() { return 0 }
  {
    map = map_file.open(compiled)
    found = find(rules, map)
    for hops in found {
      report(hops.flat_map(hop => provenance.rules_behind(map, hop)))
    }

    found.size
  } catch Unreadable(_) {
    panic("a map that compiled can be read")
  }
}

// Reports the chains whose loops stopped these rules from compiling, and then any other loops.
pub fn report_without_map(rules: RuleSet, known: chains.Loops, report: fn([WrittenRule])) {
  for chain in known.all { report(chain.map(position => exact_rule(rules, position))) }

  // The search for the others needs a map. None of them has a rule of those chains, so they're all
  // still there once those are broken.
  if rules.queries.is_empty() { return }
  rest = with_loops_broken(rules, known)
  compiled = map_writer.compile(rest) catch e {
    match e {
      chains.Loops(_) => panic("those loops were broken")
      map_writer.TooLarge(_) => return  // A later build will say so.
    }
  }

  _ = report_from_map(rest, compiled.bytes, report)
}

// Returns rules that compile, since each rule of these loops now leads off the site. If those were
// removed instead, their pages could borrow others, and so make loops that aren't there.
fn with_loops_broken(rules: RuleSet, known: chains.Loops) -> RuleSet {
  var rest = copy rules
  off_site = address.parse("https://loop.invalid/") else panic("that's a URL")
  for position in known.all.flatten() { rest.break_loop_at(position, off_site) }
  rest
}

fn exact_rule(rules: RuleSet, position: Int) -> WrittenRule {
  from = Address { path: rules.exact.key_at(position) }
  WrittenRule { kind: :exact, from, rule: rules.exact.value_at(position) }
}

// All that decides where a visitor goes from here: their page, and those of their parameters that
// some rule names.
data Visit { path: Segments, parameters: Parameters }

fn Visit.of(at: Address, named: Set<Parameter>) -> Visit {
  claim if at.site is none { result.stands_for(at, named) }

  parameters = query_string.parameters(at.query else "").filter(own => named.has(own))
  Visit { path: at.path, parameters }
}

// Which start first led to a visit, and after how many hops.
data Sighting { start: Int, hop_count: Int }

fn find(rules: RuleSet, map: MapFile) -> List<List<Hop>> {
  spec is_held = contents.holds(map.bytes, rules)

  // Each loop that's found is a real one, and if there's any, one is found.
  claim if is_held {
    succeeds and every hops in result { is_round(rules, hops) }
  }

  claim every round: List<Hop> {
    if is_held and is_round(rules, round) { succeeds and result.size > 0 }
  }

  var search = Search { named: named_parameters(rules), seen: Map(), found: Map() }
  all = starts(rules)
  for number, start in all {
    invariant if is_held { search.is_sound(rules) }
    invariant every round: List<Hop> {
      if is_held and search.found.is_empty() {
        search.is_clear(rules, round, number)
          and every done in all[..number] { not is_caught(rules, round, done) }
      }
    }

    search.follow(rules, map, number, start)
  }

  prove every round: List<Hop> {
    if is_round(rules, round) {
      any start in all { is_caught(rules, round, start) }
    }
  } by {
    catches_a_start(rules, round, all)
  }

  search.found.values()
}

// Visitors with different queries may go round the same rules, so a loop is kept under its rules.
type Search { named: Set<Parameter>, seen: Map<Visit, Sighting>, found: Map<List<u32>, List<Hop>> }

// Follows one start until it leaves the pages with query rules, or repeats any visit.
fn Search.follow(edit self, rules: RuleSet, map: MapFile, start: Int, first: Address) {
  proved require names_all(rules, @named)
  proved require every _, sighting in @seen { sighting.start < start }
  spec is_held = contents.holds(map.bytes, rules)
  claim identical(@named, old @named) and @found.size >= old @found.size
  claim every _, sighting in @seen { sighting.start <= start }
  claim if is_held and (old self).is_sound(rules) { succeeds and @is_sound(rules) }
  claim every round: List<Hop> {
    if is_held and @found.is_empty() and (old self).is_clear(rules, round, start) {
      @is_clear(rules, round, start + 1) and not is_caught(rules, round, first)
    }
  }

  var trail = List<Hop>(), at = first
  while onward_hop(rules, map, at) is some(hop) {
    invariant at == if trail.last() is some(last) { last.to } else { first }
    invariant if is_held { is_path(rules, trail) }
    invariant every visit, sighting in @seen {
      sighting.start <= start
        and if sighting.start == start {
          0 <= sighting.hop_count < trail.size
            and if is_held { visit.stands_for(trail[sighting.hop_count].from, @named) }
        } else {
          (old @seen).get(visit) == sighting
        }
    }

    invariant every round: List<Hop> {
      if is_held and not is_caught(rules, round, at) {
        not is_caught(rules, round, first)
          and every taken in trail { not is_caught(rules, round, taken.from) }
      }
    }

    visit = Visit.of(at, @named)
    if @seen.get(visit) is some(sighting) {
      // If an earlier start led here, any loop ahead has been found already.
      if sighting.start != start { break }
      hops = trail[sighting.hop_count..]
      prove if is_held { is_round(rules, hops) } by {
        same_visit(rules, @named, visit, at, hops[0].from)
      }

      _ = @found.get_or_insert(hops.map(taken => taken.rule.rule).sorted(), copy hops)
      return
    }

    @seen[visit] = Sighting { start, hop_count: trail.size }
    at = hop.to
    trail.push(hop)
  }

  prove every round: List<Hop> {
    if is_held and (old self).is_clear(rules, round, start) {
      @is_clear(rules, round, start + 1) and not is_caught(rules, round, first)
    }
  } by {
    prove not is_caught(rules, round, at)
    ends_clear(rules, round, old self, self, start, trail)
  }
}

fn named_parameters(rules: RuleSet) -> Set<Parameter> {
  claim names_all(rules, result)

  var named = Set<Parameter>()
  for _, page in rules.queries {
    invariant every path, done in rules.queries { _rest.has(path) or names_page(named, done) }

    for parameters, _ in page { named.extend(parameters) }
  }

  named
}

fn starts(rules: RuleSet) -> List<Address> {
  claim has_starts(rules, result)

  var all = List<Address>()
  for path, page in rules.queries {
    invariant every done, its_rules in rules.queries {
      _rest.has(done) or has_page_starts(all, done, its_rules)
    }

    all.append(page_starts(path, page))
  }

  all
}

fn page_starts(path: Segments, page: Page) -> List<Address> {
  claim has_page_starts(result, path, page)

  page.map((_, supplied) => Address { path, query: supplied.query }) + [Address { path }]
}

// Returns the hop from here if it could be part of a loop. A chain that doesn't end at a page with
// query rules ends where only a folder rule could apply.
fn onward_hop(rules: RuleSet, map: MapFile, at: Address) -> Hop? {
  claim if contents.holds(map.bytes, rules) {
    succeeds
      and if result is some(hop) { hop.from == at and at.site is none and is_step(rules, hop) }
  }

  claim every round: List<Hop> {
    if contents.holds(map.bytes, rules) and is_caught(rules, round, at) {
      succeeds and result is some(hop) and is_caught(rules, round, hop.to)
    }
  }

  found = routes.next_hop(map, at)
  prove every round: List<Hop> {
    if contents.holds(map.bytes, rules) and is_caught(rules, round, at) {
      found is some(hop) and is_onward(rules, hop) and is_caught(rules, round, hop.to)
    }
  } by {
    has_rule_if_caught(rules, round, at)
    if found is some(hop) { stays_caught(rules, round, hop) }
  }

  hop = try found
  if is_onward(rules, hop) { hop } else { none }
}

fn is_onward(rules: RuleSet, hop: Hop) -> Bool {
  hop.rule.kind is not :folder and hop.to.site is none and rules.queries.has(hop.to.path)
}

// Whether exact and query rules take these hops in turn, and the last leads back to the first.
spec fn is_round(rules: RuleSet, hops: [Hop]) -> Bool {
  opaque
  is_path(rules, hops) and hops.size > 0 and are_alike(rules, hops[hops.size - 1].to, hops[0].from)
}

spec fn is_path(rules: RuleSet, hops: [Hop]) -> Bool {
  (every hop in hops { is_step(rules, hop) })
    and every i in 1..hops.size { are_alike(rules, hops[i - 1].to, hops[i].from) }
}

spec fn is_step(rules: RuleSet, hop: Hop) -> Bool {
  hop.follows(rules) and hop.rule.kind is not :folder
}

// Whether two addresses are the same page, and differ in no parameter that a rule names.
spec fn are_alike(rules: RuleSet, one: Address, other: Address) -> Bool {
  one.site is none
    and other.site is none
    and one.path == other.path
    and every parameter: Parameter {
      if is_named(rules, parameter) {
        one.has_parameter(parameter) == other.has_parameter(parameter)
      }
    }
}

spec fn is_named(rules: RuleSet, parameter: Parameter) -> Bool {
  opaque
  any _, page in rules.queries {
    any parameters, _ in page { parameters.has(parameter) }
  }
}

// So a round goes on for ever: whoever comes back alike is moved by the same rule, and lands alike.
pub proof fn alike_visitors_go_alike(rules: RuleSet, hop: Hop, again: Hop) {
  require is_step(rules, hop), hop.to.site is none, are_alike(rules, again.from, hop.from)
  claim routes.is_moved(rules, again.from)
  claim if again.follows(rules) { is_step(rules, again) and are_alike(rules, again.to, hop.to) }

  shadows_if_alike(rules, again.from, hop)
  if again.follows(rules) { lands_alike(rules, hop, again) }
}
