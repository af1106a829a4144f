// Finds the loops that pass a page with query rules. Whether a visitor leaves such a page depends
// on their query, so this follows addresses through the compiled map, as a lookup would.
//
// It's enough to start from each such page with no query, and from each query rule's own address.
// If a loop has a destination with its own query, all who take that hop go on alike, and one of
// those starts takes it. If it has none, it can't have a query rule, which would drop a parameter
// for good, so it also catches a visitor with no query.
import ./address { Address, Segments }
import ./chains
import ./map_file { MapFile, Unreadable }
import ./map_writer
import ./provenance { WrittenRule }
import ./query_string { Parameter, Parameters }
import ./routes { Hop }
import ./rule_set { RuleSet }

// Reports each loop of the map that these rules compiled into, and returns how many there are.
pub fn report_each(rules: RuleSet, compiled: [u8], report: fn([WrittenRule])) -> Int {
  if rules.queries.is_empty() { return 0 }
  {
    map = map_file.open(compiled)
    found = find(rules, map)
    for hops in found {
      report(hops.flat_map(hop => provenance.rules_behind(map, hop)))
    }

    found.size
  } catch Unreadable(_) {
    panic("a map that compiled can be read")
  }
}

// Reports each loop of rules that didn't compile, since these chains are loops.
pub fn report_all(rules: RuleSet, known: chains.Loops, report: fn([WrittenRule])) {
  for chain in known.all { report(chain.map(position => exact_rule(rules, position))) }

  // No other loop has a rule of those chains, so the rest are compiled without them.
  if rules.queries.is_empty() { return }
  var rest = copy rules
  for position in known.all.flatten() { rest.remove_exact(rules.exact.key_at(position)) }
  compiled = map_writer.compile(rest) catch e {
    match e {
      chains.Loops(_) => panic("those loops were removed")
      map_writer.TooLarge(_) => return  // A later build will say so.
    }
  }

  _ = report_each(rest, compiled.bytes, report)
}

fn exact_rule(rules: RuleSet, position: Int) -> WrittenRule {
  from = Address { path: rules.exact.key_at(position) }
  WrittenRule { kind: :exact, from, rule: rules.exact.value_at(position) }
}

// All that decides where a visitor goes from here: their page, and those of their parameters that
// some rule names.
data Visit { path: Segments, parameters: Parameters }

fn Visit.of(at: Address, named: Set<Parameter>) -> Visit {
  parameters = query_string.parameters(at.query else "").filter(own => named.has(own))
  Visit { path: at.path, parameters }
}

// Which start first led to a visit, and after how many hops.
data Sighting { start: Int, hop_count: Int }

fn find(rules: RuleSet, map: MapFile) -> List<List<Hop>> {
  named = named_parameters(rules)
  var seen = Map<Visit, Sighting>(), found = Map<List<u32>, List<Hop>>()
  for start, first in starts(rules) {
    var trail = List<Hop>(), at = first
    while onward_hop(rules, map, at) is some(hop) {
      visit = Visit.of(at, named)
      if seen.get(visit) is some(sighting) {
        // If an earlier start led here, any loop ahead has been found already.
        if sighting.start == start { add_loop(edit found, trail[sighting.hop_count..]) }
        break
      }

      seen[visit] = Sighting { start, hop_count: trail.size }
      at = hop.to
      trail.push(hop)
    }
  }

  found.values()
}

// Visitors with different queries may go round the same rules, and that's one loop.
fn add_loop(edit found: Map<List<u32>, List<Hop>>, hops: [Hop]) {
  _ = found.get_or_insert(hops.map(hop => hop.rule.rule).sorted(), copy hops)
}

fn named_parameters(rules: RuleSet) -> Set<Parameter> {
  var named = Set<Parameter>()
  for _, page in rules.queries {
    for parameters, _ in page { named.extend(parameters) }
  }

  named
}

fn starts(rules: RuleSet) -> List<Address> {
  var all = List<Address>()
  for path, page in rules.queries {
    for _, supplied in page { all.push(Address { path, query: supplied.query }) }
    all.push(Address { path })
  }

  all
}

// Returns the hop from here if it could be part of a loop. A chain that doesn't end at a page with
// query rules ends where only a folder rule could apply.
fn onward_hop(rules: RuleSet, map: MapFile, at: Address) -> Hop? {
  hop = try routes.next_hop(map, at)
  is_onward =
    hop.rule.kind is not :folder and hop.to.site is none and rules.queries.has(hop.to.path)
  if is_onward { hop } else { none }
}
