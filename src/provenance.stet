// Recovers the rules behind a route's hops, as their departments wrote them.
import ./address { Address }
import ./map_file { MapFile, Match, Unreadable }
import ./routes { Hop, Route }
import ./rule_set { Kind, Rule }

pub data WrittenRule { kind: Kind, from: Address, rule: Rule }

// A hop has more than one rule if it's a shortened chain.
pub data TracedHop { to: Address, rules: List<WrittenRule> }

pub fn trace_route(map: MapFile, route: Route) -> List<TracedHop> {
  route.hops.map(hop => TracedHop { to: hop.to, rules: rules_behind(map, hop) })
}

// Shortening leaves every rule in the tree, so a chain can be walked again from its first rule.
fn rules_behind(map: MapFile, hop: Hop) -> List<WrittenRule> {
  var rules: List<WrittenRule> = [written_rule(map, hop.from, hop.rule)]
  for previous in 0..map.chain_length(hop.rule) - 1 {
    at = rules[previous].rule.to
    found = map.find(at.path) else fail Unreadable.damaged
    rules.push(written_rule(map, at, found))
  }

  rules
}

fn written_rule(map: MapFile, at: Address, found: Match) -> WrittenRule {
  WrittenRule {
    kind: found.kind,
    from: Address { path: at.path[..found.depth] },
    rule: Rule { to: map.written_destination(found), sources: map.sources(found) },
  }
}
