// Recovers the rules behind a route's hops, as their departments wrote them.
import ./address { Address, Segments }
import ./chains
import ./contents
import ./map_file { MapFile, Match, Unreadable }
import ./map_writer
import ./query_string { Parameters }
import ./routes { Hop, HopLimit, Route }
import ./rule_set { Kind, Rule, RuleSet }

pub data WrittenRule { kind: Kind, from: Address, rule: Rule }

// A hop has more than one rule if it's a shortened chain.
pub data TracedHop { to: Address, rules: List<WrittenRule> }

pub fn trace_route(map: MapFile, route: Route) -> List<TracedHop> {
  claim every given: RuleSet {
    if is_traceable(map, given, route) {
      succeeds
        and result.size == route.hops.size
        and every i, hop in route.hops { result[i].explains(given, hop) }
    }
  }

  route.hops.map(hop => TracedHop { to: hop.to, rules: rules_behind(map, hop) })
}

// Every hop of every lookup is credited to all who supplied its rules, and to nobody else.
pub proof fn lookups_are_credited(given: RuleSet, start: Address, limit: HopLimit) {
  claim if map_writer.compile(given) returns compiled
      and map_file.open(compiled.bytes) returns map
      and routes.follow(map, start, limit) returns route {
    is_traceable(map, given, route)
      and if trace_route(map, route) returns traced {
        traced.size == route.hops.size
          and every i, hop in route.hops { traced[i].explains(given, hop) }
      }
  }
}

// Shortening leaves every rule in the tree, so a chain can be walked again from its first rule.
pub fn rules_behind(map: MapFile, hop: Hop) -> List<WrittenRule> {
  claim every given: RuleSet {
    if contents.holds(map.bytes, given) and hop.is_from(map) {
      succeeds and is_chain(given, hop, result)
    }
  }

  prove every given: RuleSet {
    if contents.holds(map.bytes, given) and hop.is_from(map) {
      contents.is_winner(map.bytes, given, hop.from, hop.rule)
    }
  } by {
    contents.stored_rule_wins(map, given, hop.from, hop.rule)
  }

  var rules: List<WrittenRule> = [written_rule(map, hop.from, hop.rule)]
  length = map.chain_length(hop.rule)
  for previous in 0..length - 1 {
    invariant rules.size == previous + 1
    invariant every given: RuleSet {
      if contents.holds(map.bytes, given) and hop.is_from(map) {
        starts_chain(given, hop, rules)
          and if hop.rule.kind is :folder {
            length == 1
          } else {
            chains.has_rules_left(given, rules[previous].rule.to, length - 1 - previous)
          }
      }
    }

    at = rules[previous].rule.to
    found = map.find(at.path) else fail Unreadable.damaged
    prove every given: RuleSet {
      if contents.holds(map.bytes, given) {
        contents.is_path_winner(map.bytes, given, at.path, found)
      }
    }

    prove every given: RuleSet {
      if contents.holds(map.bytes, given) and hop.is_from(map) {
        chains.goes_on(given, at) and not given.has_match(at)
      }
    }

    prove every given: RuleSet {
      if contents.holds(map.bytes, given) and hop.is_from(map) {
        chains.goes_on(given, at)
          and found.kind == :exact
          and contents.is_winner(map.bytes, given, at, found)
      }
    }

    rules.push(written_rule(map, at, found))
  }

  rules
}

fn written_rule(map: MapFile, at: Address, found: Match) -> WrittenRule {
  claim if succeeds {
    result.kind == found.kind and is_written_for(result.from.path, at, found)
  }

  claim every given: RuleSet {
    if contents.is_winner(map.bytes, given, at, found) {
      succeeds and result.is_in(given, found.parameters)
    }
  }

  var path = copy at.path[..found.depth]
  if found.is_borrowed {
    path = address.other_form(at.path) else fail Unreadable.damaged
  }

  WrittenRule {
    kind: found.kind,
    from: Address { path, query: map.written_query(found) },
    rule: Rule { to: map.written_destination(found), sources: map.sources(found) },
  }
}

// Whether the path is the part of the address that was matched, or for a borrowed rule, its other
// form.
spec fn is_written_for(path: Segments, at: Address, found: Match) -> Bool {
  if found.is_borrowed { return address.other_form(at.path) == path }
  path.size == found.depth and path.is_prefix_of(at.path)
}

spec fn is_traceable(map: MapFile, given: RuleSet, route: Route) -> Bool {
  contents.holds(map.bytes, given) and every hop in route.hops { hop.is_from(map) }
}

spec fn TracedHop.explains(self, given: RuleSet, hop: Hop) -> Bool {
  @to == hop.to and is_chain(given, hop, @rules)
}

// Whether it's the hop's one folder rule, or else the whole chain from its address.
spec fn is_chain(given: RuleSet, hop: Hop, rules: [WrittenRule]) -> Bool {
  opaque
  starts_chain(given, hop, rules) and match hop.rule.kind {
    :folder => rules.size == 1
    :exact | :query => not chains.goes_on(given, rules[rules.size - 1].rule.to)
  }
}

// Whether the first rule is the hop's own, and each of the rest is for where the one before it led.
spec fn starts_chain(given: RuleSet, hop: Hop, rules: [WrittenRule]) -> Bool {
  rules.size > 0
    and is_written_for(rules[0].from.path, hop.from, hop.rule)
    and rules[0].kind == hop.rule.kind
    and (every written in rules { written.is_in(given, hop.rule.parameters) })
    and every i in 1..rules.size {
      rules[i].kind == :exact
        and chains.goes_on(given, rules[i - 1].rule.to)
        and given.exact_path(rules[i - 1].rule.to.path) == rules[i].from.path
    }
}

// Whether just this rule was given, with the same destination and the same list of credits. A query
// rule has to be the one for the parameters that were matched.
spec fn WrittenRule.is_in(self, given: RuleSet, matched: Parameters) -> Bool {
  @from.site is none and @from.fragment is none and match @kind {
    :exact => @from.query is none and given.exact.get(@from.path) == @rule
    :folder => @from.query is none and given.folders.get(@from.path) == @rule
    :query => rule_set.query_rule(given.queries, @from.path, matched) is some(supplied)
      and @from.query == supplied.query
      and @rule == supplied.rule
  }
}
