// The terms and lemmas behind the claims of loops.stet.
part of loops

spec fn names_all(rules: RuleSet, named: Set<Parameter>) -> Bool {
  every parameter: Parameter {
    if is_named(rules, parameter) { named.has(parameter) }
  }
}

spec fn names_page(named: Set<Parameter>, page: Page) -> Bool {
  every parameters, _ in page {
    every parameter in parameters { named.has(parameter) }
  }
}

spec fn Visit.stands_for(self, at: Address, named: Set<Parameter>) -> Bool {
  opaque
  at.site is none and at.path == @path and every parameter: Parameter {
    @parameters.has(parameter) == (at.has_parameter(parameter) and named.has(parameter))
  }
}

proof fn same_visit(
  rules: RuleSet,
  named: Set<Parameter>,
  visit: Visit,
  one: Address,
  other: Address,
) {
  require names_all(rules, named), visit.stands_for(one, named), visit.stands_for(other, named)
  claim are_alike(rules, one, other)
}

spec fn Search.is_sound(self, rules: RuleSet) -> Bool {
  every _, hops in @found { is_round(rules, hops) }
}

// Whether this round would catch none of the visits that the first few starts led to.
spec fn Search.is_clear(self, rules: RuleSet, round: [Hop], start_count: Int) -> Bool {
  every visit, sighting in @seen {
    every at: Address {
      if sighting.start < start_count and visit.stands_for(at, @named) {
        not is_caught(rules, round, at)
      }
    }
  }
}

proof fn ends_clear(
  rules: RuleSet,
  round: [Hop],
  before: Search,
  search: Search,
  start: Int,
  trail: [Hop],
) {
  require identical(search.named, before.named),
    names_all(rules, search.named),
    before.is_clear(rules, round, start)
  require every taken in trail { not is_caught(rules, round, taken.from) }
  require every visit, sighting in search.seen {
    sighting.start <= start
      and if sighting.start == start {
        0 <= sighting.hop_count < trail.size
          and visit.stands_for(trail[sighting.hop_count].from, search.named)
      } else {
        before.seen.get(visit) == sighting
      }
  }

  claim search.is_clear(rules, round, start + 1)

  prove every visit, sighting in search.seen {
    every at: Address {
      if sighting.start == start and visit.stands_for(at, search.named) {
        not is_caught(rules, round, at)
      }
    }
  } by {
    if is_caught(rules, round, at) {
      caught_alike(rules, round, at, trail[sighting.hop_count].from)
    }
  }
}

// The parameters of the hop's first rule. An exact rule has none.
spec fn matched(hop: Hop) -> Parameters {
  if hop.rule.kind is :query { hop.rule.parameters } else { [] }
}

// Whether the page's rule with these parameters wins for this visitor.
spec fn takes(rules: RuleSet, at: Address, key: Parameters) -> Bool {
  at.site is none
    and if key.is_empty() {
      not rules.has_match(at) and rules.exact_rule(at.path) is not none
    } else {
      rules.wins(at, key)
    }
}

// Where the chain ends that starts at the page's rule with these parameters.
spec fn target(rules: RuleSet, path: Segments, key: Parameters) -> Address? {
  first = if key.is_empty() {
    (try rules.exact_rule(path)).to
  } else {
    (try rule_set.query_rule(rules.queries, path, key)).rule.to
  }

  chains.walk(rules, first, rules.exact.size)
}

// Whether the hop's destination has its own query, so that the visitor's is lost.
spec fn replaces(rules: RuleSet, hop: Hop) -> Bool {
  target(rules, hop.from.path, matched(hop))?.query is not none
}

// What an exact or query hop does to a visitor's page and parameters.
spec fn is_move(rules: RuleSet, hop: Hop) -> Bool {
  end = target(rules, hop.from.path, matched(hop)) else return false
  takes(rules, hop.from, matched(hop))
    and not chains.goes_on(rules, hop.to)
    and hop.to.site == end.site
    and hop.to.path == end.path
    and every parameter: Parameter {
      hop.to.has_parameter(parameter)
        == if end.query is none {
          hop.from.has_parameter(parameter) and not matched(hop).has(parameter)
        } else {
          end.has_parameter(parameter)
        }
    }
}

proof fn moves(rules: RuleSet, hop: Hop) {
  require is_step(rules, hop)
  claim is_move(rules, hop)

  if routes.first_rule(rules, hop.from, hop.rule) is some(first) {
    prove every visitor: Address {
      if hop.carries(visitor)
          and hop.to == chains.walk(rules, visitor.sent_to(first.to), rules.exact.size) {
        is_move(rules, hop)
      }
    } by {
      chains.walk_carries(rules, visitor, first.to, rules.exact.size)
    }
  }
}

// Whether the visitor has all that the hop matched, and nothing that matters which its own lacked.
spec fn shadows(rules: RuleSet, at: Address, hop: Hop) -> Bool {
  at.site is none
    and at.path == hop.from.path
    and (every parameter in matched(hop) { at.has_parameter(parameter) })
    and every parameter: Parameter {
      if is_named(rules, parameter) and at.has_parameter(parameter) {
        hop.from.has_parameter(parameter)
      }
    }
}

proof fn is_key_named(rules: RuleSet, path: Segments, key: Parameters) {
  claim if rule_set.query_rule(rules.queries, path, key) is not none {
    key.size > 0 and every parameter in key { is_named(rules, parameter) }
  }
}

proof fn takes_same_rule(rules: RuleSet, at: Address, hop: Hop) {
  require takes(rules, hop.from, matched(hop)), shadows(rules, at, hop)
  claim takes(rules, at, matched(hop))

  prove every key: Parameters {
    if rules.matches(at, key) { rules.matches(hop.from, key) }
  }
}

proof fn takes_one_rule(rules: RuleSet, at: Address, one: Parameters, other: Parameters) {
  require takes(rules, at, one), takes(rules, at, other)
  claim one == other
}

proof fn shadows_if_alike(rules: RuleSet, at: Address, hop: Hop) {
  require takes(rules, hop.from, matched(hop)), are_alike(rules, at, hop.from)
  claim shadows(rules, at, hop)
}

// Two hops by one rule land alike if they started alike, or if its destination has its own query.
proof fn lands_alike(rules: RuleSet, hop: Hop, other: Hop) {
  require is_step(rules, hop), other.follows(rules), shadows(rules, other.from, hop)
  claim is_step(rules, other) and matched(other) == matched(hop)
  claim other.to.site == hop.to.site and other.to.path == hop.to.path
  claim if hop.to.site is none
      and (replaces(rules, hop) or are_alike(rules, other.from, hop.from)) {
    are_alike(rules, other.to, hop.to)
  }

  claim if not replaces(rules, hop) {
    every parameter: Parameter {
      if other.to.has_parameter(parameter) { other.from.has_parameter(parameter) }
    }
  }

  moves(rules, hop)
  takes_same_rule(rules, other.from, hop)
  moves(rules, other)
  takes_one_rule(rules, other.from, matched(hop), matched(other))
}

spec fn after(round: [Hop], i: Int) -> Int {
  if i + 1 < round.size { i + 1 } else { 0 }
}

proof fn links(rules: RuleSet, round: [Hop], i: Int) {
  require is_round(rules, round), 0 <= i < round.size
  claim is_step(rules, round[i]) and are_alike(rules, round[i].to, round[after(round, i)].from)
}

spec fn is_bare(rules: RuleSet, at: Address) -> Bool {
  every parameter: Parameter {
    not (is_named(rules, parameter) and at.has_parameter(parameter))
  }
}

spec fn is_all_exact(rules: RuleSet, round: [Hop]) -> Bool {
  every hop in round { matched(hop).is_empty() and not replaces(rules, hop) }
}

// Whether the visitor is bound to go round from this hop on.
spec fn joins(rules: RuleSet, round: [Hop], i: Int, at: Address) -> Bool {
  opaque
  0 <= i < round.size
    and shadows(rules, at, round[i])
    and (are_alike(rules, at, round[i].from)
      or replaces(rules, round[i])
      or (is_bare(rules, at) and is_all_exact(rules, round)))
}

spec fn is_caught(rules: RuleSet, round: [Hop], at: Address) -> Bool {
  opaque
  is_round(rules, round) and any i in 0..round.size { joins(rules, round, i, at) }
}

proof fn is_on_query_page(rules: RuleSet, round: [Hop], i: Int) {
  require is_round(rules, round), 0 <= i < round.size
  claim rules.queries.has(round[i].from.path)

  spec before = if i == 0 { round.size - 1 } else { i - 1 }
  moves(rules, round[before])
}

proof fn joins_next(rules: RuleSet, round: [Hop], i: Int, hop: Hop) {
  require is_round(rules, round), joins(rules, round, i, hop.from), hop.follows(rules)
  claim is_onward(rules, hop) and joins(rules, round, after(round, i), hop.to)

  spec next = round[after(round, i)]
  links(rules, round, i)
  lands_alike(rules, round[i], hop)
  is_on_query_page(rules, round, after(round, i))
  if are_alike(rules, hop.from, round[i].from) or replaces(rules, round[i]) {
    shadows_if_alike(rules, hop.to, next)
  }
}

proof fn stays_caught(rules: RuleSet, round: [Hop], hop: Hop) {
  require is_caught(rules, round, hop.from), hop.follows(rules)
  claim is_onward(rules, hop) and is_caught(rules, round, hop.to)

  prove every i in 0..round.size {
    if joins(rules, round, i, hop.from) {
      is_onward(rules, hop) and is_caught(rules, round, hop.to)
    }
  } by {
    joins_next(rules, round, i, hop)
  }
}

proof fn has_rule_if_caught(rules: RuleSet, round: [Hop], at: Address) {
  require is_caught(rules, round, at)
  claim routes.is_moved(rules, at)
}

proof fn caught_alike(rules: RuleSet, round: [Hop], at: Address, other: Address) {
  require is_caught(rules, round, at), are_alike(rules, at, other)
  claim is_caught(rules, round, other)

  prove every i in 0..round.size {
    if joins(rules, round, i, at) { joins(rules, round, i, other) }
  } by {
    is_key_named(rules, at.path, matched(round[i]))
  }
}

// Unless a destination has its own query, a parameter that's gone never comes back.
proof fn stays_lost(rules: RuleSet, round: [Hop], lost: Parameter, first: Int, last: Int) {
  require is_round(rules, round), every hop in round { not replaces(rules, hop) }
  require 0 <= first <= last < round.size,
    is_named(rules, lost),
    not round[first].from.has_parameter(lost)
  decreases last - first
  claim not round[last].from.has_parameter(lost) and not round[last].to.has_parameter(lost)

  moves(rules, round[first])
  if first < last { stays_lost(rules, round, lost, first + 1, last) }
}

proof fn drops_nothing(rules: RuleSet, round: [Hop], i: Int) {
  require is_round(rules, round), every hop in round { not replaces(rules, hop) }
  require 0 <= i < round.size
  claim matched(round[i]).is_empty()

  if matched(round[i]).first() is some(lost) {
    moves(rules, round[i])
    is_key_named(rules, round[i].from.path, matched(round[i]))
    prove matched(round[i]).has(lost) and not round[i].to.has_parameter(lost)
    if i + 1 < round.size { stays_lost(rules, round, lost, i + 1, round.size - 1) }

    stays_lost(rules, round, lost, 0, i)
  }
}

// Whether there's a start for each page with query rules, and for each of those rules.
spec fn has_starts(rules: RuleSet, all: [Address]) -> Bool {
  every path, page in rules.queries { has_page_starts(all, path, page) }
}

spec fn has_page_starts(all: [Address], path: Segments, page: Page) -> Bool {
  all.has(Address { path })
    and every _, supplied in page { all.has(Address { path, query: supplied.query }) }
}

proof fn has_start(rules: RuleSet, all: [Address], path: Segments, key: Parameters) {
  require has_starts(rules, all), rules.queries.has(path)
  require key.is_empty() or rule_set.query_rule(rules.queries, path, key) is not none
  claim any start in all { is_start(start, path, key) }
}

spec fn is_start(start: Address, path: Segments, key: Parameters) -> Bool {
  opaque
  start.site is none
    and start.path == path
    and every parameter: Parameter { start.has_parameter(parameter) == key.has(parameter) }
}

proof fn starts_at(rules: RuleSet, round: [Hop], all: [Address], i: Int) {
  require is_round(rules, round), has_starts(rules, all), 0 <= i < round.size
  require replaces(rules, round[i]) or is_all_exact(rules, round)
  claim any start in all { is_caught(rules, round, start) }

  is_on_query_page(rules, round, i)
  prove matched(round[i]).is_empty() or rules.matches(round[i].from, matched(round[i]))
  has_start(rules, all, round[i].from.path, matched(round[i]))
  prove every start in all {
    if is_start(start, round[i].from.path, matched(round[i])) { is_caught(rules, round, start) }
  } by {
    prove shadows(rules, start, round[i])
    prove joins(rules, round, i, start)
  }
}

proof fn catches_a_start(rules: RuleSet, round: [Hop], all: [Address]) {
  require is_round(rules, round), has_starts(rules, all)
  claim any start in all { is_caught(rules, round, start) }

  prove every i in 0..round.size {
    if replaces(rules, round[i]) {
      any start in all { is_caught(rules, round, start) }
    }
  } by {
    starts_at(rules, round, all, i)
  }

  if every hop in round { not replaces(rules, hop) } {
    prove every i in 0..round.size { matched(round[i]).is_empty() } by {
      drops_nothing(rules, round, i)
    }

    starts_at(rules, round, all, 0)
  }
}
