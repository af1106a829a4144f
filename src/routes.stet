// Follows an address from rule to rule, until none applies or the hop limit is reached.
part proofs/routes

import ./address { Address }
import ./chains { Shortcut }
import ./contents
import ./layout
import ./map_file { MapFile, Match }
import ./map_writer
import ./rule_set { Rule, RuleSet }

pub type HopLimit = Int where 1 <= it <= 100, "has to be from 1 to 100"

// One redirect. A shortened chain is a single hop.
pub data Hop { from: Address, rule: Match, to: Address }

pub type Ending = arrived(Address) | over_limit

pub data Route { start: Address, hops: List<Hop>, ending: Ending }

pub fn follow(map: MapFile, start: Address, limit: HopLimit) -> Route {
  claim if succeeds { result.start == start and is_trail(map, start, result.hops) }
  claim if succeeds {
    every hop in result.hops { obeys(map, hop) }
  }

  claim if succeeds and layout.is_tree(map.bytes) and layout.has_query_trees(map.bytes) {
    every hop in result.hops { hop.is_from(map) }
  }

  claim if succeeds { result.hops.size <= limit }

  // Each hop can make the address longer, so a trail that went on and on would fill the memory.
  claim if succeeds { result.hops.size <= 100 }

  // So `address.names_no_other_site` covers each address on the trail, whatever the map holds.
  claim if succeeds and start.is_tidy() {
    every hop in result.hops { hop.to.is_tidy() }
  }

  // An answer is the end of the trail, and no rule would move the visitor on from it.
  claim if succeeds and result.ending is :arrived(end) {
    end == end_of(start, result.hops) and next_hop(map, end) returns none
  }

  // It gives up only if every hop has been used and another is needed.
  claim if succeeds and result.ending is :over_limit {
    result.hops.size == limit and next_hop(map, end_of(start, result.hops)) returns some(_)
  }

  // A map that was compiled is never called damaged, and gives the route that its rules do.
  claim every rules: RuleSet {
    if contents.holds(map.bytes, rules) { succeeds and result.follows(rules) }
  }

  var hops = List<Hop>(), at = start
  while next_hop(map, at) is some(hop) {
    invariant hops.size <= limit and at == end_of(start, hops) and is_trail(map, start, hops)
    invariant every i, taken in hops { taken.from == end_of(start, hops[..i]) }
    invariant every rules: RuleSet {
      if contents.holds(map.bytes, rules) {
        every taken in hops { taken.follows(rules) }
      }
    }

    if hops.size == limit { return Route { start, hops, ending: :over_limit } }
    at = hop.to
    hops.push(hop)
  }

  Route { start, hops, ending: :arrived(at) }
}

// The whole way from rules to a route: whatever compiles can be opened, and answers every lookup as
// its rules would.
pub proof fn lookups_follow_the_rules(rules: RuleSet, start: Address, limit: HopLimit) {
  claim if map_writer.compile(rules) returns compiled {
    follow(map_file.open(compiled.bytes), start, limit).follows(rules)
  }
}

// Whatever the other form's rule says, a page that has its own exact rule is moved by that or by a
// query rule. The same goes for a page in the middle of a shortened chain.
pub proof fn own_rule_beats_a_borrowed_one(rules: RuleSet, hop: Hop, own: Rule) {
  require hop.from.site is none, rules.exact.get(hop.from.path) == own
  claim if hop.follows(rules) and not rules.has_match(hop.from) {
    hop.rule.kind == :exact and hop.ends_chain(rules, own.to)
  }

  claim rules.queries.has(hop.from.path)
    or chains.walk(rules, hop.from, 1) == hop.from.sent_to(own.to)
}

// A borrowed rule always takes its visitor off their page, whether it starts a hop or is met in the
// middle of a chain.
pub proof fn no_borrowed_rule_leads_straight_back(rules: RuleSet, hop: Hop) {
  require hop.from.site is none, not rules.exact.has(hop.from.path)
  claim if hop.follows(rules) and hop.rule.kind is :exact {
    any first: Address {
      hop.ends_chain(rules, first) and (first.site is not none or first.path != hop.from.path)
    }
  }

  spec next = chains.walk(rules, hop.from, 1)
  claim if chains.goes_on(rules, hop.from) { next.site is not none or next.path != hop.from.path }
}

// Without the option, an exact rule moves only the page that it names, even in a chain.
pub proof fn nothing_is_borrowed_unasked(rules: RuleSet, hop: Hop) {
  require not rules.either_slash, not rules.exact.has(hop.from.path)
  claim if hop.follows(rules) { hop.rule.kind is not :exact }
  claim not chains.goes_on(rules, hop.from)
  claim is_moved(rules, hop.from)
    == (hop.from.site is none and (rules.has_match(hop.from) or rules.has_folder(hop.from.path, 0)))
}

// A route that takes a hop and arrives has really moved the visitor.
pub proof fn a_hop_moves_the_visitor(map: MapFile, start: Address, limit: HopLimit) {
  claim if follow(map, start, limit) returns route and route.hops.size > 0 {
    if route.ending is :arrived(end) { end != start }
  }

  prove if follow(map, start, limit) returns route and route.hops.size > 0 {
    next_hop(map, end_of(start, route.hops[..0])) returns some(_)
  }
}

pub fn next_hop(map: MapFile, from: Address) -> Hop? {
  claim if succeeds and from.site is none {
    result?.rule.kind == :query or map.is_reached_path_winner(from.path, result?.rule)
  }

  claim if succeeds and result is some(hop) { hop.from == from and obeys(map, hop) }
  claim if succeeds
      and result is some(hop)
      and layout.is_tree(map.bytes)
      and layout.has_query_trees(map.bytes) {
    hop.is_from(map)
  }

  claim if succeeds and result is some(hop) and from.is_tidy() { hop.to.is_tidy() }

  // Another site's pages are never moved by this site's rules.
  claim if from.site is not none { succeeds and result is none }

  claim every rules: RuleSet {
    if contents.holds(map.bytes, rules) {
      succeeds
        and (result is not none) == is_moved(rules, from)
        and if result is some(hop) { hop.follows(rules) }
    }
  }

  if from.site is not none { return none }
  found = map.choose(from)
  prove every rules: RuleSet {
    if contents.holds(map.bytes, rules) { contents.is_winner(map.bytes, rules, from, found) }
  } by {
    contents.stored_rule_wins(map, rules, from, found)
  }

  rule = try found
  to = landing(map, from, rule)
  Hop { from, rule, to }
}

fn landing(map: MapFile, from: Address, rule: Match) -> Address {
  proved require from.site is none
  claim if succeeds {
    map.destination(rule) returns destination
      and Hop { from, rule, to: result }.lands_at(destination)
  }

  claim if succeeds and from.is_tidy() { result.is_tidy() }
  claim every rules: RuleSet {
    if contents.is_winner(map.bytes, rules, from, rule) {
      succeeds and Hop { from, rule, to: result }.follows(rules)
    }
  }

  destination = map.destination(rule)
  prove rule.kind is :folder or reads_as(map.bytes, rule, destination)
  match rule.kind {
    :query => {
      visitor = from.without(rule.parameters)
      proof follows_chain(map.bytes, from, rule, visitor, destination)
      visitor.sent_to(destination)
    }
    :exact => {
      proof follows_chain(map.bytes, from, rule, from, destination)
      from.sent_to(destination)
    }
    :folder => from.moved_to(destination, rule.depth)
  }
}

// Whether the hops lead on from the start by these rules, and stop where no rule applies. A route
// that's over the limit stops where one still does.
pub spec fn Route.follows(self, rules: RuleSet) -> Bool {
  last = end_of(@start, @hops)
  (every i, hop in @hops {
    hop.from == end_of(@start, @hops[..i]) and hop.follows(rules)
  })
    and match @ending {
      :arrived(end) => end == last and not is_moved(rules, last)
      :over_limit => is_moved(rules, last)
    }
}

// The best query rule that matches wins, or else the exact rule that the page uses, or else the
// longest matching folder.
pub spec fn Hop.follows(self, rules: RuleSet) -> Bool {
  opaque
  if @from.site is not none { return false }
  if rules.has_match(@from) {
    return @rule.kind == :query
      and rules.wins(@from, @rule.parameters)
      and rule_set.query_rule(rules.queries, @from.path, @rule.parameters) is some(supplied)
      and @ends_chain(rules, supplied.rule.to)
  }

  if rules.exact_rule(@from.path) is some(exact) {
    return @rule.kind == :exact and @ends_chain(rules, exact.to)
  }

  @rule.kind == :folder
    and @rule.depth <= @from.path.size
    and rules.folders.get(@from.path[..@rule.depth]) is some(folder)
    and not rules.has_folder(@from.path, @rule.depth + 1)
    and @lands_at(folder.to)
}

// Whether the hop ends where its first rule and the rest of the chain would, one rule at a time.
pub spec fn Hop.ends_chain(self, rules: RuleSet, first: Address) -> Bool {
  opaque
  not chains.goes_on(rules, @to) and any visitor: Address {
    @carries(visitor) and @to == chains.walk(rules, visitor.sent_to(first), rules.exact.size)
  }
}

pub spec fn is_moved(rules: RuleSet, at: Address) -> Bool {
  at.site is none
    and (rules.has_match(at)
      or rules.exact_rule(at.path) is not none
      or rules.has_folder(at.path, 0))
}

pub spec fn Hop.is_from(self, map: MapFile) -> Bool { map.is_stored_winner(@from, @rule) }

// Whether a hop takes the winning rule, and goes to that rule's destination.
spec fn obeys(map: MapFile, hop: Hop) -> Bool {
  hop.from.site is none
    and (hop.rule.kind is :query or map.is_reached_path_winner(hop.from.path, hop.rule))
    and map.destination(hop.rule) returns destination
    and hop.lands_at(destination)
}

// The site is the destination's alone. A folder keeps the rest of the visitor's path.
spec fn Hop.lands_at(self, destination: Address) -> Bool {
  opaque
  path = match @rule.kind {
    :exact | :query => destination.path
    :folder => {
      joined = destination.stem() + @from.path[min(@rule.depth, @from.path.size)..]
      if joined.size == 0 { [""] } else { joined }
    }
  }

  @to.site == destination.site
    and @to.path == path
    and any visitor: Address { @carries(visitor) and visitor.keeps_extras(destination, @to) }
}

// Whether this is the visitor, less any parameters that a query rule matched.
pub spec fn Hop.carries(self, visitor: Address) -> Bool {
  if @rule.kind is :query { @from.loses(@rule.parameters, visitor) } else { visitor == @from }
}

spec fn end_of(start: Address, hops: [Hop]) -> Address {
  if hops.last() is some(hop) { hop.to } else { start }
}

// Whether each hop is the one that the map gives for where the hops before it led.
spec fn is_trail(map: MapFile, start: Address, hops: [Hop]) -> Bool {
  every i, hop in hops {
    next_hop(map, end_of(start, hops[..i])) returns some(next) and next == hop
  }
}
