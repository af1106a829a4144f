// Follows an address from rule to rule, until none applies or the hop limit is reached.
import ./address { Address }
import ./map_file { MapFile, Match }

pub type HopLimit = Int where it >= 1, "has to be at least 1"

// One redirect. A shortened chain of exact rules is a single hop.
pub data Hop { from: Address, rule: Match, to: Address }

pub type Ending = arrived(Address) | over_limit

pub data Route { start: Address, hops: List<Hop>, ending: Ending }

pub fn follow(map: MapFile, start: Address, limit: HopLimit) -> Route {
  claim if succeeds { result.start == start and is_trail(map, start, result.hops) }
  claim if succeeds {
    every hop in result.hops { obeys(map, hop) }
  }

  claim if succeeds { result.hops.size <= limit }

  // So `address.names_no_other_site` covers each address on the trail, whatever the map holds.
  claim if succeeds and start.is_tidy() {
    every hop in result.hops { hop.to.is_tidy() }
  }

  // An answer is the end of the trail, and no rule would move the visitor on from it.
  claim if succeeds and result.ending is :arrived(end) {
    end == end_of(start, result.hops) and next_hop(map, end) returns none
  }

  // It gives up only if every hop has been used and another is needed.
  claim if succeeds and result.ending is :over_limit {
    result.hops.size == limit and next_hop(map, end_of(start, result.hops)) returns some(_)
  }

  var hops = List<Hop>(), at = start
  while next_hop(map, at) is some(hop) {
    invariant hops.size <= limit and at == end_of(start, hops) and is_trail(map, start, hops)

    if hops.size == limit { return Route { start, hops, ending: :over_limit } }
    at = hop.to
    hops.push(hop)
  }

  Route { start, hops, ending: :arrived(at) }
}

fn next_hop(map: MapFile, from: Address) -> Hop? {
  claim if succeeds and from.site is none { map.is_winner(from.path, result?.rule) }
  claim if succeeds and result is some(hop) { hop.from == from and obeys(map, hop) }
  claim if succeeds and result is some(hop) and from.is_tidy() { hop.to.is_tidy() }

  // Another site's pages are never moved by this site's rules.
  claim if from.site is not none { succeeds and result is none }

  if from.site is not none { return none }
  rule = try map.find(from.path)
  destination = map.destination(rule)
  to = match rule.kind {
    :exact => from.sent_to(destination)
    :folder => from.moved_to(destination, rule.depth)
  }

  Hop { from, rule, to }
}

// Whether a hop takes the winning rule, and goes to that rule's destination.
spec fn obeys(map: MapFile, hop: Hop) -> Bool {
  hop.from.site is none
    and map.is_winner(hop.from.path, hop.rule)
    and map.destination(hop.rule) returns destination
    and hop.lands_at(destination)
}

// The site is the destination's alone. A folder keeps the rest of the visitor's path.
spec fn Hop.lands_at(self, destination: Address) -> Bool {
  path = match @rule.kind {
    :exact => destination.path
    :folder => {
      joined = destination.path + @from.path[min(@rule.depth, @from.path.size)..]
      if joined.size == 0 { [""] } else { joined }
    }
  }

  @to.site == destination.site and @to.path == path and @from.keeps_extras(destination, @to)
}

spec fn end_of(start: Address, hops: [Hop]) -> Address {
  if hops.last() is some(hop) { hop.to } else { start }
}

// Whether each hop is the one that the map gives for where the hops before it led.
spec fn is_trail(map: MapFile, start: Address, hops: [Hop]) -> Bool {
  every i, hop in hops {
    next_hop(map, end_of(start, hops[..i])) returns some(next) and next == hop
  }
}
