// Shortens chains of exact rules, and finds the loops among them. A rule is known here by its
// position in the Map of exact rules, whether it's met at its own page or is borrowed.
//
// A chain stops on reaching a page that has any query rule, since where that leads depends on the
// visitor. loops.stet finds the loops that pass such a page.
import ./address { Address }
import ./rule_set { RuleSet }

// Where the chain that starts at a rule ends, and how many rules it has, counting that one.
pub data Shortcut { end: Address, length: Int }

// Each loop lists its rules in the order that a visitor would meet them.
pub data Loops { all: List<List<Int>> }

// Returns the shortcut for each exact rule, or fails with every loop.
pub fn shorten(rules: RuleSet) -> List<Shortcut> {
  // A shortcut takes every visitor where the rules would, and its chain goes no further. So no
  // chain is a loop if this succeeds.
  claim if succeeds { are_shortcuts(rules, result) }
  claim if fails loops {
    loops.all.size > 0 and every found in loops.all { is_loop(rules, found) }
  }

  var shortcuts = List<Shortcut?>.filled(rules.exact.size, none), loops = List<List<Int>>()
  var is_seen = List.filled(rules.exact.size, false)
  for start in 0..rules.exact.size {
    // Each shortcut is made from the next rule's, so it's right because that one is.
    invariant are_right(rules, shortcuts)
    invariant are_within(shortcuts, is_seen.count(seen => seen))

    (chain, stop) = follow_unseen(rules, start, edit is_seen)
    if stop is some(seen) and shortcuts[seen] is none {
      // If that rule isn't in this chain, it leads into a loop that was found earlier.
      if chain.find(seen) is some(first) { loops.push(copy chain[first..]) }
    } else {
      for left, rule in reverse chain {
        invariant are_within(shortcuts, is_seen.count(seen => seen) - left)

        shortcuts[rule] = shortcut_for(rules, rule, shortcuts)
      }
    }
  }

  if not loops.is_empty() { fail Loops { all: loops } }
  shortcuts.map(shortcut => shortcut else panic("every chain ends if there's no loop"))
}

// Marks the rules from `start` on as seen, and returns them. If the chain reaches a rule that was
// already seen, it stops there and returns that rule too.
fn follow_unseen(rules: RuleSet, start: Int, edit is_seen: [Bool]) -> (List<Int>, Int?) {
  claim is_chain(rules, result.0)
  claim is_seen.count(seen => seen) == (old is_seen).count(seen => seen) + result.0.size
  claim if result.1 is some(stop) and result.0.last() is some(last) { leads_to(rules, last, stop) }

  var chain = List<Int>(), next: Int? = start
  while next is some(rule) and not is_seen[rule] {
    is_seen[rule] = true
    chain.push(rule)
    next = next_rule(rules, rules.exact.value_at(rule).to)
  }

  (chain, next)
}

fn shortcut_for(rules: RuleSet, rule: Int, shortcuts: [Shortcut?]) -> Shortcut {
  proved require are_right(rules, shortcuts)
  claim is_right(rules, rules.exact.value_at(rule).to, result)
  claim result.length == 1
    or any known in shortcuts { known is some(rest) and result.length == rest.length + 1 }

  to = rules.exact.value_at(rule).to
  next = next_rule(rules, to) else return Shortcut { end: to, length: 1 }
  (shortcuts[next] else panic("a chain is shortened from its end")).after(to)
}

// Returns the shortcut for a query rule with this destination, given those of the exact rules.
pub fn shortcut_from(rules: RuleSet, to: Address, shortcuts: [Shortcut]) -> Shortcut {
  proved require to.is_page() and are_shortcuts(rules, shortcuts)
  claim is_right(rules, to, result) and result.length <= rules.exact.size + 1

  next = next_rule(rules, to) else return Shortcut { end: to, length: 1 }
  shortcuts[next].after(to)
}

// Returns the shortcut for a rule that leads to the start of this one.
fn Shortcut.after(self, to: Address) -> Shortcut {
  Shortcut { end: to.sent_to(@end), length: @length + 1 }
}

// Returns the exact rule with which a chain goes on from this address.
pub fn next_rule(rules: RuleSet, to: Address) -> Int? {
  if to.site is none and not rules.queries.has(to.path) {
    rules.exact_position(to.path)
  } else {
    none
  }
}

// Whether a chain goes on from this address. If so, its exact rule wins for every visitor.
pub spec fn goes_on(rules: RuleSet, at: Address) -> Bool {
  at.site is none and rules.exact_rule(at.path) is not none and not rules.queries.has(at.path)
}

// The destination of the exact rule that this page uses. A page with no such rule stays put.
spec fn step(rules: RuleSet, at: Address) -> Address { rules.exact_rule(at.path)?.to else at }

// Where a visitor is after following `count` rules as they were written, one at a time.
pub spec fn walk(rules: RuleSet, at: Address, count: Int) -> Address {
  if count <= 0 or not goes_on(rules, at) { return at }
  walk(rules, at.sent_to(step(rules, at)), count - 1)
}

// Whether the chain from this address has exactly `count` rules.
pub spec fn has_rules_left(rules: RuleSet, at: Address, count: Int) -> Bool {
  if count <= 0 { return not goes_on(rules, at) }
  goes_on(rules, at) and has_rules_left(rules, step(rules, at), count - 1)
}

// Whether the shortcut takes every visitor where a rule with this destination and the rest of its
// chain would, and the chain goes no further.
pub spec fn is_right(rules: RuleSet, to: Address, shortcut: Shortcut) -> Bool {
  shortcut.length >= 1
    and has_rules_left(rules, to, shortcut.length - 1)
    and not goes_on(rules, shortcut.end)
    and shortcut.end.is_page()
    and every visitor: Address {
      walk(rules, visitor.sent_to(to), shortcut.length - 1) == visitor.sent_to(shortcut.end)
    }
}

pub spec fn are_shortcuts(rules: RuleSet, shortcuts: [Shortcut]) -> Bool {
  shortcuts.size == rules.exact.size and every rule, shortcut in shortcuts {
    is_right(rules, rules.exact.value_at(rule).to, shortcut) and shortcut.length <= rules.exact.size
  }
}

spec fn are_right(rules: RuleSet, shortcuts: [Shortcut?]) -> Bool {
  shortcuts.size == rules.exact.size and every rule, known in shortcuts {
    if known is some(shortcut) { is_right(rules, rules.exact.value_at(rule).to, shortcut) }
  }
}

spec fn are_within(shortcuts: [Shortcut?], longest: Int) -> Bool {
  longest >= 0 and every known in shortcuts {
    if known is some(shortcut) { shortcut.length <= longest }
  }
}

spec fn leads_to(rules: RuleSet, rule: Int, next: Int) -> Bool {
  0 <= rule < rules.exact.size
    and 0 <= next < rules.exact.size
    and goes_on(rules, rules.exact.value_at(rule).to)
    and rules.exact_path(rules.exact.value_at(rule).to.path) == rules.exact.key_at(next)
}

spec fn is_chain(rules: RuleSet, chain: [Int]) -> Bool {
  every i in 1..chain.size { leads_to(rules, chain[i - 1], chain[i]) }
}

spec fn is_loop(rules: RuleSet, chain: [Int]) -> Bool {
  chain.size > 0 and is_chain(rules, chain) and leads_to(rules, chain[chain.size - 1], chain[0])
}

pub proof fn walk_stays(rules: RuleSet, at: Address, count: Int, more: Int) {
  require 0 <= count <= more, not goes_on(rules, walk(rules, at, count))
  claim walk(rules, at, more) == walk(rules, at, count)

  if count > 0 and goes_on(rules, at) {
    walk_stays(rules, at.sent_to(step(rules, at)), count - 1, more - 1)
  }
}

// A chain takes the same rules for every visitor.
pub proof fn walk_carries(rules: RuleSet, visitor: Address, at: Address, count: Int) {
  claim walk(rules, visitor.sent_to(at), count) == visitor.sent_to(walk(rules, at, count))

  if count > 0 and goes_on(rules, at) {
    walk_carries(rules, visitor, at.sent_to(step(rules, at)), count - 1)
  }
}
