// Shortens chains of exact rules, and finds the loops among them. A rule is known here by its
// position in the Map of exact rules.
import ./address { Address, Segments }
import ./rule_set { Rule }

// Where the chain that starts at a rule ends, and how many rules it has, counting that one.
pub data Shortcut { end: Address, length: Int }

// Each loop lists its rules in the order that a visitor would meet them.
pub data Loops { all: List<List<Int>> }

// Returns the shortcut for each rule, or fails with every loop.
pub fn shorten(rules: Map<Segments, Rule>) -> List<Shortcut> {
  // A shortcut takes every visitor where the rules would, and no exact rule leads on from there.
  // So there's no loop if this succeeds.
  claim if succeeds {
    result.size == rules.size and every rule, shortcut in result { is_right(rules, rule, shortcut) }
  }

  claim if succeeds {
    every shortcut in result { shortcut.length <= rules.size }
  }

  claim if fails loops {
    loops.all.size > 0 and every found in loops.all { is_loop(rules, found) }
  }

  var shortcuts = List<Shortcut?>.filled(rules.size, none), loops = List<List<Int>>()
  var is_seen = List.filled(rules.size, false)
  for start in 0..rules.size {
    // Each shortcut is made from the next rule's, so it's right because that one is.
    invariant are_right(rules, shortcuts)
    invariant are_within(shortcuts, is_seen.count(seen => seen))

    (chain, stop) = follow_unseen(rules, start, edit is_seen)
    if stop is some(seen) and shortcuts[seen] is none {
      // If that rule isn't in this chain, it leads into a loop that was found earlier.
      if chain.find(seen) is some(first) { loops.push(copy chain[first..]) }
    } else {
      for left, rule in reverse chain {
        invariant are_within(shortcuts, is_seen.count(seen => seen) - left)

        shortcuts[rule] = shortcut_for(rules, rule, shortcuts)
      }
    }
  }

  if not loops.is_empty() { fail Loops { all: loops } }
  shortcuts.map(shortcut => shortcut else panic("every chain ends if there's no loop"))
}

// Marks the rules from `start` on as seen, and returns them. If the chain reaches a rule that was
// already seen, it stops there and returns that rule too.
fn follow_unseen(
  rules: Map<Segments, Rule>,
  start: Int,
  edit is_seen: [Bool],
) -> (List<Int>, Int?) {
  claim is_chain(rules, result.0)
  claim is_seen.count(seen => seen) == (old is_seen).count(seen => seen) + result.0.size
  claim if result.1 is some(stop) and result.0.last() is some(last) { leads_to(rules, last, stop) }

  var chain = List<Int>(), next: Int? = start
  while next is some(rule) and not is_seen[rule] {
    is_seen[rule] = true
    chain.push(rule)
    next = next_rule(rules, rule)
  }

  (chain, next)
}

fn shortcut_for(rules: Map<Segments, Rule>, rule: Int, shortcuts: [Shortcut?]) -> Shortcut {
  proved require are_right(rules, shortcuts)
  claim is_right(rules, rule, result)
  claim result.length == 1
    or any known in shortcuts { known is some(rest) and result.length == rest.length + 1 }

  to = rules.value_at(rule).to
  next = next_rule(rules, rule) else return Shortcut { end: to, length: 1 }
  rest = shortcuts[next] else panic("a chain is shortened from its end")
  Shortcut { end: to.sent_to(rest.end), length: rest.length + 1 }
}

fn next_rule(rules: Map<Segments, Rule>, rule: Int) -> Int? {
  to = rules.value_at(rule).to
  if to.site is none { rules.position(to.path) } else { none }
}

pub spec fn has_rule(rules: Map<Segments, Rule>, at: Address) -> Bool {
  at.site is none and rules.has(at.path)
}

// Where a visitor is after following `count` rules as they were written, one at a time.
pub spec fn walk(rules: Map<Segments, Rule>, at: Address, count: Int) -> Address {
  if count <= 0 or not has_rule(rules, at) { return at }
  walk(rules, at.sent_to(rules[at.path].to), count - 1)
}

// Whether the chain from this address has exactly `count` rules.
pub spec fn has_rules_left(rules: Map<Segments, Rule>, at: Address, count: Int) -> Bool {
  if count <= 0 { return not has_rule(rules, at) }
  has_rule(rules, at) and has_rules_left(rules, rules[at.path].to, count - 1)
}

// Whether the shortcut takes every visitor where this rule's chain would, and no rule leads on.
pub spec fn is_right(rules: Map<Segments, Rule>, rule: Int, shortcut: Shortcut) -> Bool {
  0 <= rule < rules.size
    and shortcut.length >= 1
    and has_rules_left(rules, rules.value_at(rule).to, shortcut.length - 1)
    and not has_rule(rules, shortcut.end)
    and (if every _, written in rules { written.to.is_page() } { shortcut.end.is_page() })
    and every visitor: Address {
      if visitor.site is none and visitor.path == rules.key_at(rule) {
        walk(rules, visitor, shortcut.length) == visitor.sent_to(shortcut.end)
      }
    }
}

spec fn are_right(rules: Map<Segments, Rule>, shortcuts: [Shortcut?]) -> Bool {
  every rule, known in shortcuts {
    if known is some(shortcut) { is_right(rules, rule, shortcut) }
  }
}

spec fn are_within(shortcuts: [Shortcut?], longest: Int) -> Bool {
  longest >= 0 and every known in shortcuts {
    if known is some(shortcut) { shortcut.length <= longest }
  }
}

spec fn leads_to(rules: Map<Segments, Rule>, rule: Int, next: Int) -> Bool {
  0 <= rule < rules.size
    and 0 <= next < rules.size
    and rules.value_at(rule).to.site is none
    and rules.value_at(rule).to.path == rules.key_at(next)
}

spec fn is_chain(rules: Map<Segments, Rule>, chain: [Int]) -> Bool {
  every i in 1..chain.size { leads_to(rules, chain[i - 1], chain[i]) }
}

spec fn is_loop(rules: Map<Segments, Rule>, chain: [Int]) -> Bool {
  chain.size > 0 and is_chain(rules, chain) and leads_to(rules, chain[chain.size - 1], chain[0])
}
