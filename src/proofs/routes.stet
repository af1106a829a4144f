// The terms and lemmas behind the claims of routes.stet.
part of routes

spec fn reads_as(file: [u8], rule: Match, end: Address) -> Bool {
  every stored: Address {
    if stored.is_page() and layout.text(file, rule.rule, :chain_end) == stored.spelling() {
      end == stored
    }
  }
}

pub spec fn first_rule(rules: RuleSet, from: Address, rule: Match) -> Rule? {
  if rule.kind is not :query { return rules.exact_rule(from.path) }
  rule_set.query_rule(rules.queries, from.path, rule.parameters)?.rule
}

proof fn follows_chain(file: [u8], from: Address, rule: Match, visitor: Address, end: Address) {
  require from.site is none and rule.kind is not :folder

  spec hop = Hop { from, rule, to: visitor.sent_to(end) }

  require hop.carries(visitor)

  claim every rules: RuleSet {
    if contents.is_winner(file, rules, from, rule) and reads_as(file, rule, end) {
      hop.follows(rules)
    }
  }

  prove every rules: RuleSet {
    if contents.is_winner(file, rules, from, rule) and reads_as(file, rule, end) {
      hop.follows(rules)
    }
  } by {
    if first_rule(rules, from, rule) is some(first) {
      prove every shortcut: Shortcut {
        if chains.is_right(rules, first.to, shortcut)
            and shortcut.end == end
            and shortcut.length <= rules.exact.size + 1 {
          hop.ends_chain(rules, first.to)
        }
      } by {
        prove hop.to == chains.walk(rules, visitor.sent_to(first.to), shortcut.length - 1)
        chains.walk_stays(rules, visitor.sent_to(first.to), shortcut.length - 1, rules.exact.size)
      }

      prove hop.ends_chain(rules, first.to)
    }
  }
}
