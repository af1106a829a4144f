// What it means for a file to hold a set of rules. This is only for proofs: the writer is proved to
// make such a file, and the proofs about lookups start from one.
import ./address { Address, Segments }
import ./chains { Shortcut }
import ./layout
import ./map_file { MapFile, Match }
import ./query_string { Parameters }
import ./rule_set { Page, QueryRule, RuleSet }

// The file is a sound map that has each of these rules under its own path, and no other rule.
pub spec fn holds(file: [u8], rules: RuleSet) -> Bool {
  layout.is_sealed(file)
    and layout.is_either_slash(file) == rules.either_slash
    and layout.is_tree(file)
    and file.size >= (rules.exact.size + 1) * layout.rule_head_size
    and every path: Segments {
      is_exact_rule(file, layout.rule_at(file, path, :exact), rules, path)
        and is_folder_rule(file, layout.rule_at(file, path, :folder), rules, path)
    }
    and has_pages(file, layout.pages_root(file), rules)
}

// Whether the tree at this offset has each page that has query rules, and no other.
pub spec fn has_pages(file: [u8], top: Int, rules: RuleSet) -> Bool {
  if rules.queries.is_empty() { return top == layout.nothing }
  top != layout.nothing and layout.is_tree_below(file, top) and every path: Segments {
    is_page(file, layout.entry_at(file, top, path), rules, rules.queries.get(path))
  }
}

// Whether the tree at this offset has each of the page's rules under its parameters, and no other.
pub spec fn is_page(file: [u8], top: Int, rules: RuleSet, found: Page?) -> Bool {
  page = found else return top == layout.nothing
  top != layout.nothing and layout.is_tree_below(file, top) and every parameters: Parameters {
    is_query_record(file, layout.entry_at(file, top, parameters), rules, page.get(parameters))
  }
}

pub spec fn is_query_record(file: [u8], offset: Int, rules: RuleSet, found: QueryRule?) -> Bool {
  supplied = found else return offset == layout.nothing
  layout.word(file, offset, :written_query) is some(query)
    and layout.word(file, offset, :query_rule) is some(rule)
    and is_query_rule(file, query, rule, rules, supplied)
}

pub spec fn is_query_rule(
  file: [u8],
  query: Int,
  offset: Int,
  rules: RuleSet,
  supplied: QueryRule,
) -> Bool {
  opaque
  layout.text_at(file, query) == supplied.query.bytes and any shortcut: Shortcut {
    chains.is_right(rules, supplied.rule.to, shortcut)
      and shortcut.length <= rules.exact.size + 1
      and layout.is_rule(file, offset, supplied.rule, shortcut.end, shortcut.length)
  }
}

// Whether the offset is that of the path's exact rule, or is nothing for a path that has none.
pub spec fn is_exact_rule(file: [u8], offset: Int, rules: RuleSet, path: Segments) -> Bool {
  rule = rules.exact.get(path) else return offset == layout.nothing
  any shortcut: Shortcut {
    chains.is_right(rules, rule.to, shortcut)
      and shortcut.length <= rules.exact.size
      and layout.is_rule(file, offset, rule, shortcut.end, shortcut.length)
  }
}

pub spec fn is_folder_rule(file: [u8], offset: Int, rules: RuleSet, path: Segments) -> Bool {
  rule = rules.folders.get(path) else return offset == layout.nothing
  layout.is_rule(file, offset, rule, rule.to, 1)
}

// A query rule that matches beats the other kinds. This is the statement of the winner to trust,
// and winner.stet says what the others are for.
pub spec fn is_winner(file: [u8], rules: RuleSet, at: Address, found: Match?) -> Bool {
  opaque
  if rules.has_match(at) { return is_query_winner(file, rules, at, found) }
  is_path_winner(file, rules, at.path, found)
}

// Whether what was found is the record of the exact rule that the path uses, or else of its longest
// folder.
pub spec fn is_path_winner(file: [u8], rules: RuleSet, path: Segments, found: Match?) -> Bool {
  winner = found else return rules.exact_rule(path) is none and not rules.has_folder(path, 0)
  match winner.kind {
    :exact => rules.exact_path(path) is some(written)
      and winner.is_borrowed == not rules.exact.has(path)
      and winner.depth == path.size
      and is_exact_rule(file, winner.rule, rules, written)
    :folder => rules.exact_rule(path) is none
      and not winner.is_borrowed
      and winner.depth <= path.size
      and rules.folders.has(path[..winner.depth])
      and not rules.has_folder(path, winner.depth + 1)
      and is_folder_rule(file, winner.rule, rules, path[..winner.depth])
    :query => false
  }
}

// Whether what was found is the query rule that wins for this visitor, or is none if none matches.
pub spec fn is_query_winner(file: [u8], rules: RuleSet, at: Address, found: Match?) -> Bool {
  winner = found else return not rules.has_match(at)
  winner.kind == :query
    and not winner.is_borrowed
    and winner.depth == at.path.size
    and rules.wins(at, winner.parameters)
    and rule_set.query_rule(rules.queries, at.path, winner.parameters) is some(supplied)
    and is_query_rule(file, winner.query, winner.rule, rules, supplied)
}

pub proof fn stored_path_rule_wins(map: MapFile, rules: RuleSet, path: Segments, found: Match?) {
  require holds(map.bytes, rules), map.is_stored_path_winner(path, found)
  claim is_path_winner(map.bytes, rules, path, found)

  // No record starts at offset 0, so a rule that was given is never taken for nothing.
  prove rules.exact.has(path) == (layout.rule_at(map.bytes, path, :exact) != layout.nothing)

  // The same goes for each folder on the path.
  prove every depth in 0..=path.size {
    is_folder_rule(
      map.bytes,
      layout.rule_at(map.bytes, path[..depth], :folder),
      rules,
      path[..depth],
    )
      and rules.folders.has(path[..depth])
        == (layout.rule_at(map.bytes, path[..depth], :folder) != layout.nothing)
  }
}

proof fn stored_query_wins(map: MapFile, rules: RuleSet, at: Address, found: Match?) {
  require holds(map.bytes, rules), map.is_stored_query_winner(at, found)
  claim is_query_winner(map.bytes, rules, at, found)

  prove every parameters: Parameters {
    map.has_match(at, parameters) == rules.matches(at, parameters)
  }

  if found is some(winner) {
    prove every other: Parameters {
      if rules.matches(at, other) {
        other == winner.parameters or query_string.beats(winner.parameters, other)
      }
    } by {
      query_string.one_wins(other, winner.parameters)
    }
  }
}

pub proof fn stored_rule_wins(map: MapFile, rules: RuleSet, at: Address, found: Match?) {
  require holds(map.bytes, rules), map.is_stored_winner(at, found)
  claim is_winner(map.bytes, rules, at, found)

  if found?.kind == :query {
    stored_query_wins(map, rules, at, found)
  } else {
    // No query rule matches, so the path decides.
    stored_query_wins(map, rules, at, none)
    stored_path_rule_wins(map, rules, at.path, found)
  }
}
