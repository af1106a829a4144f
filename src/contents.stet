// What it means for a file to hold a set of rules. This is only for proofs: the writer is proved to
// make such a file, and the proofs about lookups start from one.
import ./address { Segments }
import ./chains { Shortcut }
import ./layout
import ./rule_set { RuleSet }

// The file is a sound map that has each of these rules under its own path, and no other rule.
pub spec fn holds(file: [u8], rules: RuleSet) -> Bool {
  layout.is_sealed(file)
    and layout.is_tree(file)
    and chains.shorten(rules.exact) returns shortcuts
    and every path: Segments {
      is_exact_rule(file, layout.rule_at(file, path, :exact), rules, shortcuts, path)
        and is_folder_rule(file, layout.rule_at(file, path, :folder), rules, path)
    }
}

// Whether the offset is that of the path's exact rule, or is nothing for a path that has none.
pub spec fn is_exact_rule(
  file: [u8],
  offset: Int,
  rules: RuleSet,
  shortcuts: [Shortcut],
  path: Segments,
) -> Bool {
  position = rules.exact.position(path) else return offset == layout.nothing
  shortcuts.get(position) is some(shortcut)
    and layout.is_rule(file, offset, rules.exact[path], shortcut.end, shortcut.length)
}

pub spec fn is_folder_rule(file: [u8], offset: Int, rules: RuleSet, path: Segments) -> Bool {
  rule = rules.folders.get(path) else return offset == layout.nothing
  layout.is_rule(file, offset, rule, rule.to, 1)
}
