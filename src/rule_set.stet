// The rules of one build, gathered from every department.
import ./address { Address, Segments }

pub type Kind = exact | folder

// Who supplied a rule, and where they wrote it.
pub data Source { department: Text, note: Text, file: Text, line: Size }

// A rule has several sources if it was supplied more than once.
pub data Rule { to: Address, sources: List<Source> }

// Each rule is kept under the path that it moves.
pub type RuleSet {
  pub readonly exact: Map<Segments, Rule>,
  pub readonly folders: Map<Segments, Rule>,
}
  // Every rule is credited to someone, and has a destination that a map can store.
  claim every _, rule in @exact { rule.sources.size > 0 and rule.to.is_page() }
  claim every _, rule in @folders {
    rule.sources.size > 0 and rule.to.is_tidy() and rule.to.is_folder()
  }

pub fn RuleSet.new() -> RuleSet {
  claim result.exact.is_empty() and result.folders.is_empty()

  RuleSet { exact: Map(), folders: Map() }
}

// Where the earlier rule leads, and who supplied it first. A build keeps one of these for every row
// that clashes, so it doesn't hold the rule's whole list of sources.
pub data Conflict { to: Address, source: Source }

// Fails if an earlier rule of this kind sends the same path somewhere else.
pub fn RuleSet.add(edit self, kind: Kind, from: Address, to: Address, source: Source) {
  proved require to.is_page()
  claim if kind is :exact {
    identical(@folders, old @folders)
      and is_added(old @exact, @exact, from.path, to, source) == succeeds
  }

  claim if kind is :folder {
    identical(@exact, old @exact)
      and is_added(old @folders, @folders, from.as_folder().path, to.as_folder(), source)
        == succeeds
  }

  // No other rule is refused, and one that's refused changes nothing.
  claim fails == match kind {
    :exact => is_sent_elsewhere(old @exact, from.path, to)
    :folder => is_sent_elsewhere(old @folders, from.as_folder().path, to.as_folder())
  }

  claim if fails { @exact == old @exact and @folders == old @folders }

  match kind {
    :exact => add_rule(edit @exact, from.path, to, source)
    :folder => add_rule(edit @folders, from.as_folder().path, to.as_folder(), source)
  }
}

fn add_rule(edit rules: Map<Segments, Rule>, from: Segments, to: Address, source: Source) {
  proved require every _, rule in rules { rule.sources.size > 0 }
  claim fails == is_sent_elsewhere(old rules, from, to)
  claim if succeeds {
    rules.get(from) is some(rule) and rule.to == to and rule.sources.has(source)
  }

  claim if succeeds { is_added(old rules, rules, from, to, source) } else { rules == old rules }

  // No rule is ever replaced, and no department loses its credit.
  claim every path, earlier in old rules {
    rules.get(path) is some(rule)
      and rule.to == earlier.to
      and rule.sources.starts_with(earlier.sources)
  }

  edit rule = rules.get_or_insert(from, Rule { to, sources: [] })
  if rule.to != to { fail Conflict { to: rule.to, source: rule.sources[0] } }
  rule.sources.push(source)
}

spec fn is_sent_elsewhere(rules: Map<Segments, Rule>, from: Segments, to: Address) -> Bool {
  rules.get(from) is some(earlier) and earlier.to != to
}

// Whether the only change is that this source is now credited with this rule, after any others.
spec fn is_added(
  before: Map<Segments, Rule>,
  after: Map<Segments, Rule>,
  from: Segments,
  to: Address,
  source: Source,
) -> Bool {
  credited = if before.get(from) is some(earlier) { earlier.sources } else { [] }
  after.get(from) is some(rule)
    and rule.to == to
    and rule.sources == credited + [source]
    and every other: Segments { other == from or after.get(other) == before.get(other) }
}

// Whether a folder that has at least this many segments holds the path.
pub spec fn RuleSet.has_folder(self, path: [Text], least_depth: Int) -> Bool {
  any depth in max(least_depth, 0)..=path.size { @folders.has(path[..depth]) }
}
