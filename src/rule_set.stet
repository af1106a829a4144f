// The rules of one build, gathered from every department.
import ./address { Address, Segments }

pub type Kind = exact | folder

// Who supplied a rule, and where they wrote it.
pub data Source { department: Text, note: Text, file: Text, line: Size }

// A rule has several sources if it was supplied more than once.
pub data Rule { to: Address, sources: List<Source> }

// Each rule is kept under the path that it moves.
pub data RuleSet { exact: Map<Segments, Rule> = Map(), folders: Map<Segments, Rule> = Map() }

pub data Conflict { earlier: Rule }

// Fails if an earlier rule of this kind sends the same path somewhere else.
pub fn RuleSet.add(edit self, kind: Kind, from: Address, to: Address, source: Source) {
  match kind {
    :exact => add_rule(edit @exact, from.path, to, source)
    :folder => add_rule(edit @folders, from.as_folder().path, to.as_folder(), source)
  }
}

fn add_rule(edit rules: Map<Segments, Rule>, from: Segments, to: Address, source: Source) {
  claim fails == ((old rules).get(from) is some(earlier) and earlier.to != to)
  claim if succeeds {
    rules.get(from) is some(rule) and rule.to == to and rule.sources.has(source)
  }

  // No rule is ever replaced, and no department loses its credit.
  claim every path, earlier in old rules {
    rules.get(path) is some(rule)
      and rule.to == earlier.to
      and rule.sources.starts_with(earlier.sources)
  }

  edit rule = rules.get_or_insert(from, Rule { to, sources: [] })
  if rule.to != to { fail Conflict { earlier: rule } }
  rule.sources.push(source)
}
