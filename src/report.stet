// Words the commands' results for the person at the terminal.
import printf
import ./address { Address }
import ./comparison { Tally }
import ./map_writer { Compiled }
import ./provenance { TracedHop, WrittenRule }
import ./routes { Route }
import ./rule_set { RuleSet, Source }

pub fn build_summary(rules: RuleSet, compiled: Compiled) -> Text {
  exact = rules.exact.size.with_noun("exact rule")
  folders = rules.folders.size.with_noun("folder rule")
  shortened = compiled.shortened_count.with_commas()
  size = compiled.bytes.size.with_noun("byte")
  "{exact} ({shortened} shortened){query_summary(rules, compiled)} and {folders} in {size}"
}

fn query_summary(rules: RuleSet, compiled: Compiled) -> Text {
  var count = 0
  for _, page in rules.queries { count += page.size }
  if count == 0 { return "" }
  ", {count.with_noun("query rule")} ({compiled.shortened_query_count.with_commas()} shortened)"
}

// Lists a loop's rules, each with those who supplied it.
pub fn loop_text(rules: [WrittenRule]) -> Text {
  noun = if rules.all(written => written.kind is :exact) { "exact rule" } else { "rule" }
  var text = "a loop of {rules.size.with_noun(noun)}:"
  for written in rules { add_rule(edit text, "  ", written) }
  text
}

pub fn answer(route: Route) -> Text {
  arrow = if route.ending is :arrived(_) and not route.hops.is_empty() { "-> " } else { "" }
  "{route.start} {arrow}{outcome(route)}"
}

fn outcome(route: Route) -> Text {
  match route.ending {
    :arrived(_) if route.hops.is_empty() => "has no rule"
    :arrived(end) => end.text()
    :over_limit => {
      trail = route.hops.map(hop => " -> {hop.to}").join("")
      "exceeds the limit of {route.hops.size.with_noun("hop")}: {route.start}{trail} -> ..."
    }
  }
}

pub fn difference(before: Route, after: Route) -> Text {
  "{before.start}\n  old: {outcome(before)}\n  new: {outcome(after)}"
}

pub fn comparison_summary(tally: Tally) -> Text {
  "{tally.same.with_commas()} the same, {tally.changed.with_commas()} changed, "
    + "{tally.over_limit.with_commas()} over the hop limit"
}

pub fn explanation(route: Route, hops: [TracedHop]) -> Text {
  var text = answer(route)
  for index, hop in hops {
    text.add("\n  hop {index + 1} to {hop.to}")
    if hop.rules.size > 1 {
      text.add(", shortened from {hop.rules.size.with_noun("rule")}")
    }

    for written in hop.rules { add_rule(edit text, "    ", written) }
  }

  text
}

// Adds a line for the rule, and one below it for each of its sources.
fn add_rule(edit text: Text, indent: Str, written: WrittenRule) {
  (from, to) = match written.kind {
    :exact | :query => (written.from.text(), written.rule.to.text())
    :folder => (folder_text(written.from), folder_text(written.rule.to))
  }

  text.add("\n{indent}{written.kind} {from} -> {to}")
  for source in written.rule.sources { text.add("\n{indent}  {credit(source)}") }
}

fn folder_text(folder: Address) -> Text { Address { ..folder, path: folder.stem() + [""] }.text() }

// A department's own words can't add a line, or send codes to the terminal.
fn credit(source: Source) -> Text {
  note = if source.note.is_empty() { "" } else { ": {source.note}" }
  printf.replace_control_chars("{source.department} ({source.file}:{source.line}){note}")
}
