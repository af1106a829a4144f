// Helpers that several modules' tests share.
import ./address { Address }
import ./map_writer
import ./rule_set { RuleSet }
import ./sheet

pub fn at(written: Str) -> Address { address.parse(written) else panic("not an address") }

// Compiles rows of kind, from, to and department, as if they were in a.csv below its header.
pub fn compile_rows(rows: [Str]) -> List<u8> {
  var rules = RuleSet()
  problems = sheet.read_into(edit rules, "a.csv", "kind,from,to,department\n{rows.join("\n")}")
  expect problems.is_empty()
  map_writer.compile(rules).bytes
}
