// Helpers that several modules' tests share.
import ./address { Address }
import ./map_writer
import ./rule_set { RuleSet }
import ./sheet

pub fn at(written: Str) -> Address { address.parse(written) else panic("not an address") }

// Compiles rows of kind, from, to and department, as if they were in a.csv below its header.
pub fn compile_rows(rows: [Str], either_slash: Bool = false) -> List<u8> {
  var rules = RuleSet(either_slash)
  problems = sheet.read_into(edit rules, "a.csv", "kind,from,to,department\n{rows.join("\n")}")
  expect problems.is_empty()
  map_writer.compile(rules).bytes
}

// What comes along unseen when text is pasted from a web page or a document.
pub table Blank  | text: Str {
  space          | " "
  tab            | "\t"
  no_break       | "\u{a0}"
  narrow         | "\u{202f}"
  ideographic    | "\u{3000}"
  zero_width     | "\u{200b}"
  word_joiner    | "\u{2060}"
  order_mark     | "\u{feff}"
  left_to_right  | "\u{200e}"
  embedding      | "\u{202a}"
  end_of_isolate | "\u{2069}"
}

pub data Padding { before: List<Blank>, after: List<Blank> }

pub fn Padding.around(self, text: Str) -> Text {
  @before.map(blank => blank.text).join("") + text + @after.map(blank => blank.text).join("")
}

// Any of these may be what stands between two addresses, or an address and its next column.
pub fn control_chars() -> List<Char> { List.filled_by(32, code => Char(u8(code))) + ['\u{7f}'] }
