// Helpers that several modules' tests share.
import unicode
import ./address { Address }
import ./map_writer
import ./rule_set { RuleSet }
import ./sheet

pub fn at(written: Str) -> Address { address.parse(written) else panic("not an address") }

// Compiles rows of kind, from, to and department, as if they were in a.csv below its header.
pub fn compile_rows(rows: [Str], either_slash: Bool = false) -> List<u8> {
  var rules = RuleSet(either_slash)
  problems = sheet.read_into(edit rules, "a.csv", "kind,from,to,department\n{rows.join("\n")}")
  expect problems.is_empty()
  map_writer.compile(rules).bytes
}

// What comes along unseen when text is pasted from a web page or a document.
pub table Blank  | text: Str {
  space          | " "
  tab            | "\t"
  no_break       | "\u{a0}"
  narrow         | "\u{202f}"
  ideographic    | "\u{3000}"
  zero_width     | "\u{200b}"
  word_joiner    | "\u{2060}"
  order_mark     | "\u{feff}"
  left_to_right  | "\u{200e}"
  arabic_letter  | "\u{61c}"
  embedding      | "\u{202a}"
  end_of_isolate | "\u{2069}"
}

pub data Padding { before: List<Blank>, after: List<Blank> }

pub fn Padding.around(self, text: Str) -> Text {
  @before.map(blank => blank.text).join("") + text + @after.map(blank => blank.text).join("")
}

// Any of these may be what stands between two addresses, or an address and its next column.
pub fn control_chars() -> List<Char> {
  chars_with("Control") + chars_with("Line_Separator") + chars_with("Paragraph_Separator")
}

// Every character that Unicode gives this property or category.
pub fn chars_with(property: Str) -> List<Char> {
  ranges = unicode.property_ranges(property) else panic("Unicode has no such property")
  var chars = List<Char>()
  for range in ranges.chunks(2) {
    for code in range[0]..=range[1] { chars.push(Char.of(u32(code)) else panic("not a character")) }
  }

  chars
}
