// Helpers that several modules' tests share.
import crc
import unicode
import ./address { Address }
import ./layout { Version }
import ./map_writer
import ./rule_set { RuleSet }
import ./sheet

pub fn at(written: Str) -> Address { address.parse(written) else panic("not an address") }

// Reads rows of kind, from, to and department, as if they were in a.csv below its header.
fn read_rows(rows: [Str], either_slash: Bool) -> RuleSet {
  var rules = RuleSet(either_slash)
  problems = sheet.read_into(edit rules, "a.csv", "kind,from,to,department\n{rows.join("\n")}")
  expect problems.is_empty()
  rules
}

pub fn compile_rows(rows: [Str], either_slash: Bool = false) -> List<u8> {
  map_writer.compile(read_rows(rows, either_slash)).bytes
}

// Reads rules that are written as "/a>/b /b?id=7>/c /d/>>/e/", where the last is a folder rule.
pub fn rules_of(written: Str, either_slash: Bool = false) -> RuleSet {
  rows = written.words().map(rule => row_of(rule))
  read_rows(rows.map(row => row[..]), either_slash)
}

fn row_of(rule: Str) -> Text {
  (from, some(to)) = rule.cut('>') else panic("not a rule")
  kind = if to.starts_with(">") { "folder" } else if from.has('?') { "query" } else { "exact" }
  "{kind},{from},{to.trim_prefix(">")},Law"
}

// Makes a forged map's checksum good again.
pub fn reseal(edit bytes: List<u8>, version: Version) {
  bytes.store_le32(layout.checksum_at, crc.crc32(version.checksum_start, bytes[layout.root_at..]))
}

// What comes along unseen when text is pasted from a web page or a document.
pub table Blank  | text: Str {
  space          | " "
  tab            | "\t"
  no_break       | "\u{a0}"
  narrow         | "\u{202f}"
  ideographic    | "\u{3000}"
  zero_width     | "\u{200b}"
  word_joiner    | "\u{2060}"
  order_mark     | "\u{feff}"
  left_to_right  | "\u{200e}"
  arabic_letter  | "\u{61c}"
  embedding      | "\u{202a}"
  end_of_isolate | "\u{2069}"
}

pub data Padding { before: List<Blank>, after: List<Blank> }

pub fn Padding.around(self, text: Str) -> Text {
  @before.map(blank => blank.text).join("") + text + @after.map(blank => blank.text).join("")
}

// Any of these may be what stands between two addresses, or an address and its next column.
pub fn control_chars() -> List<Char> {
  chars_with("Control") + chars_with("Line_Separator") + chars_with("Paragraph_Separator")
}

// Every character that Unicode gives this property or category.
pub fn chars_with(property: Str) -> List<Char> {
  ranges = unicode.property_ranges(property) else panic("Unicode has no such property")
  var chars = List<Char>()
  for range in ranges.chunks(2) {
    for code in range[0]..=range[1] { chars.push(Char.of(u32(code)) else panic("not a character")) }
  }

  chars
}
