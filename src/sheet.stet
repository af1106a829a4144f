// Reads the CSV files in which departments supply their rules.
import csv
import ./address { Address }
import ./query_string
import ./rule_set { Conflict, Kind, RuleSet, Source }
import ./typed_input

const required_columns = ["kind", "from", "to", "department"]
const optional_columns = ["note"]

pub data Problem { file: Text, line: Size, mistake: Mistake }

pub type Mistake =
  | not_utf8
  | not_csv(csv.ErrorKind)
  | missing_column(Text)
  | bad_kind
  | control_char(column: Text)
  | bad_from
  | query_or_fragment_in_path_rule
  | fragment_in_query_rule
  | star_in_query_rule
  | no_parameter
  | empty_name
  | repeated_name
  | bad_to
  | star_in_path(column: Text)
  | no_department
  | conflict(Conflict)

Problem is Shown {
  fn text(self) -> Text { "{@file}:{@line}: {@mistake.message()}" }
}

fn Mistake.message(self) -> Text {
  match self {
    :not_utf8 => "the text isn't UTF-8"
    :not_csv(kind) => "{kind.message()}"
    :missing_column(name) => "the header has no '{name}' column"
    :bad_kind => "'kind' has to be query, exact or folder"
    :control_char(column) => "'{column}' {typed_input.control_char_complaint}"
    :bad_from => "'from' has to be a path that starts with one /"
    :query_or_fragment_in_path_rule =>
      "'from' can't have a ? or a #, since this kind matches only the path: "
        + "use the query kind to match a query"
    :fragment_in_query_rule => "'from' can't have a #, since no rule matches a fragment"
    :star_in_query_rule =>
      "'from' has a *: a query rule has no wildcards, and %2A names a real star"
    :no_parameter => "'from' needs a parameter in a query rule, as in /page.php?id=7"
    :empty_name => "'from' has a parameter with an empty name"
    :repeated_name => "'from' has a repeated parameter name"
    :bad_to => "'to' has to be a path that starts with one /, or an http or https URL"
    :star_in_path(column) => "'{column}' has a * in its path: a folder rule needs no star, "
      + "and %2A names a page that really has one"
    :no_department => "'department' is empty"
    :conflict(Conflict { to, source }) =>
      "{source.department} already sends this to {to} ({source.file}:{source.line})"
  }
}

// Adds a file's rules, and returns a problem for each row that it couldn't add.
pub fn read_into(edit rules: RuleSet, file: Str, contents: [u8]) -> List<Problem> {
  text = contents.utf8() else {
    bad_byte = contents.find_invalid_utf8() else panic("the text isn't UTF-8")
    line = contents[..bad_byte].count(byte => byte == '\n') + 1
    return [Problem { file, line, mistake: :not_utf8 }]
  }

  var problems = List<Problem>()
  {
    // `named_reader` would refuse a repeated heading, even over columns that are ignored.
    var rows = csv.reader(text, ',')
    _ = rows.next()
    headings = rows.row.map(name => typed_input.trim(name).lower_ascii())
    if mistake_in(headings) is some(mistake) { return [Problem { file, line: rows.line, mistake }] }

    while rows.next() {
      if rows.row.size != headings.size {
        fail csv.ParseError { line: rows.line, kind: :wrong_cell_count }
      }

      // A spreadsheet writes an empty row as a line of commas.
      if rows.row.all(cell => typed_input.trim(cell).is_empty()) { continue }
      add_row(edit rules, file, Row { headings, cells: rows.row, line: rows.line }) catch mistake {
        problems.push(Problem { file, line: rows.line, mistake })
      }
    }
  } catch e {
    problems.push(Problem { file, line: e.line, mistake: :not_csv(e.kind) })
  }

  problems
}

fn mistake_in(headings: [Text]) -> Mistake? {
  for name in required_columns[..] + optional_columns {
    if headings.count(heading => heading == name) > 1 { return :not_csv(:duplicate_column) }
  }

  :missing_column(try required_columns.first_where(name => not headings.has(name)))
}

type Row { headings: [Text], cells: [Text], line: Size } where cells.size == headings.size

fn add_row(edit rules: RuleSet, file: Str, row: Row) {
  kind = Kind.from_name(cell(row, "kind").lower_ascii()) else fail Mistake.bad_kind
  from = address.parse(address_cell(row, "from")) else fail Mistake.bad_from
  if from.site is not none { fail Mistake.bad_from }
  match kind {
    :exact | :folder => check_path_from(from, cell(row, "from"))
    :query => check_query_from(from, cell(row, "from"))
  }

  to = address.parse(address_cell(row, "to")) else fail Mistake.bad_to
  if to.site is none and has_star_in_path(cell(row, "to")) { fail Mistake.star_in_path("to") }
  department = cell(row, "department")
  if department.is_empty() { fail Mistake.no_department }

  source = Source { department, note: cell(row, "note"), file, line: row.line }
  rules.add(kind, from, to, source) catch conflict { fail Mistake.conflict(conflict) }
}

fn check_path_from(from: Address, written: Str) {
  if from.query is not none or from.fragment is not none {
    fail Mistake.query_or_fragment_in_path_rule
  }

  if has_star_in_path(written) { fail Mistake.star_in_path("from") }
}

fn check_query_from(from: Address, written: Str) {
  claim if succeeds { from.has_any_parameter() }

  if written.has('*') { fail Mistake.star_in_query_rule }
  if from.fragment is not none { fail Mistake.fragment_in_query_rule }
  query = from.query else fail Mistake.no_parameter
  if query_string.parameters(query).is_empty() { fail Mistake.no_parameter }
  names = query_string.names(query)
  if names.any(name => name.is_empty()) { fail Mistake.empty_name }
  if Set.of(names).size < names.size { fail Mistake.repeated_name }
}

fn address_cell(row: Row, column: Str) -> Str {
  written = cell(row, column)
  if typed_input.has_control_char(written) { fail Mistake.control_char(column) }
  written
}

// This takes the address as it was written, since a parsed one has a star for %2A too.
fn has_star_in_path(written: Str) -> Bool {
  written.bytes[..written.bytes.find_in_or_end(ascii_set("?#"))].has('*')
}

// A column that the file leaves out reads as empty.
fn cell(row: Row, column: Str) -> Str {
  position = row.headings.find(column) else return ""
  typed_input.trim(row.cells[position])
}
