// Reads the CSV files in which departments supply their rules.
import csv
import ./address
import ./padding
import ./rule_set { Conflict, Kind, RuleSet, Source }

const required_columns = ["kind", "from", "to", "department"]

pub data Problem { file: Text, line: Size, mistake: Mistake }

pub type Mistake =
  | not_utf8
  | not_csv(csv.ErrorKind)
  | missing_column(Text)
  | bad_kind
  | control_char(column: Text)
  | bad_from
  | from_has_query
  | bad_to
  | no_department
  | conflict(Conflict)

Problem is Shown {
  fn text(self) -> Text { "{@file}:{@line}: {@mistake.message()}" }
}

fn Mistake.message(self) -> Text {
  match self {
    :not_utf8 => "the text isn't UTF-8"
    :not_csv(kind) => "{kind.message()}"
    :missing_column(name) => "the header has no '{name}' column"
    :bad_kind => "'kind' has to be exact or folder"
    :control_char(column) => "'{column}' {address.control_char_complaint}"
    :bad_from => "'from' has to be a path that starts with one /"
    :from_has_query => "'from' can't have a ? or a #, since rules match only the path"
    :bad_to => "'to' has to be a path that starts with one /, or an http or https URL"
    :no_department => "'department' is empty"
    :conflict(Conflict { to, source }) =>
      "{source.department} already sends this to {to} ({source.file}:{source.line})"
  }
}

// Adds a file's rules, and returns a problem for each row that it couldn't add.
pub fn read_into(edit rules: RuleSet, file: Str, contents: [u8]) -> List<Problem> {
  text = contents.utf8() else {
    bad_byte = contents.find_invalid_utf8() else panic("the text isn't UTF-8")
    line = contents[..bad_byte].count(byte => byte == '\n') + 1
    return [Problem { file, line, mistake: :not_utf8 }]
  }

  var problems = List<Problem>()
  {
    var rows = csv.named_reader(text, ',')
    rows.rename_columns(name => padding.trim(name).lower_ascii())
    if required_columns.first_where(name => not rows.names.has(name)) is some(missing) {
      return [Problem { file, line: rows.line, mistake: :missing_column(missing) }]
    }

    while rows.next() {
      // A spreadsheet writes an empty row as a line of commas.
      if rows.row.all(cell => padding.trim(cell).is_empty()) { continue }
      add_row(edit rules, file, rows) catch mistake {
        problems.push(Problem { file, line: rows.line, mistake })
      }
    }
  } catch e {
    problems.push(Problem { file, line: e.line, mistake: :not_csv(e.kind) })
  }

  problems
}

fn add_row(edit rules: RuleSet, file: Str, row: csv.Reader) {
  kind = Kind.from_name(cell(row, "kind").lower_ascii()) else fail Mistake.bad_kind
  from = address.parse(address_cell(row, "from")) else fail Mistake.bad_from
  if from.site is not none { fail Mistake.bad_from }
  if from.query is not none or from.fragment is not none { fail Mistake.from_has_query }
  to = address.parse(address_cell(row, "to")) else fail Mistake.bad_to
  department = cell(row, "department")
  if department.is_empty() { fail Mistake.no_department }

  source = Source { department, note: cell(row, "note"), file, line: row.line }
  rules.add(kind, from, to, source) catch conflict { fail Mistake.conflict(conflict) }
}

fn address_cell(row: csv.Reader, column: Str) -> Str {
  written = cell(row, column)
  if address.has_control_char(written) { fail Mistake.control_char(column) }
  written
}

// A column that the file leaves out reads as empty.
fn cell(row: csv.Reader, column: Str) -> Str { padding.trim(row.get(column) else "") }
