// Reads a spreadsheet that a librarian has uploaded, and words its mistakes for them.
import calls { CallError }
import csv
import unicode
import ../share/years { Year }
import ./spelling

pub type Upload = calls.Upload<10_000_000>

// `number` is the one that a spreadsheet shows beside the row. Its cells are trimmed, and are under
// their headings in lower case.
pub data Row { number: Int, cells: Map<Text, Text> }

// Gives `import_row` each row that isn't blank. Only one is held at a time, since a cell takes far
// more room here than in the file.
pub fn each_row(
  bytes: [u8],
  required: [Text],
  is_known: fn(Str) -> Bool,
  import_row: fn(Row) fails CallError,
) {
  text = bytes.utf8() else fail refusal("That file can't be read. Save it as “CSV UTF-8”.")
  separator = csv.guess_separator(text)
  repaired = csv.repair(text, separator)
  var reader = csv.named_reader(repaired, separator, max_cells: 1_500) catch e {
    fail unreadable(e)
  }

  reader.rename_columns(name => unicode.lower(unicode.trim(name))) catch e { fail unreadable(e) }
  check_headings(reader.names, required, is_known)

  var has_rows = false
  while next_row(edit reader) is some(row) {
    import_row(row) catch error { fail refusal("Row {row.number}: {error.message}") }
    has_rows = true
  }

  if not has_rows { fail refusal("There's nothing under the headings.") }
}

// A heading that isn't known is refused. If it were ignored, a misspelled "Last year" would quietly
// keep every journal going up to the present. A column may have no heading, so long as it's empty.
fn check_headings(headings: [Text], required: [Text], is_known: fn(Str) -> Bool) {
  if required.first_where(it => not headings.has(it.lower_ascii())) is some(heading) {
    fail refusal("The first row needs a column called {heading}.")
  }

  if headings.first_where(it => not it.is_empty() and not is_known(it)) is some(heading) {
    fail refusal("The column “{heading}” isn't one of those listed here. Rename it or remove it.")
  }
}

fn next_row(edit reader: csv.Reader) -> Row? {
  while (reader.next() catch e { fail unreadable(e) }) {
    var cells = Map<Text, Text>()
    for i, heading in reader.names {
      cell: Text = unicode.trim(unmarked(reader.row[i]))
      if heading.is_empty() and not cell.is_empty() {
        fail refusal("Row {reader.row_number}: “{cell}” is in a column that has no heading.")
      }

      cells[heading] = cell
    }

    if cells.any((_, cell) => not cell.is_empty()) {
      return Row { number: reader.row_number, cells }
    }
  }

  none
}

// A download puts an apostrophe before a title such as =Sum, so that a spreadsheet won't run it.
// `unescape_formula` also drops ones that only other kinds of column get, as in '90s.
fn unmarked(cell: Str) -> Text {
  text = csv.unescape_formula(cell)
  if text == cell or spelling.as_downloaded(text) == cell { text } else { cell }
}

fn unreadable(error: csv.ParseError) -> CallError {
  refusal("Line {error.line} can't be read: {error.kind.message()}.")
}

fn refusal(message: Str) -> CallError {
  calls.invalid("{message} Nothing was imported.", field: "file")
}

// It's blank if the sheet has no such column.
pub fn Row.cell(self, heading: Str) -> Text { @cells.get(heading) else "" }

pub fn Row.year(self, heading: Str) -> Year? {
  cell = @cell(heading)
  if cell.is_empty() { return none }
  some(Year.of(cell.to_int() else 0) else fail calls.invalid("“{cell}” isn't a year."))
}
