// Reads a spreadsheet that a librarian has uploaded, and words its mistakes for them.
import calls { CallError }
import csv
import unicode
import ../share/years { Year }

pub type Upload = calls.Upload<10_000_000>

// Headings are in lower case, and cells are trimmed.
pub data Sheet { headings: List<Text>, rows: List<Row> }

// `number` is the one that a spreadsheet shows beside the row.
pub data Row { number: Int, cells: Map<Text, Text> }

// A heading that isn't known is refused. If it were ignored, a misspelled "Last year" would quietly
// keep every journal going up to the present.
pub fn read(bytes: [u8], required: [Text], is_known: fn(Str) -> Bool) -> Sheet {
  text = bytes.utf8() else fail refusal("That file can't be read. Save it as “CSV UTF-8”.")
  sheet = parse(text) catch e {
    fail refusal("Line {e.line} can't be read: {e.kind.message()}.")
  }

  if required.first_where(it => not sheet.headings.has(it.lower_ascii())) is some(heading) {
    fail refusal("The first row needs a column called {heading}.")
  }

  if sheet.headings.first_where(it => not is_known(it)) is some(heading) {
    fail refusal("The column “{heading}” isn't one of those listed here. Rename it or remove it.")
  }

  if sheet.rows.is_empty() { fail refusal("There's nothing under the headings.") }
  sheet
}

fn parse(text: Str) -> Sheet {
  separator = csv.guess_separator(text)
  repaired = csv.repair(text, separator)
  var reader = csv.named_reader(repaired, separator, max_cells: 1_500)
  reader.rename_columns(name => unicode.lower(unicode.trim(name)))

  var rows = List<Row>()
  while reader.next() {
    var cells = Map<Text, Text>()
    for i, heading in reader.names {
      cells[heading] = unicode.trim(csv.unescape_formula(reader.row[i]))
    }

    if cells.any((_, cell) => not cell.is_empty()) {
      rows.push(Row { number: reader.row_number, cells })
    }
  }

  Sheet { headings: reader.names.filter(name => not name.is_empty()), rows }
}

fn refusal(message: Str) -> CallError {
  calls.invalid("{message} Nothing was imported.", field: "file")
}

// Says which row a refusal is about.
pub fn Row.blame(self, error: CallError) -> CallError { refusal("Row {@number}: {error.message}") }

// It's blank if the sheet has no such column.
pub fn Row.cell(self, heading: Str) -> Text { @cells.get(heading) else "" }

pub fn Row.year(self, heading: Str) -> Year? {
  cell = @cell(heading)
  if cell.is_empty() { return none }
  some(Year.of(cell.to_int() else 0) else fail calls.invalid("“{cell}” isn't a year."))
}

pub fn number_or_blank(number: Int?) -> Text { number.map(it => "{it}") else "" }
