// A contract's titles as a spreadsheet, since a large one has thousands.
import calls
import csv
import unicode
import server/backend { Request, Staff }
import server/http
import ./access
import ./catalog { ContractId, Coverage, CoverageId, Embargo, Extent, JournalId }
import ./coverage
import ./journals
import ./sheet { Row }
import ./sheet_download { Sheet }
import ./spelling { Column, number_or_blank }
import ./state { State }

// An upload needs them all, since a missing one would give its titles more years than they have.
const required_headings: List<Text> = ["Title", "First year", "Last year", "Permanent rights"]

// An upload only needs the last if it replaces an embargoed row.
const headings: List<Text> = required_headings + ["Embargo"]

// The sheet's rows for a title replace the years that the contract had for it, and its other titles
// stay. Returns how many titles the sheet had.
export mutation upload(
  _: Staff,
  edit db: State,
  contract_id: ContractId,
  file: sheet.Upload,
) -> Int {
  _ = access.contract(db, contract_id)
  var by_journal = Map<JournalId, List<Extent>>()
  sheet.each_row(file.bytes, required_headings, is_known_heading, row => {
    line = line_of(db, contract_id, row)
    coverage.check(db, line)
    if not row.cells.has("embargo") and not by_journal.has(line.journal_id) {
      check_no_embargo(db, rows_for(db, contract_id, line.journal_id))
    }

    by_journal.get_or_insert(line.journal_id, []).push(line.extent)
  })

  for journal_id, extents in by_journal { set_years(edit db, contract_id, journal_id, extents) }
  by_journal.size
}

// Rows that are already right stay, since saving them afresh could change which of two contracts is
// named for a year.
fn set_years(edit db: State, contract_id: ContractId, journal_id: JournalId, extents: [Extent]) {
  keys = rows_for(db, contract_id, journal_id)
  if keys.map(key => coverage.get(db, key).extent) == extents { return }
  for key in keys { db.coverage.remove(key) }
  for extent in extents {
    coverage.insert(edit db, Coverage { contract_id, journal_id, extent })
  }
}

fn is_known_heading(heading: Str) -> Bool { headings.any(it => it.lower_ascii() == heading) }

fn line_of(db: State, contract_id: ContractId, row: Row) -> Coverage {
  title = row.cell("title")
  journal_id = journals.with_title(db, title)
    else fail calls.invalid("“{title}” isn't on the list of journals.")
  embargo = embargo_of(row.cell("embargo"))
  extent = Extent {
    first_year: row.year("first year") else fail calls.invalid("It needs a first year."),
    last_year: row.year("last year"),
    has_rights: match unicode.lower(row.cell("permanent rights")) {
      "" => embargo is none
      "yes" => true
      "no" => false
      else => fail calls.invalid("Under Permanent rights, write yes or no.")
    },
    embargo,
  }

  Coverage { contract_id, journal_id, extent }
}

fn embargo_of(cell: Str) -> Embargo? {
  if cell.is_empty() or cell.to_int() == 0 { return none }
  if cell.to_int() is some(years) and Embargo.of(years) is some(embargo) { return embargo }
  fail calls.invalid("Under Embargo, write whole years from 1 to 20, or leave it blank.")
}

fn rows_for(db: State, contract_id: ContractId, journal_id: JournalId) -> List<CoverageId> {
  db.coverage
    .all_with_key(it => it.journal, journal_id)
    .keys()
    .filter(key => coverage.get(db, key).contract_id == contract_id)
}

// A file from before there were embargoes would lift one unnoticed.
fn check_no_embargo(db: State, keys: [CoverageId]) {
  if keys.first_where(key => coverage.get(db, key).extent.has_embargo()) is some(key) {
    title = coverage.covered_title(db, key).title
    fail calls.invalid("“{title}” has an embargo, so the file needs a column called Embargo.")
  }
}

pub fn download(_: http.SignedIn<Text>, edit out: http.Stream, request: Request, id: Int) {
  sheet_download.send(request, edit out, (db, _) => TitleSheet(db, ContractId(id)))
}

data TitleSheet { db: State, ids: List<CoverageId> }

fn TitleSheet.new(db: State, contract_id: ContractId) -> TitleSheet {
  TitleSheet { db: copy db, ids: coverage.in_title_order(db, contract_id) }
}

TitleSheet is Sheet {
  fn file_name(self) -> Text { "titles.csv" }

  fn columns(self) -> List<Column> {
    headings.map(it => if it == "Title" { Column.words(it) } else { Column.plain(it) })
  }

  fn item_count(self) -> Int { @ids.size }

  fn write_item(self, place: Int, edit out: csv.Writer) {
    line = coverage.covered_title(@db, @ids[place])
    Extent { first_year, last_year, has_rights, embargo } = line.extent
    out.write_row([
      copy line.title,
      "{first_year}",
      number_or_blank(last_year),
      if has_rights { "yes" } else { "no" },
      number_or_blank(embargo),
    ])
  }
}
