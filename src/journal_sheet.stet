// The journals and their reading counts as a spreadsheet, which has a column for each year.
import calls
import csv
import time
import unicode
import server/backend { Now, Request, Staff }
import server/http
import ../share/years { Year }
import ./catalog { Journal, JournalId, Label, Masthead, Name, ReadCount }
import ./journals
import ./sheet { Row }
import ./sheet_download { Sheet }
import ./spelling { Column, number_or_blank }
import ./state { State }

pub data Imported { added: Int = 0, updated: Int = 0 }

// A journal that's already listed keeps whatever the sheet has no column for.
export mutation upload(_: Staff, edit db: State, now: Now, file: sheet.Upload) -> Imported {
  this_year = time.date(now).year
  var imported = Imported {}, seen = Set<JournalId>()
  sheet.each_row(file.bytes, ["Title"], is_known_heading, row => {
    invariant db.adds_no_twin_title(old db)

    known_id = journals.with_title(db, row.cell("title"))
    id = known_id else JournalId(db.next_id())
    if seen.has(id) { fail calls.invalid("That title is in an earlier row too.") }
    seen.add(id)
    journals.save(edit db, id, journal_of(row, db.journals.get(id), this_year), this_year)
    if known_id is none { imported.added += 1 } else { imported.updated += 1 }
  })

  imported
}

fn is_known_heading(heading: Str) -> Bool {
  heading is "title" | "subject" | "first year" | "last year" or year_of(heading) is not none
}

// A year is only written one way, so that no two columns can be for the same one.
fn year_of(heading: Str) -> Year? {
  if heading.size != 4 { return none }
  Year.of(try heading.to_int())
}

fn journal_of(row: Row, saved: Journal?, this_year: Int) -> Journal {
  var journal = Journal {
    masthead: masthead_of(row, saved?.masthead),
    reads: saved?.reads else Map(),
  }

  for heading, cell in row.cells {
    year = year_of(heading) else continue
    match count_of(cell) {
      none => _ = journal.reads.swap_remove(year)

      // Usage reports have a 0 for the years before a journal began. It mustn't replace a count.
      some(0) if not journal.masthead.has_year(year, this_year) => {}
      some(count) => journal.reads[year] = count
    }
  }

  journal
}

fn masthead_of(row: Row, saved: Masthead?) -> Masthead {
  subject = text_of(row, "subject", saved?.subject else "")
  Masthead {
    title: Name.of(text_of(row, "title", saved?.title else ""))
      else fail calls.invalid("It needs a title of up to 300 characters."),
    subject: Label.of(subject) else fail calls.invalid("Its subject is over 100 characters."),
    first_year: row.year("first year")
      else saved?.first_year
      else fail calls.invalid("A new journal needs its first year."),
    last_year: if row.cells.has("last year") { row.year("last year") } else { saved?.last_year },
  }
}

// A cell is trimmed, and what's typed in a form isn't. So a cell that only lacks the saved text's
// outer spaces is no change, or the list's own download would make one.
fn text_of(row: Row, heading: Str, saved: Str) -> Text {
  cell = row.cells.get(heading) else return saved
  if cell == unicode.trim(saved) { saved } else { cell }
}

// A comma is only taken as a separator of thousands, so that 1,5 isn't read as 15.
fn count_of(cell: Str) -> ReadCount? {
  if cell.is_empty() { return none }
  if cell.replace(",", "").to_int() is some(number)
      and (not cell.has(',') or number.with_commas() == cell)
      and ReadCount.of(number) is some(count) {
    return count
  }

  fail calls.invalid("“{cell}” isn't a number of reads.")
}

// What's downloaded can be edited, and uploaded again.
pub fn download(_: http.SignedIn<Text>, edit out: http.Stream, request: Request) {
  sheet_download.send(request, edit out, (db, now) => JournalSheet(db, time.date(now).year))
}

// It has a column for each year from `this_year` back to `oldest_year`.
data JournalSheet { db: State, ids: List<JournalId>, oldest_year: Int, this_year: Int }

fn JournalSheet.new(db: State, this_year: Int) -> JournalSheet {
  first_years = db.journals.all().map(row => row.read(it => Int(it.masthead.first_year)))
  oldest_year = first_years.min() else this_year
  JournalSheet { db: copy db, ids: journals.in_title_order(db), oldest_year, this_year }
}

JournalSheet is Sheet {
  fn file_name(self) -> Text { "journals.csv" }

  fn columns(self) -> List<Column> {
    var columns: List<Column> = [
      Column.words("Title"),
      Column.words("Subject"),
      Column.plain("First year"),
      Column.plain("Last year"),
    ]
    for year in reverse @oldest_year..=@this_year { columns.push(Column.plain("{year}")) }
    columns
  }

  fn item_count(self) -> Int { @ids.size }

  fn write_item(self, place: Int, edit out: csv.Writer) {
    journal = journals.get(@db, @ids[place])
    Masthead { title, subject, first_year, last_year } = journal.masthead
    for cell in [copy title, copy subject, "{first_year}", number_or_blank(last_year)] {
      out.write_cell(cell)
    }

    for year in reverse @oldest_year..=@this_year {
      out.write_cell(number_or_blank(journal.reads.get(year)))
    }

    out.end_row()
  }
}
