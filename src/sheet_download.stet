// Sends a spreadsheet as it's written, since a large library's may not fit in a request's memory.
import csv
import error
import server/backend { Request }
import server/compression
import server/http
import server/sheets
import server/slots
import ./spelling { Column }
import ./state { State, database }

// A download shows the library as it was when it began, and keeps that version in memory. So a
// stalled one mustn't last for ever.
pub const options = http.Options { time_limit: 30m }

// A stalled download also keeps its own list of the journals, so enough of them would leave no
// memory for an import. One person can't have all the turns.
const max_under_way = 12
const max_for_one_person = 3

// What one download has in it. Each item, such as a journal, may take several rows.
pub trait Sheet {
  file_name(self) -> Text
  columns(self) -> List<Column>
  item_count(self) -> Int
  write_item(self, place: Int, edit out: csv.Writer)
}

// Waits for a turn, and only then gives `load` the library and the time. So those who wait hold
// none of it.
pub fn send<S: Sheet + Copy + Owned>(
  request: Request,
  edit out: http.Stream,
  load: pure fn(State, Moment) -> S,
) {
  slots.run_when_free(
    "downloads",
    () => max_under_way,
    2m,
    max_per_tenant: max_for_one_person,
    () => {
      (db, now) = (database.state(), Clock.now())
      stream(request, edit out, request.compute(() => load(db, now)))
    },
  ) else fail error.new(429, "Too many downloads are under way. Try again in a few minutes.")
}

fn stream<S: Sheet>(request: Request, edit out: http.Stream, sheet: S) {
  headers = sheets.download(sheet.file_name(), csv.Writer.for_programs(','))  // This has no body.
  columns = sheet.columns()
  var rows = spelling.writer(columns)
  rows.write_row(columns.map(column => copy column.heading))

  // Compression gives nothing away, since every member may read these, and only librarians write
  // them.
  compression.send_gzipped(request, edit out, headers, add => {
    add("\u{feff}")  // Without this mark, Excel misreads letters outside ASCII.
    for place in 0..sheet.item_count() {
      sheet.write_item(place, edit rows)
      if rows.pending_bytes() >= 65_536 { add(rows.take_text()) }
    }

    add(rows.take_text())
  })
}
