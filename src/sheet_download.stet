// Sends a spreadsheet as it's written, since a large library's may not fit in a request's memory.
import csv
import error
import server/backend { Request }
import server/compression
import server/http
import server/sheets
import server/slots

// A download shows the library as it was when it began, and keeps that version in memory. So a
// stalled one mustn't last for ever.
pub const options = http.Options { time_limit: 30m }

// A stalled download also keeps its own list of the journals, so enough of them would leave no
// memory for an import. One person can't have all the turns.
const max_under_way = 12
const max_for_one_person = 3

// Only `in_turn` makes one, so nothing is sent without it.
pub check Turn {}

// Waits for a turn. Read the library inside `download`, so that those who wait hold none of it.
pub fn in_turn<E>(download: fn(Turn) fails E) {
  slots.run_when_free(
    "downloads",
    () => max_under_way,
    2m,
    max_per_tenant: max_for_one_person,
    () => download(Turn {}),
  ) else fail error.new(429, "Too many downloads are under way. Try again in a few minutes.")
}

// `sheet` has the headings, and `write` adds an item's rows to it.
pub fn send<T>(
  _: Turn,
  request: Request,
  edit out: http.Stream,
  name: Str,
  take sheet: csv.Writer,
  items: [T],
  write: fn(edit csv.Writer, T),
) {
  headers = sheets.download(name, csv.Writer.for_programs(','))  // This has no body.

  // Compression gives nothing away, since every member may read these, and only librarians write
  // them.
  compression.send_gzipped(request, edit out, headers, add => {
    add("\u{feff}")  // Without this mark, Excel misreads letters outside ASCII.
    for item in items {
      write(edit sheet, item)
      if sheet.pending_bytes() >= 65_536 { add(sheet.take_text()) }
    }

    add(sheet.take_text())
  })
}
