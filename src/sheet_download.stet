// Sends a spreadsheet as it's written, since a large library's may not fit in a request's memory.
import csv
import server/backend { Request }
import server/compression
import server/http
import server/sheets

// A download shows the library as it was when it began, and keeps that version in memory. So a
// stalled one mustn't last for ever.
pub const options = http.Options { time_limit: 30m }

// `sheet` has the headings, and `write` adds an item's rows to it.
pub fn send<T>(
  request: Request,
  edit out: http.Stream,
  name: Str,
  take sheet: csv.Writer,
  items: [T],
  write: fn(edit csv.Writer, T),
) {
  headers = sheets.download(name, csv.Writer.for_programs(','))  // This has no body.

  // Compression gives nothing away, since every member may read these, and only librarians write
  // them.
  compression.send_gzipped(request, edit out, headers, add => {
    add("\u{feff}")  // Without this mark, Excel misreads letters outside ASCII.
    for item in items {
      write(edit sheet, item)
      if sheet.pending_bytes() >= 65_536 { add(sheet.take_text()) }
    }

    add(sheet.take_text())
  })
}
