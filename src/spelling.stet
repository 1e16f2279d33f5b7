// How a download spells its cells. Each download's writer is made here, and an import asks here
// what a download would have written, so the two can't drift apart.
import csv

pub type Column { pub readonly heading: Text, format: csv.ColumnFormat }

// For titles, subjects and other names. A cell gets an apostrophe if a spreadsheet would run it as
// a formula, or turn it into a number.
pub fn Column.words(heading: Str) -> Column { Column { heading, format: :words } }

// For numbers, and the program's own few words. Only a formula would get an apostrophe.
pub fn Column.plain(heading: Str) -> Column { Column { heading, format: :general } }

pub fn writer(columns: [Column]) -> csv.Writer {
  csv.Writer.for_people(',', columns.map(column => column.format))
}

// The cell that a column of words has for this text. It isn't the first cell here, since a reader
// would skip a byte-order mark at the start of that.
pub fn as_downloaded(text: Str) -> Text {
  var out = writer([Column.words(""), Column.words("")])
  out.write_row(["", text])
  rows = csv.rows(out.take_text(), ',') catch _ { panic("what a Writer writes can be read") }
  rows[0][1]
}

pub fn number_or_blank(number: Int?) -> Text { number.map(it => "{it}") else "" }
