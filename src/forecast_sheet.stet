// A forecast as a spreadsheet, with a row for each stretch of each journal's years.
import csv
import time
import server/backend { Request }
import server/http
import ../share/horizon { Horizon }
import ../share/ticks
import ./catalog { ContractId }
import ./library
import ./outlooks { Outcome, Outlook, Stretch, Verdict }
import ./sheet_download
import ./state { database }

pub data Wanted is http.Query { cancel: Text = "" }

pub fn download(_: http.SignedIn<Text>, edit out: http.Stream, request: Request, wanted: Wanted) {
  sheet_download.in_turn(turn => {
    (db, this_year) = (database.state(), time.date(Clock.now()).year)
    canceled = Set.of(ticks.read(wanted.cancel).map(id => ContractId(id)))
    shelves = request.compute(() => library.load(db, Horizon.today(this_year)))
    var headings = csv.Writer.for_people(',', [:words, :words, :general, :general, :words, :words])
    headings.write_row(["Title", "Subject", "From", "To", "Outcome", "Contract", "Reads a year"])
    places = List.filled_by(shelves.titles.size, place => Int(place))
    sheet_download.send(
      turn,
      request,
      edit out,
      "what-survives.csv",
      headings,
      places,
      (rows, place) => {
        for cells in rows_of(outlooks.outlook(shelves, place, canceled)) { rows.write_row(cells) }
      },
    )
  })
}

type Cells = [Text; 7]

fn rows_of(outlook: Outlook) -> List<Cells> {
  // Read back, the rows say just what the chart does, in the same order.
  claim result.size == outlook.stretches.size + if outlook.new_issues is none { 0 } else { 1 }
  claim every cells in result { cells[0] == outlook.title and cells[1] == outlook.subject }
  claim every i, stretch in outlook.stretches { reads_as(result[i], stretch) }
  claim if outlook.new_issues is some(verdict) {
    result.last() is some(cells) and cells[2] == "New issues" and says(cells, verdict)
  }

  Outlook { title, subject, .. } = outlook
  var rows = outlook.stretches.map(stretch => stretch_row(title, subject, stretch))
  if outlook.new_issues is some(verdict) {
    rows.push([title, subject, "New issues", "", verdict.outcome.label, verdict.contract, ""])
  }

  rows
}

fn stretch_row(title: Str, subject: Str, stretch: Stretch) -> Cells {
  Stretch { first, last, verdict, reads } = stretch
  [title, subject, "{first}", "{last}", verdict.outcome.label, verdict.contract, "{reads.sum()}"]
}

// ## How a reader takes a row

spec fn reads_as(cells: Cells, stretch: Stretch) -> Bool {
  cells[2].to_int() == stretch.first
    and cells[3].to_int() == stretch.last
    and says(cells, stretch.verdict)
    and cells[6].to_int() == stretch.reads.sum()
}

spec fn says(cells: Cells, verdict: Verdict) -> Bool {
  cells[5] == verdict.contract and match verdict.outcome {
    :subscribed => cells[4] == "Kept by a contract"
    :owned => cells[4] == "Kept by permanent rights"
    :lost => cells[4] == "Lost"
    :not_held => cells[4] == "Not held today"
  }
}
