// A forecast as a spreadsheet, with a row for each stretch of each journal's years.
import csv
import time
import server/backend { Request }
import server/http
import ../share/horizon { Horizon, asked_in }
import ../share/ticks
import ./catalog { ContractId }
import ./library
import ./outlooks { Outlook, Stretch, Verdict }
import ./sheet_download
import ./state { database }

pub data Wanted is http.Query { cancel: Text = "", year: Text = "" }

pub fn download(_: http.SignedIn<Text>, edit out: http.Stream, request: Request, wanted: Wanted) {
  horizon = Horizon.chosen(time.date(Clock.now()).year, asked_in(wanted.year))
  (name, reads_heading): (Text, Text) = if horizon.is_later() {
    ("what-survives-{horizon.year}.csv", "Estimated reads a year in {horizon.year}")
  } else {
    ("what-survives.csv", "Reads a year")
  }

  sheet_download.in_turn(turn => {
    db = database.state()
    canceled = Set.of(ticks.read(wanted.cancel).map(id => ContractId(id)))
    shelves = request.compute(() => library.load(db, horizon))
    var headings = csv.Writer.for_people(',', [:words, :words, :general, :general, :words, :words])
    headings.write_row(["Title", "Subject", "From", "To", "Outcome", "Contract", reads_heading])
    places = List.filled_by(shelves.titles.size, place => Int(place))
    sheet_download.send(turn, request, edit out, name, headings, places, (rows, place) => {
      for cells in rows_of(outlooks.outlook(shelves, place, canceled), horizon) {
        rows.write_row(cells)
      }
    })
  })
}

type Cells = [Text; 7]

fn rows_of(outlook: Outlook, horizon: Horizon) -> List<Cells> {
  // Read back, the rows say just what the chart does, in the same order.
  claim result.size == outlook.stretches.size + if outlook.new_issues is none { 0 } else { 1 }
  claim every cells in result { cells[0] == outlook.title and cells[1] == outlook.subject }
  claim every i, stretch in outlook.stretches { reads_as(result[i], stretch, horizon) }
  claim if outlook.new_issues is some(verdict) {
    result.last() is some(cells) and cells[2] == "New issues" and says(cells, verdict, horizon)
  }

  Outlook { title, subject, .. } = outlook
  var rows = outlook.stretches.map(stretch => stretch_row(title, subject, stretch, horizon))
  if outlook.new_issues is some(verdict) {
    rows.push([
      title,
      subject,
      "New issues",
      "",
      verdict.outcome.label(horizon),
      verdict.contract,
      "",
    ])
  }

  rows
}

fn stretch_row(title: Str, subject: Str, stretch: Stretch, horizon: Horizon) -> Cells {
  Stretch { first, last, verdict, reads } = stretch
  [
    title,
    subject,
    "{first}",
    "{last}",
    verdict.outcome.label(horizon),
    verdict.contract,
    "{reads.sum()}",
  ]
}

// ## How a reader takes a row

spec fn reads_as(cells: Cells, stretch: Stretch, horizon: Horizon) -> Bool {
  cells[2].to_int() == stretch.first
    and cells[3].to_int() == stretch.last
    and says(cells, stretch.verdict, horizon)
    and cells[6].to_int() == stretch.reads.sum()
}

spec fn says(cells: Cells, verdict: Verdict, horizon: Horizon) -> Bool {
  cells[5] == verdict.contract and match verdict.outcome {
    :subscribed => cells[4] == "Kept by a contract"
    :owned => cells[4] == "Kept by permanent rights"
    :lost => cells[4] == "Lost"
    :not_held => cells[4]
      == if horizon.year > horizon.this_year {
        "Not held in {horizon.year}"
      } else {
        "Not held today"
      }
  }
}
