// A forecast as a spreadsheet, with a row for each stretch of each journal's years.
import csv
import time
import server/backend { Request }
import server/http
import ../share/horizon { Horizon, asked_in }
import ../share/ticks
import ./catalog { ContractId }
import ./library { Library }
import ./outlooks { Outlook, Stretch, Verdict }
import ./sheet_download { Sheet }
import ./spelling { Column }
import ./state { State }

pub data Wanted is http.Query { cancel: Text = "", year: Text = "" }

pub fn download(_: http.SignedIn<Text>, edit out: http.Stream, request: Request, wanted: Wanted) {
  horizon = Horizon.chosen(time.date(Clock.now()).year, asked_in(wanted.year))
  sheet_download.send(request, edit out, (db, _) => ForecastSheet(db, horizon, wanted.cancel))
}

data ForecastSheet { shelves: Library, canceled: Set<ContractId> }

fn ForecastSheet.new(db: State, horizon: Horizon, cancel: Str) -> ForecastSheet {
  canceled = Set.of(ticks.read(cancel).map(id => ContractId(id)))
  ForecastSheet { shelves: library.load(db, horizon), canceled }
}

ForecastSheet is Sheet {
  fn file_name(self) -> Text {
    horizon = @shelves.horizon
    if horizon.is_later() { "what-survives-{horizon.year}.csv" } else { "what-survives.csv" }
  }

  fn columns(self) -> List<Column> {
    horizon = @shelves.horizon
    reads: Text = if horizon.is_later() {
      "Estimated reads a year in {horizon.year}"
    } else {
      "Reads a year"
    }

    [
      Column.words("Title"),
      Column.words("Subject"),
      Column.plain("From"),
      Column.plain("To"),
      Column.words("Outcome"),
      Column.words("Contract"),
      Column.plain(reads),
    ]
  }

  fn item_count(self) -> Int { @shelves.titles.size }

  fn write_item(self, place: Int, edit out: csv.Writer) {
    for cells in rows_of(outlooks.outlook(@shelves, place, @canceled), @shelves.horizon) {
      out.write_row(cells)
    }
  }
}

type Cells = [Text; 7]

fn rows_of(outlook: Outlook, horizon: Horizon) -> List<Cells> {
  // Read back, the rows say just what the chart does, in the same order.
  claim result.size == outlook.stretches.size + if outlook.new_issues is none { 0 } else { 1 }
  claim every cells in result { cells[0] == outlook.title and cells[1] == outlook.subject }
  claim every i, stretch in outlook.stretches { reads_as(result[i], stretch, horizon) }
  claim if outlook.new_issues is some(verdict) {
    result.last() is some(cells) and cells[2] == "New issues" and says(cells, verdict, horizon)
  }

  Outlook { title, subject, .. } = outlook
  var rows = outlook.stretches.map(stretch => stretch_row(title, subject, stretch, horizon))
  if outlook.new_issues is some(verdict) {
    rows.push([
      title,
      subject,
      "New issues",
      "",
      verdict.outcome.label(horizon),
      verdict.contract,
      "",
    ])
  }

  rows
}

fn stretch_row(title: Str, subject: Str, stretch: Stretch, horizon: Horizon) -> Cells {
  Stretch { first, last, verdict, reads } = stretch
  [
    title,
    subject,
    "{first}",
    "{last}",
    verdict.outcome.label(horizon),
    verdict.contract,
    "{reads.sum()}",
  ]
}

// ## How a reader takes a row

spec fn reads_as(cells: Cells, stretch: Stretch, horizon: Horizon) -> Bool {
  cells[2].to_int() == stretch.first
    and cells[3].to_int() == stretch.last
    and says(cells, stretch.verdict, horizon)
    and cells[6].to_int() == stretch.reads.sum()
}

spec fn says(cells: Cells, verdict: Verdict, horizon: Horizon) -> Bool {
  cells[5] == verdict.contract and match verdict.outcome {
    :subscribed => cells[4] == "Kept by a contract"
    :owned => cells[4] == "Kept by permanent rights"
    :lost => cells[4] == "Lost"
    :not_held => cells[4]
      == if horizon.year > horizon.this_year {
        "Not held in {horizon.year}"
      } else {
        "Not held today"
      }
  }
}
