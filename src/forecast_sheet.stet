// A forecast as a spreadsheet, with a row for each stretch of each journal's years.
import csv
import time
import server/backend { Request }
import server/http
import ../share/ticks
import ./catalog { ContractId }
import ./library
import ./outlooks { Outcome, Outlook }
import ./sheet_download
import ./state { database }

pub data Wanted is http.Query { cancel: Text = "" }

pub fn download(_: http.SignedIn<Text>, edit out: http.Stream, request: Request, wanted: Wanted) {
  (db, this_year) = (database.state(), time.date(Clock.now()).year)
  canceled = Set.of(ticks.read(wanted.cancel).map(id => ContractId(id)))
  shelves = request.compute(() => library.load(db, this_year))
  var headings = csv.Writer.for_people(',', [:words, :words, :general, :general, :words, :words])
  headings.write_row(["Title", "Subject", "From", "To", "Outcome", "Contract", "Reads a year"])
  places = List.filled_by(shelves.titles.size, place => Int(place))
  sheet_download.send(request, edit out, "what-survives.csv", headings, places, (rows, place) => {
    write(edit rows, outlooks.outlook(shelves, place, canceled))
  })
}

fn write(edit out: csv.Writer, outlook: Outlook) {
  Outlook { title, subject, .. } = outlook
  for stretch in outlook.stretches {
    (from, to, reads) = ("{stretch.first}", "{stretch.last}", "{stretch.reads.sum()}")
    out.write_row([
      title,
      subject,
      from,
      to,
      stretch.verdict.outcome.label,
      stretch.verdict.contract,
      reads,
    ])
  }

  if outlook.new_issues is some(verdict) {
    out.write_row([title, subject, "New issues", "", verdict.outcome.label, verdict.contract, ""])
  }
}
