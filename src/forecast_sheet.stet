// A forecast as a spreadsheet, with a row for each stretch of each journal's years.
import csv
import time
import server/backend { Request }
import server/http
import server/sheets
import ../share/ticks
import ./catalog { ContractId }
import ./library
import ./outlooks { Outcome, Outlook }
import ./state { database }

pub data Wanted is http.Query { cancel: Text = "" }

pub fn download(_: http.SignedIn<Text>, request: Request, wanted: Wanted) -> http.Response {
  this_year = time.date(Clock.now()).year
  canceled = Set.of(ticks.read(wanted.cancel).map(id => ContractId(id)))
  database.read(request, db => {
    var out = csv.Writer.for_people(',', [:words, :words, :general, :general, :words, :words])
    out.write_row(["Title", "Subject", "From", "To", "Outcome", "Contract", "Reads a year"])
    shelves = library.load(db, this_year)
    for title in shelves.titles {
      write(edit out, outlooks.outlook(db, shelves, title, canceled))
    }

    sheets.download("what-survives.csv", out)
  })
}

fn write(edit out: csv.Writer, outlook: Outlook) {
  Outlook { title, subject, .. } = outlook
  for stretch in outlook.stretches {
    (from, to, reads) = ("{stretch.first}", "{stretch.last}", "{stretch.reads.sum()}")
    out.write_row([
      title,
      subject,
      from,
      to,
      stretch.verdict.outcome.label,
      stretch.verdict.contract,
      reads,
    ])
  }

  if outlook.new_issues is some(verdict) {
    out.write_row([title, subject, "New issues", "", verdict.outcome.label, verdict.contract, ""])
  }
}
