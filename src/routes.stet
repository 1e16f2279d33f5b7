// The server's routes.
import system
import server/backend
import server/http
import server/verbs { Verbs }
import ./account
import ./account_mail
import ./comparison
import ./contracts
import ./coverage
import ./forecast_sheet
import ./forecasts
import ./journal_sheet
import ./journals
import ./people
import ./proposals
import ./readings
import ./reset
import ./rights
import ./sample
import ./sheet_download
import ./side_by_side
import ./state { database }
import ./target
import ./title_sheet

pub fn config() -> http.Config {
  http.Config {
    logged_params: ["id"],  // The log shows each mutation's id, so it mustn't be a secret.

    // A search's work grows faster than its length. This is over twice the longest that a form
    // sends, and an import has its own limit.
    max_body: 128 << 10,
  }
}

// An import holds every row that it changes until it's saved. Even a small file can change every
// journal, so it may need as much memory as the whole library takes.
const import_options = http.Options { memory: system.no_limit, cpu: 60s, time_limit: 5m }

// Working out a forecast takes little memory, but its reply lists every subject, and names a
// contract for each stretch of years. With the longest names, that's hundreds of megabytes.
const planning_options = http.Options { memory: 4 << 30 }

// A file's add_routes serves its queries and mutations.
pub fn add(edit router: backend.Router) {
  account.add_routes(edit router)
  contracts.add_routes(edit router)
  coverage.add_routes(edit router)
  journals.add_routes(edit router)
  people.add_routes(edit router)
  readings.add_routes(edit router)
  reset.add_routes(edit router)
  rights.add_routes(edit router)
  sample.add_routes(edit router)
  target.add_routes(edit router)
  router.with(planning_options, group => {
    comparison.add_routes(edit group)
    forecasts.add_routes(edit group)
    proposals.add_routes(edit group)
    side_by_side.add_routes(edit group)
  })

  router.with(import_options, group => {
    journal_sheet.add_routes(edit group)
    title_sheet.add_routes(edit group)
  })

  router.with(sheet_download.options, group => {
    group.stream("GET /contracts/:id/titles.csv", title_sheet.download)
    group.stream("GET /forecast.csv", forecast_sheet.download)
    group.stream("GET /journals.csv", journal_sheet.download)
  })

  backend.add_sign_out(edit router, database)
  router.background(() => account_mail.send_codes(database))
  router.background(() => account_mail.send_links(database))
}

// Says who sent each request.
pub fn identify(request: backend.Credentials) -> backend.Identity {
  backend.identify(request, database.members())
}
