// What several test files share. The libraries that they start from are in campus.tests,
// rented_campus.tests and paying_campus.tests. As Stet's guide says, `play` is in main.tests, and
// users come from account.tests and people.tests.
import calls { Edit }
import test_tabs { BrowserTab, css }
import server/scenarios { TestClient }
import ../share/years { Year }
import ./account { signed_in }
import ./catalog { Contract, ContractId, Extent, JournalId, Masthead, ReadCount }
import ./contracts
import ./coverage
import ./forecasts { Forecast }
import ./journal_sheet { Imported }
import ./journals
import ./proposals
import ./readings { YearReads }
import ./sample
import ./sheet
import ./state { Pitch }
import ./title_sheet

// Loads the sample library, and returns the admin who did.
pub fn sample_librarian() -> TestClient {
  librarian = signed_in("admin")
  librarian.send(Server.sample.load())
  librarian
}

// ## Journals

// `counts` are for its first year, and then each of those after it.
pub fn add_journal(
  librarian: TestClient,
  title: Str,
  first_year: Year,
  last_year: Year? = none,
  subject: Str = "",
  counts: List<ReadCount> = [],
) -> JournalId {
  id = librarian.send(Server.journals.add(Masthead { title, subject, first_year, last_year }))
  if counts.is_empty() { return id }
  blank = librarian.send(Server.journals.one(id)).reads
  typed = List.filled_by(counts.size, i => YearReads { year: first_year + i, count: counts[i] })
  _ = librarian.send(Server.readings.save(id, Edit.of(blank, typed)))
  id
}

// Saves one year's count as the form does, and leaves the rest.
pub fn type_count(librarian: TestClient, id: JournalId, year: Year, count: ReadCount?) {
  was = librarian.send(Server.journals.one(id)).reads
  typed = was.filter(it => it.year != year) + [YearReads { year, count }]
  _ = librarian.send(Server.readings.save(id, Edit.of(was, typed)))
}

// ## Contracts

pub fn add_contract(
  librarian: TestClient,
  contract: Contract,
  extent: Extent,
  covered: [JournalId],
) -> ContractId {
  id = librarian.send(Server.contracts.add(contract))
  for journal in covered {
    librarian.send(Server.coverage.add(id, Int(journal), extent))
  }

  id
}

pub fn change_contract(librarian: TestClient, id: ContractId, make_change: fn(edit Contract)) {
  saved = librarian.send(Server.contracts.one(id)).contract
  var changed = copy saved
  make_change(edit changed)
  _ = librarian.send(Server.contracts.update(id, Edit.of(saved, changed)))
}

pub fn contract_named(reader: TestClient, name: Str) -> ContractId {
  reader.send(Server.contracts.list()).first_where(it => it.contract.name == name)?.id
    else panic("no contract has that name")
}

pub fn contracts_named(reader: TestClient, names: [Text]) -> List<ContractId> {
  names.map(name => contract_named(reader, name))
}

// ## Imports

pub fn import_journals(librarian: TestClient, file: [u8]) -> Imported {
  librarian.send(Server.journal_sheet.upload(csv_file(file)))
}

// Returns how many titles the file had.
pub fn import_titles(librarian: TestClient, id: ContractId, file: [u8]) -> Int {
  librarian.send(Server.title_sheet.upload(id, csv_file(file)))
}

// Records a contract, and imports its titles. `rows` have just the columns that every list needs.
pub fn import_contract(librarian: TestClient, contract: Contract, rows: Str) -> ContractId {
  id = librarian.send(Server.contracts.add(contract))
  _ = import_titles(librarian, id, "Title,First year,Last year,Permanent rights\n{rows}")
  id
}

fn csv_file(bytes: [u8]) -> sheet.Upload {
  calls.Upload { client_file_name: "a.csv", client_content_type: "text/csv", bytes }
}

// ## Proposals and forecasts

pub fn propose(
  author: TestClient,
  title: Str,
  canceled: List<ContractId>,
  is_shared: Bool = true,
) -> Text {
  author.send(Server.proposals.create(canceled, Pitch { title }, is_shared))
}

// A journal's row in the chart, as in ["2022-2025 subscribed Gateway", "new not_held"].
pub fn fates(forecast: Forecast, title: Str) -> List<Text> {
  row = forecast.journals.rows.first_where(it => it.title == title) else panic("it's listed")
  var said =
    row.stretches.map(it => "{it.first}-{it.last} {it.verdict.outcome.name} {it.verdict.contract}")
  if row.new_issues is some(next) { said.push("new {next.outcome.name} {next.contract}") }
  said.map(it => Text(it.trim()))
}

pub fn headline(tab: BrowserTab) -> List<Text> { tab.texts(css(".headline dd")) }
