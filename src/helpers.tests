// What several test files share. The libraries that they start from are in campus.tests,
// rented_campus.tests and paying_campus.tests. As Stet's guide says, `play` is in main.tests, and
// users come from account.tests and people.tests.
import calls { Edit }
import test_tabs { BrowserTab, css }
import server/scenarios { TestClient }
import ./catalog { Contract, ContractId, Extent, JournalId, Masthead, ReadCount }
import ./contracts
import ./coverage
import ./forecasts { Forecast }
import ./journals
import ./proposals
import ./readings { YearReads }
import ./sheet
import ./state { Pitch }

// ## Journals

// It's published for as many years as it has counts.
pub fn add_journal(
  librarian: TestClient,
  title: Str,
  subject: Str,
  first_year: Int,
  counts: [ReadCount],
) -> JournalId {
  last = first_year + counts.size - 1
  masthead = Masthead {
    title,
    subject,
    first_year,
    last_year: if last < 2027 { last } else { none },
  }

  id = librarian.send(Server.journals.add(masthead))
  blank = librarian.send(Server.journals.one(id)).reads
  typed = List.filled_by(counts.size, i => YearReads { year: first_year + i, count: counts[i] })
  _ = librarian.send(Server.readings.save(id, Edit.of(blank, typed)))
  id
}

// ## Contracts

pub fn add_contract(
  librarian: TestClient,
  contract: Contract,
  extent: Extent,
  covered: [JournalId],
) -> ContractId {
  id = librarian.send(Server.contracts.add(contract))
  for journal in covered {
    librarian.send(Server.coverage.add(id, Int(journal), extent))
  }

  id
}

pub fn sample_contract(librarian: TestClient, name: Str) -> ContractId {
  librarian.send(Server.contracts.list()).first_where(it => it.contract.name == name)?.id
    else panic("it's in the sample")
}

// ## Imports

pub fn csv_file(bytes: [u8]) -> sheet.Upload {
  calls.Upload { client_file_name: "a.csv", client_content_type: "text/csv", bytes }
}

// ## Proposals and forecasts

pub fn propose(
  author: TestClient,
  title: Str,
  canceled: List<ContractId>,
  is_shared: Bool = true,
) -> Text {
  author.send(Server.proposals.create(canceled, Pitch { title }, is_shared))
}

// A journal's row in the chart, as in ["2022-2025 subscribed Gateway", "new not_held"].
pub fn fates(forecast: Forecast, title: Str) -> List<Text> {
  row = forecast.journals.rows.first_where(it => it.title == title) else panic("it's listed")
  var said =
    row.stretches.map(it => "{it.first}-{it.last} {it.verdict.outcome.name} {it.verdict.contract}")
  if row.new_issues is some(next) { said.push("new {next.outcome.name} {next.contract}") }
  said.map(it => Text(it.trim()))
}

pub fn headline(tab: BrowserTab) -> List<Text> { tab.texts(css(".headline dd")) }
