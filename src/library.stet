// A copy of the catalog to try cancellations on. Nothing that's done with it can reach the store.
import ../share/years { Year }
import ./catalog { Contract, ContractId, Coverage, Journal, JournalId }
import ./holding { Holding }
import ./state { State }
import ./survival { Source }

// Its name and its count for each year stay in the store, since a large library's wouldn't fit.
pub data Title { id: JournalId, holding: Holding }

// `titles` are in the order of their names.
pub data Library { this_year: Int, contracts: Map<ContractId, Contract>, titles: List<Title> }

pub fn load(db: State, this_year: Int) -> Library {
  contracts = db.contracts.all().to_map()
  titles = db.journals.all_by(it => it.title_order).map(row => {
    lines = db.coverage.all_with_key(it => it.journal, row.key())
    sources = lines.map(line => source_of(line.value(), contracts))
    Title { id: row.key(), holding: row.read(journal => holding_of(journal, sources, this_year)) }
  })

  Library { this_year, contracts, titles }
}

fn source_of(line: Coverage, contracts: Map<ContractId, Contract>) -> Source {
  Coverage { contract_id, extent, .. } = line
  contract = contracts.get(contract_id) else panic("a contract's coverage is deleted with it")
  Source { contract_id, has_ended: contract.has_ended, permanent: contract.permanent, extent }
}

fn holding_of(journal: Journal, take sources: List<Source>, this_year: Int) -> Holding {
  masthead = journal.masthead
  last_year = Year.of(masthead.newest_year(this_year)) else panic("the clock is centuries out")
  is_still_published = masthead.last_year is not some(last) or last > this_year
  Holding(masthead.first_year, last_year, is_still_published, journal.reads, sources)
}

pub fn Library.contract_name(self, id: ContractId) -> Text {
  @contracts.get(id)?.name else panic("every source comes from one of these contracts")
}

// `journals_hit` lose a year, and `journals_stopped` get no new issues. `journals_uncounted` lose a
// year but have no reading counts, so `reads_lost` may be too low.
pub data Totals {
  savings: Int,
  reads_lost: Int = 0,
  years_lost: Int = 0,
  journals_hit: Int = 0,
  journals_stopped: Int = 0,
  journals_uncounted: Int = 0,
}

pub fn Library.totals(self, canceled: Set<ContractId>) -> Totals {
  claim result.savings == @savings(canceled)
  claim result.reads_lost == @titles.sum(title => title.holding.reads_lost(canceled))
  claim result.years_lost == @titles.sum(title => title.holding.years_lost(canceled))
  claim result.journals_hit == @titles.count(title => title.holding.years_lost(canceled) > 0)
  claim result.journals_stopped == @titles.count(title => title.holding.stops(canceled))
  claim result.journals_uncounted == @titles.count(
    title => title.holding.years_lost(canceled) > 0 and title.holding.reads.size == 0
  )

  var totals = Totals { savings: @savings(canceled) }
  for title in @titles {
    loss = title.holding.loss(canceled)
    totals.reads_lost += loss.reads
    totals.years_lost += loss.years
    if loss.years > 0 { totals.journals_hit += 1 }
    if loss.years > 0 and not title.holding.has_counts { totals.journals_uncounted += 1 }
    if title.holding.new_issues(canceled) is :lost(_) { totals.journals_stopped += 1 }
  }

  totals
}

// A contract that has ended or been deleted saves nothing, even if a proposal still ticks it.
fn Library.savings(self, canceled: Set<ContractId>) -> Int {
  claim result == @contracts.keys().sum(id => {
    if canceled.has(id) and @contracts.get(id) is some(it) and not it.has_ended {
      it.cost
    } else {
      0
    }
  })

  claim 0 <= result <= @contracts.values().sum(contract => contract.cost)

  var savings = 0
  for id, contract in @contracts {
    if canceled.has(id) and not contract.has_ended { savings += contract.cost }
  }

  savings
}

// The reads of the years that the library can read today.
pub fn Library.held_reads(self) -> Int {
  claim result == @titles.sum(title => title.holding.reads_held())

  @titles.sum(title => title.holding.held_reads())
}

// For each contract, the reads that hang on it alone if the other ticks stay as they are. Since
// contracts overlap, these don't add up to the reads that are lost.
pub fn Library.reads_at_stake(self, canceled: Set<ContractId>) -> Map<ContractId, Int> {
  claim every id: ContractId {
    (result.get(id) else 0) == @titles.sum(title => title.holding.stake_of(id, canceled))
  }

  var at_stake = Map<ContractId, Int>()
  for title in @titles { title.holding.add_stakes(canceled, edit at_stake) }
  at_stake
}
