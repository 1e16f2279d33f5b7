// A copy of the catalog to try cancellations on. Nothing that's done with it can reach the store.
import unicode
import ../share/years { Year }
import ./catalog { Contract, ContractId, Coverage, Journal, JournalId, Masthead }
import ./holding { Holding }
import ./state { State }
import ./survival { Source }

pub data Title { id: JournalId, masthead: Masthead, holding: Holding }

// A stray space mustn't make two subjects out of one.
pub fn Title.subject(self) -> Text { unicode.trim(@masthead.subject) }

pub data Library { this_year: Int, contracts: Map<ContractId, Contract>, titles: List<Title> }

pub fn load(db: State, this_year: Int) -> Library {
  contracts = db.contracts.all().to_map()
  titles = db.journals.all().map(row => {
    lines = db.coverage.all_with_key(it => it.journal, row.key()).values()
    title_of(row.key(), row.value(), lines.map(line => source_of(line, contracts)), this_year)
  })

  Library { this_year, contracts, titles }
}

fn source_of(line: Coverage, contracts: Map<ContractId, Contract>) -> Source {
  Coverage { contract_id, extent, .. } = line
  contract = contracts.get(contract_id) else panic("a contract's coverage is deleted with it")
  Source { contract_id, has_ended: contract.has_ended, permanent: contract.permanent, extent }
}

fn title_of(
  id: JournalId,
  take journal: Journal,
  take sources: List<Source>,
  this_year: Int,
) -> Title {
  Journal { masthead, reads } = take journal
  holding = Holding {
    first_year: masthead.first_year,
    last_year: Year.of(masthead.newest_year(this_year)) else panic("the clock is centuries out"),
    is_still_published: masthead.last_year is not some(last) or last > this_year,
    reads,
    sources,
  }

  Title { id, masthead, holding }
}

pub fn Library.contract_name(self, id: ContractId) -> Text {
  @contracts.get(id)?.name else panic("every source comes from one of these contracts")
}

// `journals_hit` lose a year, and `journals_stopped` get no new issues. `journals_uncounted` lose a
// year but have no reading counts, so `reads_lost` may be too low.
pub data Totals {
  savings: Int,
  reads_lost: Int = 0,
  years_lost: Int = 0,
  journals_hit: Int = 0,
  journals_stopped: Int = 0,
  journals_uncounted: Int = 0,
}

pub fn Library.totals(self, canceled: Set<ContractId>) -> Totals {
  claim result.savings == @savings(canceled)
  claim result.reads_lost == @titles.sum(title => title.holding.loss(canceled).reads)
  claim result.years_lost == @titles.sum(title => title.holding.loss(canceled).years)

  var totals = Totals { savings: @savings(canceled) }
  for title in @titles {
    loss = title.holding.loss(canceled)
    totals.reads_lost += loss.reads
    totals.years_lost += loss.years
    if loss.years > 0 { totals.journals_hit += 1 }
    if loss.years > 0 and title.holding.reads.is_empty() { totals.journals_uncounted += 1 }
    if title.holding.new_issues(canceled) is :lost(_) { totals.journals_stopped += 1 }
  }

  totals
}

// A contract that has ended or been deleted saves nothing, even if a proposal still ticks it.
fn Library.savings(self, canceled: Set<ContractId>) -> Int {
  claim result == @contracts.keys().sum(id => {
    if canceled.has(id) and @contracts.get(id) is some(it) and not it.has_ended {
      it.cost
    } else {
      0
    }
  })

  claim 0 <= result <= @contracts.values().sum(contract => contract.cost)

  var savings = 0
  for id, contract in @contracts {
    if canceled.has(id) and not contract.has_ended { savings += contract.cost }
  }

  savings
}

// The reads of the years that the library can read today.
pub fn Library.held_reads(self) -> Int { @titles.sum(title => title.holding.held_reads()) }

// For each contract, the reads that hang on it alone if the other ticks stay as they are. Since
// contracts overlap, these don't add up to the reads that are lost.
pub fn Library.reads_at_stake(self, canceled: Set<ContractId>) -> Map<ContractId, Int> {
  var at_stake = Map<ContractId, Int>()
  for title in @titles {
    holding = title.holding
    for id in Set.of(holding.sources.map(source => source.contract_id)) {
      var ticks = Set.of(holding.sources.map(it => it.contract_id).filter(it => canceled.has(it)))
      ticks.add(id)
      if_canceled = holding.loss(ticks).reads
      ticks.swap_remove(id)
      at_stake.get_or_insert(id, 0) += if_canceled - holding.loss(ticks).reads
    }
  }

  at_stake
}
