// A copy of the catalog as it will stand in the chosen year, to try cancellations on. Nothing
// that's done with it can reach the store.
part proofs/copying

import ../share/horizon { Horizon }
import ../share/years { Year }
import ./catalog { Contract, ContractId, Coverage, CoverageId, Extent, Journal, JournalId }
import ./holding { Holding }
import ./journals
import ./meaning
import ./proofs/lists
import ./state { State }
import ./survival { Source }

// Its name and its count for each year stay in the store, since a large library's wouldn't fit.
pub data Title { id: JournalId, holding: Holding }

// `titles` are in the order of their names. `db` is the version of the state that they were
// copied from, which shares its rows with the store.
pub type Library {
  pub readonly horizon: Horizon,
  pub readonly contracts: Map<ContractId, Contract>,
  pub readonly titles: List<Title>,
  pub readonly db: State,
}
  claim are_contracts_of(@contracts, @db)
  claim is_permutation(@titles.map(title => title.id), meaning.journal_ids(@db))
  claim every title in @titles { title.is_copy_of(@db, @horizon) }

pub fn load(db: State, horizon: Horizon) -> Library {
  claim result.horizon == horizon and identical(result.db, db)

  contracts = db.contracts.all().to_map()
  ids = journals.in_title_order(db)
  titles = ids.map(id => title_of(db, contracts, id, horizon))
  prove titles.map(title => title.id) == ids
  Library { horizon, contracts, titles, db: copy db }
}

fn title_of(
  db: State,
  contracts: Map<ContractId, Contract>,
  id: JournalId,
  horizon: Horizon,
) -> Title {
  proved require are_contracts_of(contracts, db)
  claim result.id == id and result.is_copy_of(db, horizon)

  sources = sources_of(db, contracts, id, horizon.year)
  holding = db.journals.read(id, journal => holding_of(journal, sources, horizon))
    else panic("the id is a listed journal's")
  Title { id, holding }
}

fn sources_of(
  db: State,
  contracts: Map<ContractId, Contract>,
  id: JournalId,
  as_of: Int,
) -> List<Source> {
  proved require are_contracts_of(contracts, db)
  claim are_sources_of(result, db, as_of, id)
  claim if db.has_sound_coverage() { missing_contract never called }

  db.coverage
    .all_with_key(it => it.journal, id)
    .values()
    .map(line => source_of(line, contracts, as_of))
}

fn source_of(line: Coverage, contracts: Map<ContractId, Contract>, as_of: Int) -> Source {
  (contract_id, extent) = (line.contract_id, line.extent.fixed_in(as_of))
  contract = contracts.get(contract_id) else missing_contract()
  Source { contract_id, has_ended: contract.has_ended, permanent: contract.permanent, extent }
}

fn missing_contract() -> never { panic("a contract's coverage is deleted with it") }

fn holding_of(journal: Journal, take sources: List<Source>, horizon: Horizon) -> Holding {
  masthead = journal.masthead
  last_year = Year.of(masthead.newest_year(horizon.year)) else panic("the clock is centuries out")
  is_still_published = masthead.last_year is not some(last) or last > horizon.year
  Holding(
    masthead.first_year,
    last_year,
    is_still_published,
    journal.reads,
    sources,
    horizon.years_ahead(),
  )
}

pub fn Library.contract_name(self, id: ContractId) -> Text {
  proved require @contracts.has(id)

  @contracts.get(id)?.name else panic("every source comes from one of these contracts")
}

// `journals_hit` lose a year, and `journals_stopped` get no new issues. `journals_uncounted` lose
// years, none of which has a count, so `reads_lost` may be too low.
pub data Totals {
  savings: Int,
  reads_lost: Int = 0,
  years_lost: Int = 0,
  journals_hit: Int = 0,
  journals_stopped: Int = 0,
  journals_uncounted: Int = 0,
}

pub fn Library.totals(self, canceled: Set<ContractId>) -> Totals {
  claim result.are_true_of(@db, @horizon, canceled)

  var totals = Totals { savings: @savings(canceled) }
  for title in @titles {
    loss = title.holding.loss(canceled)
    totals.reads_lost += loss.reads
    totals.years_lost += loss.years
    if loss.years > 0 { totals.journals_hit += 1 }
    if loss.years > 0 and not loss.has_count { totals.journals_uncounted += 1 }
    if title.holding.new_issues(canceled) is :lost(_) { totals.journals_stopped += 1 }
  }

  prove totals.reads_lost == @titles.sum(title => title.holding.reads_lost(canceled))
  prove totals.years_lost == @titles.sum(title => title.holding.years_lost(canceled))
  prove totals.journals_hit == @titles.count(title => title.holding.years_lost(canceled) > 0)
  prove totals.journals_stopped == @titles.count(title => title.holding.stops(canceled))
  prove totals.journals_uncounted == @titles.count(title => title.holding.is_uncounted(canceled))
  proof @adds_up_the_journals(canceled)
  totals
}

// A contract that has ended or been deleted saves nothing, even if a proposal still ticks it.
fn Library.savings(self, canceled: Set<ContractId>) -> Int {
  claim result == meaning.savings(@db, canceled)
  claim 0 <= result <= @contracts.values().sum(contract => contract.cost)

  var savings = 0
  for id, contract in @contracts {
    if canceled.has(id) and not contract.has_ended { savings += contract.cost }
  }

  prove savings == @contracts.keys().sum(id => meaning.saving(@db, canceled, id))
  proof lists.same_members_once(@contracts.keys(), meaning.contract_ids(@db))
  savings
}

// The reads of the years that the library would hold with nothing canceled.
pub fn Library.held_reads(self) -> Int {
  claim result == meaning.journal_ids(@db).sum(id => meaning.reads_held(@db, @horizon, id))

  prove every title in @titles {
    title.holding.reads_held() == meaning.reads_held(@db, @horizon, title.id)
  } by {
    title.has_true_figures(@db, @horizon, Set())
  }

  proof @sums_each_journal(
    title => title.holding.reads_held(),
    id => meaning.reads_held(@db, @horizon, id),
  )
  @titles.sum(title => title.holding.held_reads())
}

// For each contract, the reads that hang on it alone if the other ticks stay as they are. Since
// contracts overlap, these don't add up to the reads that are lost.
pub fn Library.reads_at_stake(self, canceled: Set<ContractId>) -> Map<ContractId, Int> {
  claim every id: ContractId {
    (result.get(id) else 0) == meaning.reads_at_stake(@db, @horizon, canceled, id)
  } by {
    prove (result.get(id) else 0) == @titles.sum(title => title.holding.stake_of(id, canceled))
    @adds_up_the_stakes(canceled, id)
  }

  var at_stake = Map<ContractId, Int>()
  for title in @titles { title.holding.add_stakes(canceled, edit at_stake) }
  at_stake
}

// ## What must never happen

// With no warning, a journal's loss only looks free if someone recorded that nobody read a lost
// year.
pub proof fn no_loss_looks_free_unmeasured(
  db: State,
  horizon: Horizon,
  canceled: Set<ContractId>,
  totals: Totals,
  id: JournalId,
  journal: Journal,
) {
  require totals.are_true_of(db, horizon, canceled) and totals.journals_uncounted == 0
  require identical(db.journals.row(id), some(journal))
  require meaning.years_lost(db, horizon.year, canceled, id) > 0
    and meaning.reads_lost(db, horizon, canceled, id) == 0
  claim any year in meaning.published_years(db, horizon.year, id) {
    meaning.is_lost(db, horizon.year, canceled, id, year)
      and journal.reads.get(year - (horizon.year - horizon.this_year)) == some(0)
  }
}

// ## What a reader is promised

pub spec fn Totals.are_true_of(
  self,
  db: State,
  horizon: Horizon,
  canceled: Set<ContractId>,
) -> Bool {
  ids = meaning.journal_ids(db)
  @savings == meaning.savings(db, canceled)
    and @reads_lost == ids.sum(id => meaning.reads_lost(db, horizon, canceled, id))
    and @years_lost == ids.sum(id => meaning.years_lost(db, horizon.year, canceled, id))
    and @journals_hit == ids.count(id => meaning.years_lost(db, horizon.year, canceled, id) > 0)
    and @journals_stopped == ids.count(id => meaning.stops(db, horizon.year, canceled, id))
    and @journals_uncounted == ids.count(id => meaning.is_uncounted(db, horizon, canceled, id))
}
