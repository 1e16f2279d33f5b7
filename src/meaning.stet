// The brief's rules, in terms of the saved rows. Only claims use these, and they share no code with
// the planner.
import ../share/horizon { Horizon }
import ./catalog { ContractId, Coverage, CoverageId, JournalId }
import ./state { State }

// ## One year of one journal, as things stand in the year `as_of`

// The contract is running, and lists that year of the journal.
pub spec fn supplies(
  db: State,
  as_of: Int,
  id: ContractId,
  journal_id: JournalId,
  year: Int,
) -> Bool {
  db.contracts.row(id) is some(contract) and not contract.has_ended and any key: CoverageId {
    db.coverage.row(key) is some(line) and lists(line, as_of, id, journal_id, year)
  }
}

// The contract's permanent rights reach that year of the journal. An embargoed row is only rented.
pub spec fn grants(
  db: State,
  as_of: Int,
  id: ContractId,
  journal_id: JournalId,
  year: Int,
) -> Bool {
  db.contracts.row(id)?.permanent is some(paid)
    and paid.first <= year <= paid.last
    and any key: CoverageId {
      db.coverage.row(key) is some(line)
        and lists(line, as_of, id, journal_id, year)
        and line.extent.has_rights
        and embargo_of(line) == 0
    }
}

spec fn lists(
  line: Coverage,
  as_of: Int,
  id: ContractId,
  journal_id: JournalId,
  year: Int,
) -> Bool {
  line.contract_id == id
    and line.journal_id == journal_id
    and line.extent.first_year <= year
    and (line.extent.last_year is not some(last) or year <= last)
    and (embargo_of(line) == 0 or year + embargo_of(line) <= as_of)
}

spec fn embargo_of(line: Coverage) -> Int { line.extent.embargo else 0 }

pub spec fn is_held(db: State, as_of: Int, journal_id: JournalId, year: Int) -> Bool {
  any id: ContractId {
    supplies(db, as_of, id, journal_id, year) or grants(db, as_of, id, journal_id, year)
  }
}

// It's held with nothing canceled, and no remaining contract or permanent right covers it.
pub spec fn is_lost(
  db: State,
  as_of: Int,
  canceled: Set<ContractId>,
  journal_id: JournalId,
  year: Int,
) -> Bool {
  is_held(db, as_of, journal_id, year) and every id: ContractId {
    not grants(db, as_of, id, journal_id, year)
      and (canceled.has(id) or not supplies(db, as_of, id, journal_id, year))
  }
}

// It's lost if this contract is canceled, and kept if it isn't, with the other ticks as they are.
pub spec fn hangs_on(
  db: State,
  as_of: Int,
  canceled: Set<ContractId>,
  id: ContractId,
  journal_id: JournalId,
  year: Int,
) -> Bool {
  supplies(db, as_of, id, journal_id, year) and every other: ContractId {
    not grants(db, as_of, other, journal_id, year)
      and (other == id or canceled.has(other) or not supplies(db, as_of, other, journal_id, year))
  }
}

// Reading keeps its pattern by age, so a year has the count of the one that's as old today as it
// will be in the chosen year.
pub spec fn reads_in(db: State, horizon: Horizon, id: JournalId, year: Int) -> Int {
  age = horizon.year - year
  if db.journals.row(id) is some(journal) {
    journal.reads.get(horizon.this_year - age) else 0
  } else {
    0
  }
}

// Somebody recorded the count that `reads_in` gives, even if it's 0.
pub spec fn has_count(db: State, horizon: Horizon, id: JournalId, year: Int) -> Bool {
  age = horizon.year - year
  db.journals.row(id) is some(journal) and journal.reads.has(horizon.this_year - age)
}

// ## A whole journal. Only its reads depend on which year it is today

pub spec fn published_years(db: State, as_of: Int, id: JournalId) -> [Int] {
  masthead = db.journals.row(id)?.masthead else return []
  range_list(masthead.first_year, min(masthead.last_year else as_of, as_of) + 1)
}

pub spec fn has_new_issues(db: State, as_of: Int, id: JournalId) -> Bool {
  db.journals.row(id) is some(journal)
    and (journal.masthead.last_year is not some(last) or last > as_of)
}

pub spec fn years_lost(db: State, as_of: Int, canceled: Set<ContractId>, id: JournalId) -> Int {
  published_years(db, as_of, id).count(year => is_lost(db, as_of, canceled, id, year))
}

pub spec fn reads_lost(
  db: State,
  horizon: Horizon,
  canceled: Set<ContractId>,
  id: JournalId,
) -> Int {
  published_years(db, horizon.year, id)
    .sum(year => if is_lost(db, horizon.year, canceled, id, year) {
      reads_in(db, horizon, id, year)
    } else {
      0
    })
}

// It loses years, and none of them has a count.
pub spec fn is_uncounted(
  db: State,
  horizon: Horizon,
  canceled: Set<ContractId>,
  id: JournalId,
) -> Bool {
  years_lost(db, horizon.year, canceled, id) > 0
    and not any year in published_years(db, horizon.year, id) {
      is_lost(db, horizon.year, canceled, id, year) and has_count(db, horizon, id, year)
    }
}

pub spec fn reads_held(db: State, horizon: Horizon, id: JournalId) -> Int {
  published_years(db, horizon.year, id).sum(year => if is_held(db, horizon.year, id, year) {
    reads_in(db, horizon, id, year)
  } else {
    0
  })
}

pub spec fn reads_hanging_on(
  db: State,
  horizon: Horizon,
  canceled: Set<ContractId>,
  contract_id: ContractId,
  id: JournalId,
) -> Int {
  published_years(db, horizon.year, id)
    .sum(year => if hangs_on(db, horizon.year, canceled, contract_id, id, year) {
      reads_in(db, horizon, id, year)
    } else {
      0
    })
}

pub spec fn stops(db: State, as_of: Int, canceled: Set<ContractId>, id: JournalId) -> Bool {
  has_new_issues(db, as_of, id) and is_lost(db, as_of, canceled, id, as_of + 1)
}

// One of the two cancellations loses a year or the new issues, and the other doesn't.
pub spec fn differs(
  db: State,
  as_of: Int,
  first: Set<ContractId>,
  second: Set<ContractId>,
  id: JournalId,
) -> Bool {
  stops(db, as_of, first, id) != stops(db, as_of, second, id)
    or any year in published_years(db, as_of, id) {
      is_lost(db, as_of, first, id, year) != is_lost(db, as_of, second, id, year)
    }
}

// ## The whole library

pub spec fn journal_ids(db: State) -> [JournalId] {
  opaque

  claim result.size == db.journals.contents().size() and result.all_distinct(it => it)
  claim every id: JournalId { result.has(id) == (db.journals.row(id) is not none) }

  db.journals.entries().map(it => it.0)
}

pub spec fn contract_ids(db: State) -> [ContractId] {
  opaque

  claim result.all_distinct(it => it)
  claim every id: ContractId { result.has(id) == (db.contracts.row(id) is not none) }

  db.contracts.entries().map(it => it.0)
}

// A contract that has ended or been deleted saves nothing.
pub spec fn saving(db: State, canceled: Set<ContractId>, id: ContractId) -> Int {
  if canceled.has(id) and db.contracts.row(id) is some(it) and not it.has_ended {
    it.cost
  } else {
    0
  }
}

pub spec fn savings(db: State, canceled: Set<ContractId>) -> Int {
  contract_ids(db).sum(id => saving(db, canceled, id))
}

pub spec fn reads_at_stake(
  db: State,
  horizon: Horizon,
  canceled: Set<ContractId>,
  contract_id: ContractId,
) -> Int {
  journal_ids(db).sum(id => reads_hanging_on(db, horizon, canceled, contract_id, id))
}
