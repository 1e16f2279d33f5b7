// Why what's true of a Library is true of the rows that it was copied from.
part of library

// ## What a true copy is

spec fn are_contracts_of(contracts: Map<ContractId, Contract>, db: State) -> Bool {
  every id: ContractId { identical(contracts.get(id), db.contracts.row(id)) }
}

pub spec fn Title.is_copy_of(self, db: State, horizon: Horizon) -> Bool {
  db.journals.row(@id) is some(journal)
    and @holding.first_year == journal.masthead.first_year
    and @holding.last_year == min(journal.masthead.last_year else horizon.year, horizon.year)
    and @holding.years_ahead == horizon.year - horizon.this_year
    and @holding.is_still_published == meaning.has_new_issues(db, horizon.year, @id)
    and identical(@holding.reads, journal.reads)
    and are_sources_of(@holding.sources, db, horizon.year, @id)
}

// There's a source for each of the journal's rows of coverage, and no other.
spec fn are_sources_of(sources: [Source], db: State, as_of: Int, id: JournalId) -> Bool {
  opaque
  (every source in sources {
    any key: CoverageId {
      db.coverage.row(key) is some(line)
        and line.journal_id == id
        and is_source_for(source, db, as_of, line)
    }
  })
    and every key: CoverageId {
      if db.coverage.row(key) is some(line) and line.journal_id == id {
        any source in sources { is_source_for(source, db, as_of, line) }
      }
    }
}

spec fn is_source_for(source: Source, db: State, as_of: Int, line: Coverage) -> Bool {
  Extent { first_year, last_year, has_rights, .. } = line.extent
  embargo = line.extent.embargo else 0
  db.contracts.row(line.contract_id) is some(contract)
    and source.contract_id == line.contract_id
    and source.extent.first_year == first_year
    and source.extent.has_rights == (has_rights and embargo == 0)
    and (if embargo == 0 {
      source.extent.last_year == last_year
    } else {
      source.extent.last_year is some(last) and last == min(last_year else as_of, as_of - embargo)
    })
    and source.has_ended == contract.has_ended
    and source.permanent == contract.permanent
}

// ## One year

pub proof fn Title.has_true_cover(self, db: State, as_of: Int, year: Int) {
  require are_sources_of(@holding.sources, db, as_of, @id)
  claim every id: ContractId {
    meaning.supplies(db, as_of, id, @id, year)
      == any it in @holding.sources { it.contract_id == id and survival.is_running(it, year) }
  }

  claim every id: ContractId {
    meaning.grants(db, as_of, id, @id, year)
      == any it in @holding.sources { it.contract_id == id and survival.is_owned(it, year) }
  }
}

pub proof fn Title.has_true_fate(
  self,
  db: State,
  as_of: Int,
  canceled: Set<ContractId>,
  year: Int,
) {
  require are_sources_of(@holding.sources, db, as_of, @id)
  claim survival.is_held(@holding.sources, year) == meaning.is_held(db, as_of, @id, year)
  claim survival.is_lost(@holding.sources, canceled, year)
    == meaning.is_lost(db, as_of, canceled, @id, year)
  claim every id: ContractId {
    survival.hangs_on(@holding.sources, canceled, id, year)
      == meaning.hangs_on(db, as_of, canceled, id, @id, year)
  }

  @has_true_cover(db, as_of, year)
}

// ## One journal

pub proof fn Title.has_true_figures(self, db: State, horizon: Horizon, canceled: Set<ContractId>) {
  require @is_copy_of(db, horizon)
  claim @holding.years_lost(canceled) == meaning.years_lost(db, horizon.year, canceled, @id)
  claim @holding.reads_lost(canceled) == meaning.reads_lost(db, horizon, canceled, @id)
  claim @holding.reads_held() == meaning.reads_held(db, horizon, @id)
  claim @holding.stops(canceled) == meaning.stops(db, horizon.year, canceled, @id)
  claim @holding.is_uncounted(canceled) == meaning.is_uncounted(db, horizon, canceled, @id)

  prove @holding.years() == meaning.published_years(db, horizon.year, @id)
  prove every year in @holding.years() {
    survival.is_lost(@holding.sources, canceled, year)
        == meaning.is_lost(db, horizon.year, canceled, @id, year)
      and survival.is_held(@holding.sources, year) == meaning.is_held(db, horizon.year, @id, year)
  } by {
    @has_true_fate(db, horizon.year, canceled, year)
  }

  @has_true_fate(db, horizon.year, canceled, @holding.last_year + 1)
}

proof fn Title.has_true_stake(
  self,
  db: State,
  horizon: Horizon,
  canceled: Set<ContractId>,
  id: ContractId,
) {
  require @is_copy_of(db, horizon)
  claim @holding.stake_of(id, canceled) == meaning.reads_hanging_on(db, horizon, canceled, id, @id)

  prove @holding.years() == meaning.published_years(db, horizon.year, @id)
  prove every year in @holding.years() {
    survival.hangs_on(@holding.sources, canceled, id, year)
      == meaning.hangs_on(db, horizon.year, canceled, id, @id, year)
  } by {
    @has_true_fate(db, horizon.year, canceled, year)
  }
}

pub proof fn Title.differs_truly(
  self,
  db: State,
  horizon: Horizon,
  first: Set<ContractId>,
  second: Set<ContractId>,
) {
  require @is_copy_of(db, horizon)
  claim @holding.differs(first, second) == meaning.differs(db, horizon.year, first, second, @id)

  @has_true_figures(db, horizon, first)
  @has_true_figures(db, horizon, second)
  prove @holding.years() == meaning.published_years(db, horizon.year, @id)
  prove every year in @holding.years() {
    survival.is_lost(@holding.sources, first, year)
        == meaning.is_lost(db, horizon.year, first, @id, year)
      and survival.is_lost(@holding.sources, second, year)
        == meaning.is_lost(db, horizon.year, second, @id, year)
  } by {
    @has_true_fate(db, horizon.year, first, year)
    @has_true_fate(db, horizon.year, second, year)
  }
}

// ## The whole library

proof fn Library.sums_each_journal(
  self,
  of_title: fn(Title) -> Int,
  of_journal: fn(JournalId) -> Int,
) {
  require every title in @titles { of_title(title) == of_journal(title.id) }
  claim @titles.sum(of_title) == meaning.journal_ids(@db).sum(of_journal)

  permutation_sum(@titles.map(title => title.id), meaning.journal_ids(@db), of_journal)
}

pub proof fn Library.counts_each_journal(
  self,
  of_title: fn(Title) -> Bool,
  of_journal: fn(JournalId) -> Bool,
) {
  require every title in @titles { of_title(title) == of_journal(title.id) }
  claim @titles.count(of_title) == meaning.journal_ids(@db).count(of_journal)

  prove @titles.count(of_title) == @titles.map(title => title.id).count(of_journal)
}

proof fn Library.adds_up_the_stakes(self, canceled: Set<ContractId>, id: ContractId) {
  claim @titles.sum(title => title.holding.stake_of(id, canceled))
    == meaning.reads_at_stake(@db, @horizon, canceled, id)

  prove every title in @titles {
    title.holding.stake_of(id, canceled)
      == meaning.reads_hanging_on(@db, @horizon, canceled, id, title.id)
  } by {
    title.has_true_stake(@db, @horizon, canceled, id)
  }

  @sums_each_journal(
    title => title.holding.stake_of(id, canceled),
    it => meaning.reads_hanging_on(@db, @horizon, canceled, id, it),
  )
}

proof fn Library.adds_up_the_journals(self, canceled: Set<ContractId>) {
  spec ids = meaning.journal_ids(@db)
  claim @titles.sum(it => it.holding.reads_lost(canceled))
    == ids.sum(id => meaning.reads_lost(@db, @horizon, canceled, id))
  claim @titles.sum(it => it.holding.years_lost(canceled))
    == ids.sum(id => meaning.years_lost(@db, @horizon.year, canceled, id))
  claim @titles.count(it => it.holding.years_lost(canceled) > 0)
    == ids.count(id => meaning.years_lost(@db, @horizon.year, canceled, id) > 0)
  claim @titles.count(it => it.holding.stops(canceled))
    == ids.count(id => meaning.stops(@db, @horizon.year, canceled, id))
  claim @titles.count(it => it.holding.is_uncounted(canceled))
    == ids.count(id => meaning.is_uncounted(@db, @horizon, canceled, id))

  prove every it in @titles {
    it.holding.reads_lost(canceled) == meaning.reads_lost(@db, @horizon, canceled, it.id)
      and it.holding.years_lost(canceled) == meaning.years_lost(@db, @horizon.year, canceled, it.id)
      and it.holding.stops(canceled) == meaning.stops(@db, @horizon.year, canceled, it.id)
      and it.holding.is_uncounted(canceled) == meaning.is_uncounted(@db, @horizon, canceled, it.id)
  } by {
    it.has_true_figures(@db, @horizon, canceled)
  }

  @sums_each_journal(
    it => it.holding.reads_lost(canceled),
    id => meaning.reads_lost(@db, @horizon, canceled, id),
  )
  @sums_each_journal(
    it => it.holding.years_lost(canceled),
    id => meaning.years_lost(@db, @horizon.year, canceled, id),
  )
  @counts_each_journal(
    it => it.holding.years_lost(canceled) > 0,
    id => meaning.years_lost(@db, @horizon.year, canceled, id) > 0,
  )
  @counts_each_journal(
    it => it.holding.stops(canceled),
    id => meaning.stops(@db, @horizon.year, canceled, id),
  )
  @counts_each_journal(
    it => it.holding.is_uncounted(canceled),
    id => meaning.is_uncounted(@db, @horizon, canceled, id),
  )
}
