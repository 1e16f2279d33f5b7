// What a cancellation does to a whole journal.
part proofs/eras

import ../share/years { Year }
import ./catalog { ContractId, ReadCount }
import ./survival { Fate, Source, are_alike, fate_of, hangs_on, is_at_risk, is_held, is_lost }

// A journal as the library has it. `last_year` is the newest that has been published. Its reading
// counts are added up by era, so that a request can hold the whole library, and try many
// cancellations on it. The claims go year by year, and only they have `reads`. Those are as they
// were recorded, and each year has the count of the one that's `years_ahead` before it.
pub type Holding {
  pub readonly first_year: Year,
  pub readonly last_year: Year,
  pub readonly is_still_published: Bool,
  pub readonly sources: List<Source>,
  pub readonly reads: ProofOnly<Map<Int, ReadCount>>,
  pub readonly years_ahead: ProofOnly<Int>,
  eras: List<Era>,
}
  claim eras_tile(@eras, @first_year, max(@first_year, @last_year + 1))
  claim every era in @eras { era.is_true_to(@sources, @reads, @years_ahead) }

// Years in a row that are covered in just the same ways, so they share a fate whatever is canceled.
data Era { first: Int, is_at_risk: Bool, has_count: Bool = false, years: Int = 0, reads: Int = 0 }

pub fn Holding.new(
  first_year: Year,
  last_year: Year,
  is_still_published: Bool,
  reads: Map<Int, ReadCount>,
  take sources: List<Source>,
  years_ahead: Int = 0,
) -> Holding {
  claim result.first_year == first_year and result.last_year == last_year
  claim result.is_still_published == is_still_published and result.years_ahead == years_ahead
  claim result.sources == old sources and identical(result.reads, reads)

  var eras = List<Era>()
  for year in first_year..=last_year {
    invariant eras_tile(eras, first_year, year)
    invariant every era in eras { era.is_true_to(sources, reads, years_ahead) }

    if year == first_year or sources.any(source => source.turns_in(year)) {
      eras.push(Era { first: year, is_at_risk: is_at_risk(sources, year) })
    }

    edit era = eras[eras.size - 1]
    era.years += 1
    if reads.get(year - years_ahead) is some(count) {
      era.has_count = true
      era.reads += count
    }
  }

  Holding {
    first_year,
    last_year,
    is_still_published,
    sources,
    reads: proof_only(reads),
    years_ahead: proof_only(years_ahead),
    eras,
  }
}

// `has_count` says whether any of the lost years has a count, even one of 0.
pub data Loss { years: Int = 0, reads: Int = 0, has_count: Bool = false }

pub fn Holding.loss(self, canceled: Set<ContractId>) -> Loss {
  claim result.years == @years_lost(canceled) and result.reads == @reads_lost(canceled)
  claim result.has_count == @has_count_where(year => is_lost(@sources, canceled, year))

  proof @goes_by_eras(year => is_lost(@sources, canceled, year))

  // Most journals have nothing to do with a given cancellation.
  if not @sources.any(source => canceled.has(source.contract_id)) { return Loss {} }

  remaining = @remaining(canceled)
  var loss = Loss {}
  for at, era in @eras {
    invariant loss.years == years_of(@eras[..at], year => is_lost(@sources, canceled, year))
    invariant loss.reads == reads_of(@eras[..at], year => is_lost(@sources, canceled, year))
    invariant loss.has_count == has_count_in(@eras[..at], year => is_lost(@sources, canceled, year))

    if era.is_lost(remaining) {
      loss.years += era.years
      loss.reads += era.reads
      if era.has_count { loss.has_count = true }
    }
  }

  loss
}

fn Holding.remaining(self, canceled: Set<ContractId>) -> List<Source> {
  claim every era in @eras {
    era.is_lost(result) == is_lost(@sources, canceled, era.first)
  }

  @sources.filter(source => not canceled.has(source.contract_id))
}

fn Era.is_lost(self, remaining: [Source]) -> Bool {
  @is_at_risk and not remaining.any(source => source.supplies(@first))
}

pub fn Holding.held_reads(self) -> Int {
  claim result == @reads_held()

  proof @goes_by_eras(year => is_held(@sources, year))
  @eras.sum(era => if fate_of(@sources, Set(), era.first) is :not_held { 0 } else { era.reads })
}

// Adds the journal's reads to the contracts that they hang on.
pub fn Holding.add_stakes(self, canceled: Set<ContractId>, edit at_stake: Map<ContractId, Int>) {
  claim every id: ContractId {
    (at_stake.get(id) else 0) == ((old at_stake).get(id) else 0) + @stake_of(id, canceled)
  } by {
    @goes_by_eras(year => hangs_on(@sources, canceled, id, year))
  }

  for at, era in @eras {
    invariant every id: ContractId {
      (at_stake.get(id) else 0)
        == ((old at_stake).get(id) else 0)
          + reads_of(@eras[..at], year => hangs_on(@sources, canceled, id, year))
    }

    if era.is_at_risk {
      add_to_each(edit at_stake, last_resorts(@sources, canceled, era.first), era.reads)
    }
  }
}

fn add_to_each(edit totals: Map<ContractId, Int>, ids: Set<ContractId>, amount: Int) {
  claim every id: ContractId {
    (totals.get(id) else 0) == ((old totals).get(id) else 0) + if ids.has(id) { amount } else { 0 }
  }

  for id in ids { totals.get_or_insert(id, 0) += amount }
}

// Each of these contracts supplies the year, and every other that does is canceled.
fn last_resorts(sources: [Source], canceled: Set<ContractId>, year: Int) -> Set<ContractId> {
  claim every id: ContractId {
    (is_at_risk(sources, year) and result.has(id)) == hangs_on(sources, canceled, id, year)
  }

  suppliers = Set.of(sources.filter(it => it.supplies(year)).map(it => it.contract_id))
  kept = sources.first_where(it => it.supplies(year) and not canceled.has(it.contract_id))
    else return suppliers
  is_alone = suppliers.all(id => id == kept.contract_id or canceled.has(id))
  if is_alone { Set.of([kept.contract_id]) } else { Set() }
}

// Whether next year's issues would arrive. They have no readers yet, so they aren't in a Loss.
pub fn Holding.new_issues(self, canceled: Set<ContractId>) -> Fate {
  claim if @is_still_published {
    result == fate_of(@sources, canceled, @last_year + 1)
  } else {
    result is :not_held
  }

  if @is_still_published { fate_of(@sources, canceled, @last_year + 1) } else { :not_held }
}

// Two cancellations are alike if they lose the same years, even if other contracts keep the rest.
pub fn Holding.loses_differently(self, first: Set<ContractId>, second: Set<ContractId>) -> Bool {
  claim result == @differs(first, second)

  proof @goes_by_eras(year => is_lost(@sources, first, year) != is_lost(@sources, second, year))
  (after_first, after_second) = (@remaining(first), @remaining(second))
  @eras.any(era => era.is_lost(after_first) != era.is_lost(after_second))
    or @new_issues(first).is_loss() != @new_issues(second).is_loss()
}

// Years in a row that share a fate.
pub data Run { key first: Int, last: Int, fate: Fate }

pub fn Holding.runs(self, canceled: Set<ContractId>) -> List<Run> {
  claim if @first_year <= @last_year {
    tiles(result, @first_year, @last_year)
  } else {
    result.is_empty()
  }

  claim every run in result { @is_true_of(canceled, run) }

  var runs = List<Run>()
  for year in @first_year..=@last_year {
    invariant if year == @first_year { runs.is_empty() } else { tiles(runs, @first_year, year - 1) }

    fate = fate_of(@sources, canceled, year)
    if runs.last()?.fate == fate {
      runs[runs.size - 1].last = year
    } else {
      runs.push(Run { first: year, last: year, fate })
    }
  }

  runs
}

// ## What the figures mean, year by year

pub spec fn Holding.years(self) -> [Int] { range_list(@first_year, @last_year + 1) }

pub spec fn Holding.reads_where(self, is_picked: fn(Int) -> Bool) -> Int {
  @years().sum(year => if is_picked(year) { @reads.get(year - @years_ahead) else 0 } else { 0 })
}

pub spec fn Holding.has_count_where(self, is_picked: fn(Int) -> Bool) -> Bool {
  any year in @years() { is_picked(year) and @reads.has(year - @years_ahead) }
}

pub spec fn Holding.years_lost(self, canceled: Set<ContractId>) -> Int {
  @years().count(year => is_lost(@sources, canceled, year))
}

pub spec fn Holding.reads_lost(self, canceled: Set<ContractId>) -> Int {
  @reads_where(year => is_lost(@sources, canceled, year))
}

pub spec fn Holding.is_uncounted(self, canceled: Set<ContractId>) -> Bool {
  @years_lost(canceled) > 0 and not @has_count_where(year => is_lost(@sources, canceled, year))
}

pub spec fn Holding.reads_held(self) -> Int { @reads_where(year => is_held(@sources, year)) }

pub spec fn Holding.stake_of(self, id: ContractId, canceled: Set<ContractId>) -> Int {
  @reads_where(year => hangs_on(@sources, canceled, id, year))
}

pub spec fn Holding.stops(self, canceled: Set<ContractId>) -> Bool {
  @is_still_published and is_lost(@sources, canceled, @last_year + 1)
}

pub spec fn Holding.differs(self, first: Set<ContractId>, second: Set<ContractId>) -> Bool {
  @stops(first) != @stops(second) or any year in @years() {
    is_lost(@sources, first, year) != is_lost(@sources, second, year)
  }
}

// The runs go from `first` to `last`, with no gap and no overlap.
spec fn tiles(runs: [Run], first: Int, last: Int) -> Bool {
  runs.size > 0
    and runs[0].first == first
    and runs[runs.size - 1].last == last
    and every i in 1..runs.size { runs[i].first == runs[i - 1].last + 1 }
}

pub spec fn Holding.is_true_of(self, canceled: Set<ContractId>, run: Run) -> Bool {
  run.first <= run.last
    and every year in run.first..=run.last { fate_of(@sources, canceled, year) == run.fate }
}
