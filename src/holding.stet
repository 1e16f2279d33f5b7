// What a cancellation does to a whole journal.
part proofs/eras

import ../share/years { Year }
import ./catalog { ContractId, ReadCount }
import ./survival { Fate, Source, are_alike, fate_of, is_at_risk, is_held, is_lost }

// A journal as the library has it. `last_year` is the newest that has been published. Its reading
// counts are added up by era, so that a request can hold the whole library, and try many
// cancellations on it. The claims go year by year, and only they have `reads`.
pub type Holding {
  pub readonly first_year: Year,
  pub readonly last_year: Year,
  pub readonly is_still_published: Bool,
  pub readonly has_counts: Bool,
  pub readonly sources: List<Source>,
  pub readonly reads: ProofOnly<Map<Int, ReadCount>>,
  eras: List<Era>,
}
  claim eras_tile(@eras, @first_year, max(@first_year, @last_year + 1))
  claim every era in @eras { era.is_true_to(@sources, @reads) }

// Years in a row that are covered in just the same ways, so they share a fate whatever is canceled.
data Era { first: Int, is_at_risk: Bool, years: Int = 0, reads: Int = 0 }

pub fn Holding.new(
  first_year: Year,
  last_year: Year,
  is_still_published: Bool,
  reads: Map<Int, ReadCount>,
  take sources: List<Source>,
) -> Holding {
  claim result.first_year == first_year and result.last_year == last_year
  claim result.is_still_published == is_still_published and result.has_counts == (reads.size > 0)
  claim result.sources == old sources and identical(result.reads, reads)

  var eras = List<Era>()
  for year in first_year..=last_year {
    invariant eras_tile(eras, first_year, year)
    invariant every era in eras { era.is_true_to(sources, reads) }

    if year == first_year or sources.any(source => source.turns_in(year)) {
      eras.push(Era { first: year, is_at_risk: is_at_risk(sources, year) })
    }

    edit era = eras[eras.size - 1]
    era.years += 1
    era.reads += reads.get(year) else 0
  }

  Holding {
    first_year,
    last_year,
    is_still_published,
    has_counts: not reads.is_empty(),
    sources,
    reads: proof_only(reads),
    eras,
  }
}

pub spec fn Holding.years(self) -> [Int] { range_list(@first_year, @last_year + 1) }

pub spec fn Holding.reads_where(self, is_counted: fn(Int) -> Bool) -> Int {
  @years().sum(year => if is_counted(year) { @reads.get(year) else 0 } else { 0 })
}

pub data Loss { years: Int = 0, reads: Int = 0 }

pub fn Holding.loss(self, canceled: Set<ContractId>) -> Loss {
  claim result.years == @years().count(year => is_lost(@sources, canceled, year))
  claim result.reads == @reads_where(year => is_lost(@sources, canceled, year))

  proof @goes_by_eras(year => is_lost(@sources, canceled, year))

  // Most journals have nothing to do with a given cancellation.
  if not @sources.any(source => canceled.has(source.contract_id)) { return Loss {} }

  remaining = @remaining(canceled)
  var loss = Loss {}
  for at, era in @eras {
    invariant loss.years == years_of(@eras[..at], year => is_lost(@sources, canceled, year))
    invariant loss.reads == reads_of(@eras[..at], year => is_lost(@sources, canceled, year))

    if era.is_lost(remaining) {
      loss.years += era.years
      loss.reads += era.reads
    }
  }

  loss
}

fn Holding.remaining(self, canceled: Set<ContractId>) -> List<Source> {
  claim every era in @eras {
    era.is_lost(result) == is_lost(@sources, canceled, era.first)
  }

  @sources.filter(source => not canceled.has(source.contract_id))
}

fn Era.is_lost(self, remaining: [Source]) -> Bool {
  @is_at_risk and not remaining.any(source => source.supplies(@first))
}

pub fn Holding.held_reads(self) -> Int {
  claim result == @reads_where(year => is_held(@sources, year))

  proof @goes_by_eras(year => is_held(@sources, year))
  @eras.sum(era => if fate_of(@sources, Set(), era.first) is :not_held { 0 } else { era.reads })
}

// Adds each era's reads to the contracts that they hang on. They hang on one that supplies them if
// every other that does is canceled.
pub fn Holding.add_stakes(self, canceled: Set<ContractId>, edit at_stake: Map<ContractId, Int>) {
  for era in @eras {
    if not era.is_at_risk { continue }
    suppliers = Set.of(@sources.filter(it => it.supplies(era.first)).map(it => it.contract_id))
    remaining = suppliers.count(id => not canceled.has(id))
    for id in suppliers {
      others = if canceled.has(id) { remaining } else { remaining - 1 }
      if others == 0 { at_stake.get_or_insert(id, 0) += era.reads }
    }
  }
}

// Whether next year's issues would arrive. They have no readers yet, so they aren't in a Loss.
pub fn Holding.new_issues(self, canceled: Set<ContractId>) -> Fate {
  if @is_still_published { fate_of(@sources, canceled, @last_year + 1) } else { :not_held }
}

// Two cancellations are alike if they lose the same years, even if other contracts keep the rest.
pub fn Holding.loses_differently(self, first: Set<ContractId>, second: Set<ContractId>) -> Bool {
  (after_first, after_second) = (@remaining(first), @remaining(second))
  @eras.any(era => era.is_lost(after_first) != era.is_lost(after_second))
    or @new_issues(first).is_loss() != @new_issues(second).is_loss()
}

// Years in a row that share a fate.
pub data Run { key first: Int, last: Int, fate: Fate }

pub fn Holding.runs(self, canceled: Set<ContractId>) -> List<Run> {
  claim if @first_year <= @last_year { tiles(result, @first_year, @last_year) }
  claim every run in result { @is_true_of(canceled, run) }

  var runs = List<Run>()
  for year in @first_year..=@last_year {
    invariant if year == @first_year { runs.is_empty() } else { tiles(runs, @first_year, year - 1) }

    fate = fate_of(@sources, canceled, year)
    if runs.last()?.fate == fate {
      runs[runs.size - 1].last = year
    } else {
      runs.push(Run { first: year, last: year, fate })
    }
  }

  runs
}

// The runs go from `first` to `last`, with no gap and no overlap.
spec fn tiles(runs: [Run], first: Int, last: Int) -> Bool {
  runs.size > 0
    and runs[0].first == first
    and runs[runs.size - 1].last == last
    and every i in 1..runs.size { runs[i].first == runs[i - 1].last + 1 }
}

spec fn Holding.is_true_of(self, canceled: Set<ContractId>, run: Run) -> Bool {
  run.first <= run.last
    and every year in run.first..=run.last { fate_of(@sources, canceled, year) == run.fate }
}
