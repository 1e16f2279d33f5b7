// What a cancellation does to a whole journal.
import ../share/years { Year }
import ./catalog { ContractId, ReadCount }
import ./survival { Fate, Source, fate_of, is_lost }

// A journal as the library has it. `last_year` is the newest that has been published.
pub data Holding {
  first_year: Year,
  last_year: Year,
  is_still_published: Bool,
  reads: Map<Int, ReadCount>,
  sources: List<Source>,
}

pub data Loss { years: Int = 0, reads: Int = 0 }

pub fn Holding.loss(self, canceled: Set<ContractId>) -> Loss {
  claim result.years == @lost_before(canceled, @last_year + 1).size
  claim result.reads == @lost_before(canceled, @last_year + 1).sum(year => @reads.get(year) else 0)

  // Most journals have nothing to do with a given cancellation.
  if not @sources.any(source => canceled.has(source.contract_id)) { return Loss {} }

  var loss = Loss {}
  for year in @first_year..=@last_year {
    if fate_of(@sources, canceled, year) is :lost(_) {
      loss.years += 1
      loss.reads += @reads_in(year)
    }
  }

  loss
}

spec fn Holding.lost_before(self, canceled: Set<ContractId>, end: Int) -> [Int] {
  range_list(@first_year, end).filter(year => is_lost(@sources, canceled, year))
}

pub fn Holding.reads_in(self, year: Int) -> Int { @reads.get(year) else 0 }

pub fn Holding.held_reads(self) -> Int {
  var reads = 0
  for year in @first_year..=@last_year {
    if fate_of(@sources, Set(), year) is not :not_held { reads += @reads_in(year) }
  }

  reads
}

// Whether next year's issues would arrive. They have no readers yet, so they aren't in a Loss.
pub fn Holding.new_issues(self, canceled: Set<ContractId>) -> Fate {
  if @is_still_published { fate_of(@sources, canceled, @last_year + 1) } else { :not_held }
}

// Two cancellations are alike if they lose the same years, even if other contracts keep the rest.
pub fn Holding.loses_differently(self, first: Set<ContractId>, second: Set<ContractId>) -> Bool {
  for year in @first_year..=@last_year {
    if fate_of(@sources, first, year).is_loss() != fate_of(@sources, second, year).is_loss() {
      return true
    }
  }

  @new_issues(first).is_loss() != @new_issues(second).is_loss()
}

// Years in a row that share a fate.
pub data Run { key first: Int, last: Int, fate: Fate }

pub fn Holding.runs(self, canceled: Set<ContractId>) -> List<Run> {
  claim if @first_year <= @last_year { tiles(result, @first_year, @last_year) }
  claim every run in result { @is_true_of(canceled, run) }

  var runs = List<Run>()
  for year in @first_year..=@last_year {
    invariant if year == @first_year { runs.is_empty() } else { tiles(runs, @first_year, year - 1) }
    invariant every run in runs { @is_true_of(canceled, run) }

    fate = fate_of(@sources, canceled, year)
    if runs.last()?.fate == fate {
      runs[runs.size - 1].last = year
    } else {
      runs.push(Run { first: year, last: year, fate })
    }
  }

  runs
}

// The runs go from `first` to `last`, with no gap and no overlap.
spec fn tiles(runs: [Run], first: Int, last: Int) -> Bool {
  runs.size > 0
    and runs[0].first == first
    and runs[runs.size - 1].last == last
    and every i in 1..runs.size { runs[i].first == runs[i - 1].last + 1 }
}

spec fn Holding.is_true_of(self, canceled: Set<ContractId>, run: Run) -> Bool {
  run.first <= run.last
    and every year in run.first..=run.last { fate_of(@sources, canceled, year) == run.fate }
}
