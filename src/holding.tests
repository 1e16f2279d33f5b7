import ./catalog { FixedExtent, PaidYears }

const bundle = ContractId(1)
const archive = ContractId(2)
const old_deal = ContractId(3)

fn source(contract_id: ContractId, first_year: Year, last_year: Year?) -> Source {
  Source {
    contract_id,
    has_ended: false,
    permanent: none,
    extent: FixedExtent { first_year, last_year },
  }
}

fn paid(first: Year, last: Year) -> PaidYears { PaidYears { first, last } }

// Each year has been read as often as its last two digits.
fn reads_since_1990() -> Map<Int, ReadCount> {
  var reads = Map<Int, ReadCount>()
  for year in 1990..=2027 { reads[year] = year % 100 }
  reads
}

fn acta(sources: List<Source>) -> Holding { Holding(1990, 2027, true, reads_since_1990(), sources) }

fn overlapping() -> Holding {
  acta([
    Source { ..source(bundle, 1995, none), permanent: paid(2010, 2025) },
    source(archive, 1992, 2005),
  ])
}

test "a year survives by another contract, or by a permanent right" {
  canceled = Set.of([bundle])
  expect overlapping().runs(canceled) == [
    Run { first: 1990, last: 1991, fate: :not_held },
    Run { first: 1992, last: 2005, fate: :subscribed(archive) },
    Run { first: 2006, last: 2009, fate: :lost(bundle) },
    Run { first: 2010, last: 2025, fate: :owned(bundle) },
    Run { first: 2026, last: 2027, fate: :lost(bundle) },
  ]
  expect overlapping().loss(canceled)
    == Loss { years: 6, reads: 6 + 7 + 8 + 9 + 26 + 27, has_count: true }
  expect overlapping().new_issues(canceled) == :lost(bundle)
}

test "two contracts can lose more together than each does alone" {
  expect overlapping().loss(Set.of([archive])).years == 3
  expect overlapping().loss(Set.of([bundle, archive])).years == 6 + 3 + 11
}

test "canceling nothing loses nothing, and nor can a journal with no contract" {
  expect overlapping().loss(Set()) == Loss {}
  expect acta([]).loss(Set.of([bundle])) == Loss {}
}

test "permanent rights reach only the covered years that they apply to" {
  recent = Source { ..source(bundle, 2020, none), permanent: paid(2000, 2027) }
  expect acta([recent]).runs(Set.of([bundle])).map(run => (run.first, run.fate))
    == [(1990, Fate.not_held), (2020, Fate.owned(bundle))]
  expect acta([recent]).new_issues(Set.of([bundle])) == :lost(bundle)

  rented = Source { ..recent, extent: FixedExtent { first_year: 2020, has_rights: false } }
  expect acta([rented]).loss(Set.of([bundle])).years == 8
}

test "a contract that has ended keeps only what was paid for" {
  ended = Source { ..source(old_deal, 1990, none), has_ended: true, permanent: paid(2000, 2024) }
  expect acta([ended, source(bundle, 2020, none)]).runs(Set.of([bundle])) == [
    Run { first: 1990, last: 1999, fate: :not_held },
    Run { first: 2000, last: 2024, fate: :owned(old_deal) },
    Run { first: 2025, last: 2027, fate: :lost(bundle) },
  ]
}

test "a journal that has ceased has no new issues to lose" {
  ceased = Holding(1990, 1991, false, reads_since_1990(), [source(bundle, 1900, none)])
  expect ceased.loss(Set.of([bundle])) == Loss { years: 2, reads: 90 + 91, has_count: true }
  expect ceased.new_issues(Set.of([bundle])) == :not_held
}

test "two cancellations differ by the years that they lose, and not by what keeps the rest" {
  twins = acta([source(bundle, 1990, 2027), source(archive, 1990, 2027)])
  expect not twins.loses_differently(Set.of([bundle]), Set.of([archive]))
  expect twins.loses_differently(Set.of([bundle]), Set.of([archive, bundle]))

  all_owned = acta([Source { ..source(bundle, 1990, none), permanent: paid(1990, 2027) }])
  expect all_owned.loses_differently(Set(), Set.of([bundle]))  // Only new issues stop.
}

// The years are drawn close together, so that they often meet or just miss.
type Near = Int where 1988 <= it <= 1999
type Few = Int where 0 <= it <= 3

data Drawn {
  contract: Few,
  has_ended: Bool,
  has_rights: Bool,
  first: Near,
  last: Near?,
  paid: (Near, Near)?,
}

fn source_from(drawn: Drawn) -> Source {
  Source {
    contract_id: ContractId(drawn.contract),
    has_ended: drawn.has_ended,
    permanent: drawn.paid.map(((first, last)) => paid(first, last)),
    extent: FixedExtent {
      first_year: drawn.first,
      last_year: drawn.last.map(year => Year(year)),
      has_rights: drawn.has_rights,
    },
  }
}

fn fates_by_year(sources: [Source], ticks: [Few]) -> List<Fate> {
  canceled = Set.of(ticks.map(id => ContractId(id)))
  List.filled_by(2029 - 1990, i => fate_of(sources, canceled, 1990 + i))
}

fn reads_where(fates: [Fate], ahead: Int, is_picked: fn(Fate) -> Bool) -> Int {
  var reads = 0
  for year in 1990 + ahead..=2027 {
    if is_picked(fates[year - 1990]) { reads += (year - ahead) % 100 }
  }

  reads
}

test "going by eras gives the same figures as going year by year" (
  drawn: List<Drawn>,
  ticks: List<Few>,
  other_ticks: List<Few>,
  ahead: Few,
) {
  sources = drawn.map(source_from)
  holding = Holding(1990, 2027, true, reads_since_1990(), sources, years_ahead: ahead)
  fates = fates_by_year(sources, ticks)
  canceled = Set.of(ticks.map(id => ContractId(id)))
  expect holding.loss(canceled).reads == reads_where(fates, ahead, it => it.is_loss())
  expect holding.held_reads() == reads_where(fates, ahead, it => it is not :not_held)
  expect holding.loses_differently(canceled, Set.of(other_ticks.map(id => ContractId(id))))
    == (fates.map(it => it.is_loss())
      != fates_by_year(sources, other_ticks).map(it => it.is_loss()))

  var at_stake = Map<ContractId, Int>()
  holding.add_stakes(canceled, edit at_stake)
  for id in 0..=3 {
    if_canceled = reads_where(fates_by_year(sources, ticks + [Few(id)]), ahead, it => it.is_loss())
    if_kept =
      reads_where(fates_by_year(sources, ticks.filter(it => it != id)), ahead, it => it.is_loss())
    expect (at_stake.get(ContractId(id)) else 0) == if_canceled - if_kept
  }
}

test "a loss has a count just when one of its own years does, even if that's a 0" (
  drawn: List<Drawn>,
  ticks: List<Few>,
  counted: List<Near>,
  ahead: Few,
) {
  (sources, zeros) = (drawn.map(source_from), Map.of(counted, year => (Int(year), ReadCount(0))))
  holding = Holding(1990, 2027, true, zeros, sources, years_ahead: ahead)
  fates = fates_by_year(sources, ticks)
  expect holding.loss(Set.of(ticks.map(id => ContractId(id)))).has_count
    == counted.any(year => year + ahead >= 1990 and fates[year + ahead - 1990].is_loss())
}
