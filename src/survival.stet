// What becomes of one year of one journal if some contracts are canceled. The claims are written in
// the terms of the `spec` functions at the end, which share no code with what they judge.
import ./catalog { ContractId, FixedExtent, PaidYears }

// One contract's coverage of the journal, with the terms of that contract that matter here.
pub data Source {
  contract_id: ContractId,
  has_ended: Bool,
  permanent: PaidYears?,
  extent: FixedExtent,
}

// A year that's kept names the contract behind it, and one that's lost names a contract that it
// goes with. One that's `not_held` can't be read with nothing canceled either, so there's nothing
// to lose.
pub type Fate = subscribed(ContractId) | owned(ContractId) | lost(ContractId) | not_held

pub fn Fate.is_loss(self) -> Bool { self is :lost(_) }

pub fn fate_of(sources: [Source], canceled: Set<ContractId>, year: Int) -> Fate {
  claim (result is :lost(_)) == is_lost(sources, canceled, year)
  claim (result is :not_held) == not is_held(sources, year)

  // A remaining contract is named before a permanent right.
  claim (result is :subscribed(_))
    == any it in sources { is_running(it, year) and not canceled.has(it.contract_id) }

  claim if result is :subscribed(id) {
    not canceled.has(id) and any it in sources { it.contract_id == id and is_running(it, year) }
  }

  claim if result is :owned(id) {
    any it in sources { it.contract_id == id and is_owned(it, year) }
  }

  claim if result is :lost(id) {
    canceled.has(id) and any it in sources { it.contract_id == id and is_running(it, year) }
  }

  remaining = sources.first_where(it => it.supplies(year) and not canceled.has(it.contract_id))
  if remaining is some(source) { return :subscribed(source.contract_id) }
  if sources.first_where(it => it.grants(year)) is some(source) {
    return :owned(source.contract_id)
  }

  if sources.first_where(it => it.supplies(year)) is some(source) {
    return :lost(source.contract_id)
  }

  :not_held
}

// Whether canceling enough contracts would lose the year.
pub fn is_at_risk(sources: [Source], year: Int) -> Bool {
  sources.any(it => it.supplies(year)) and not sources.any(it => it.grants(year))
}

// Whether it may treat this year differently from the one before.
pub fn Source.turns_in(self, year: Int) -> Bool {
  year == @extent.first_year
    or @extent.last_year is some(last) and year == last + 1
    or @permanent is some(paid) and (year == paid.first or year == paid.last + 1)
}

fn Source.spans(self, year: Int) -> Bool {
  @extent.first_year <= year <= (@extent.last_year else year)
}

pub fn Source.supplies(self, year: Int) -> Bool { not @has_ended and @spans(year) }

fn Source.grants(self, year: Int) -> Bool {
  paid = @permanent else return false
  @extent.has_rights and @spans(year) and paid.first <= year <= paid.last
}

// ## What must never happen

// Nobody is told that they'd lose a year by a cancellation that has nothing to do with it. In
// particular, canceling nothing loses nothing.
pub proof fn only_cancellation_loses(sources: [Source], canceled: Set<ContractId>, year: Int) {
  claim if every it in sources { not canceled.has(it.contract_id) } {
    fate_of(sources, canceled, year) is not :lost(_)
  }
}

// Nobody can make a proposal look gentler by canceling more.
pub proof fn more_never_restores(
  sources: [Source],
  fewer: Set<ContractId>,
  more: Set<ContractId>,
  year: Int,
) {
  require every id in fewer { more.has(id) }
  claim if fate_of(sources, fewer, year) is :lost(_) { fate_of(sources, more, year) is :lost(_) }
}

// What's said to hang on a contract is just what ticking it loses, and unticking it restores.
pub proof fn a_tick_loses_what_hangs_on_it(
  sources: [Source],
  unticked: Set<ContractId>,
  ticked: Set<ContractId>,
  id: ContractId,
  year: Int,
) {
  require not unticked.has(id)
  require every other: ContractId { ticked.has(other) == (other == id or unticked.has(other)) }
  claim hangs_on(sources, unticked, id, year)
    == (is_lost(sources, ticked, year) and not is_lost(sources, unticked, year))
  claim hangs_on(sources, ticked, id, year) == hangs_on(sources, unticked, id, year)
}

// ## The brief's rule

spec fn covers(source: Source, year: Int) -> Bool {
  year >= source.extent.first_year and (source.extent.last_year is not some(last) or year <= last)
}

pub spec fn is_running(source: Source, year: Int) -> Bool {
  covers(source, year) and not source.has_ended
}

pub spec fn is_owned(source: Source, year: Int) -> Bool {
  covers(source, year)
    and source.extent.has_rights
    and source.permanent is some(paid)
    and year >= paid.first
    and year <= paid.last
}

pub spec fn is_held(sources: [Source], year: Int) -> Bool {
  any it in sources { is_running(it, year) or is_owned(it, year) }
}

// It's held with nothing canceled, and no remaining contract or permanent right covers it.
pub spec fn is_lost(sources: [Source], canceled: Set<ContractId>, year: Int) -> Bool {
  is_held(sources, year) and every it in sources {
    not is_owned(it, year) and (not is_running(it, year) or canceled.has(it.contract_id))
  }
}

// It's lost if this contract is canceled, and kept if it isn't, with the other ticks as they are.
pub spec fn hangs_on(
  sources: [Source],
  canceled: Set<ContractId>,
  id: ContractId,
  year: Int,
) -> Bool {
  (any it in sources { it.contract_id == id and is_running(it, year) }) and every it in sources {
    not is_owned(it, year)
      and (not is_running(it, year) or it.contract_id == id or canceled.has(it.contract_id))
  }
}

// Every contract and right treats the two years in the same way.
pub spec fn are_alike(sources: [Source], year: Int, other: Int) -> Bool {
  every it in sources {
    is_running(it, year) == is_running(it, other) and is_owned(it, year) == is_owned(it, other)
  }
}
