// Adds a year to the permanent rights of many contracts at once, as their invoices are paid.
import time
import extra/text_order
import server/backend { Now, Staff }
import ../share/years { Year }
import ./catalog { Contract, ContractId, PaidYears }
import ./state { State }

// `extended` is none if the rights already reach the current year, since the next hasn't begun.
pub data Offer { key id: ContractId, name: Text, paid: PaidYears, extended: PaidYears? }

export query offers(_: Staff, db: State, now: Now) -> List<Offer> {
  claim succeeds and every id: ContractId {
    result.any(offer => offer.id == id) == (running_rights(db, id) is not none)
  }

  claim succeeds and every offer in result { offer.is_true_of(db, time.date(now).year) }

  this_year = time.date(now).year
  var found = List<Offer>()
  ids = db.contracts.all().keys()
  for done, id in ids {
    invariant every offer in found { offer.is_true_of(db, this_year) }
    invariant every earlier in ids[..done] {
      running_rights(db, earlier) is none or found.any(offer => offer.id == earlier)
    }

    contract = db.contracts.get(id) else panic("it was just listed")
    if contract.has_ended { continue }
    paid = contract.permanent else continue
    found.push(Offer { id, name: contract.name, paid, extended: a_year_longer(paid, this_year) })
  }

  spec unsorted = found
  text_order.sort_by(edit found, offer => offer.name)
  prove every offer in found { unsorted.has(offer) }
  found
}

fn a_year_longer(paid: PaidYears, this_year: Int) -> PaidYears? {
  if paid.last >= this_year { return none }
  PaidYears { first: paid.first, last: paid.last + 1 }
}

// A ticked contract, with the rights that the list showed. It has no name, so that a tick for every
// contract fits in one request.
pub data Tick { id: ContractId, first: Year, last: Year }

pub type Obstacle = deleted | ended | changed | paid_up
pub data Conflict { key id: ContractId, obstacle: Obstacle }

// The page names the conflicts, since the server has forgotten what a deleted contract was called.
pub type ConfirmationResult = added(count: Int) | refused(conflicts: List<Conflict>)

export mutation add_year(
  _: Staff,
  edit db: State,
  now: Now,
  ticks: List<Tick>,
) -> ConfirmationResult {
  spec year = time.date(now).year
  claim succeeds
    and (result is :added(_)) == every tick in ticks { tick.can_be_saved(old db, year) }
  claim succeeds and match result {
    :added(count) => count == Set.of(ticks.map(tick => tick.id)).size
    :refused(named) => identical(db, old db)
      and (every conflict in named { conflict.is_true_of(old db, year, ticks) })
      and every tick in ticks {
        tick.can_be_saved(old db, year) or named.any(conflict => conflict.id == tick.id)
      }
  }

  // Each ticked contract gets one more year, and nothing else changes.
  claim differs_only_in_contracts(db, old db)
  claim succeeds and every id: ContractId {
    if result is :added(_) and ticks.any(tick => tick.id == id) {
      is_a_year_longer(db.contracts.row(id), (old db).contracts.row(id))
    } else {
      identical(db.contracts.row(id), (old db).contracts.row(id))
    }
  }

  // One invoice never earns two years. Whoever ticked the same row is now refused, in any year.
  claim if succeeds and result is :added(_) {
    every tick in ticks {
      every later: Int { not tick.can_be_saved(db, later) }
    }
  }

  this_year = time.date(now).year
  conflicts = ticks.filter_map(tick => conflict_of(db, tick, this_year))
  if not conflicts.is_empty() { return :refused(conflicts) }

  // The year comes from the tick, so one that's repeated adds no more.
  for tick in ticks {
    if tick.last < tick.first { panic("saved rights are in order") }
    extended = PaidYears { first: tick.first, last: tick.last + 1 }
    _ = db.contracts.update(tick.id, contract => { contract.permanent = extended })
  }

  :added(Set.of(ticks.map(tick => tick.id)).size)
}

fn conflict_of(db: State, tick: Tick, this_year: Int) -> Conflict? {
  Tick { id, first, last } = tick
  shown = PaidYears { first, last }
  contract = db.contracts.get(id) else return Conflict { id, obstacle: :deleted }
  if contract.has_ended { return Conflict { id, obstacle: :ended } }
  if contract.permanent != shown { return Conflict { id, obstacle: :changed } }
  if a_year_longer(shown, this_year) is none { return Conflict { id, obstacle: :paid_up } }
  none
}

// ## What a librarian is promised

spec fn running_rights(db: State, id: ContractId) -> PaidYears? {
  contract = try db.contracts.row(id)
  if contract.has_ended { none } else { contract.permanent }
}

spec fn Offer.is_true_of(self, db: State, this_year: Int) -> Bool {
  db.contracts.row(@id)?.name == @name and running_rights(db, @id) == @paid and match @extended {
    some(it) => it.first == @paid.first and it.last == @paid.last + 1 and it.last <= this_year
    none => @paid.last + 1 > this_year
  }
}

spec fn Tick.can_be_saved(self, db: State, this_year: Int) -> Bool {
  running_rights(db, @id) is some(paid)
    and paid.first == @first
    and paid.last == @last
    and @last + 1 <= this_year
}

spec fn Conflict.is_true_of(self, db: State, this_year: Int, ticks: [Tick]) -> Bool {
  saved = db.contracts.row(@id)
  any tick in ticks {
    tick.id == @id and match @obstacle {
      :deleted => saved is none
      :ended => saved?.has_ended == true
      :changed => saved is some(it)
        and it.permanent != PaidYears { first: tick.first, last: tick.last }
      :paid_up => tick.last + 1 > this_year
    }
  }
}

spec fn is_a_year_longer(after: Contract?, before: Contract?) -> Bool {
  after is some(contract)
    and before is some(was)
    and contract.permanent is some(paid)
    and was.permanent is some(was_paid)
    and paid.first == was_paid.first
    and paid.last == was_paid.last + 1
    and Contract { ..contract, permanent: was_paid } == was
}

spec fn differs_only_in_contracts(after: State, before: State) -> Bool {
  var expected = copy before
  expected.contracts = after.contracts
  identical(after, expected)
}
