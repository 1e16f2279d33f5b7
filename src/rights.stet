// Adds a year to the permanent rights of many contracts at once, as their invoices are paid.
import time
import extra/text_order
import server/backend { Now, Staff }
import ../share/years { Year }
import ./catalog { Contract, ContractId, PaidYears }
import ./state { State }

// `extended` is none if the rights already reach the current year, since the next hasn't begun.
pub data Offer { key id: ContractId, name: Text, paid: PaidYears, extended: PaidYears? }

export query offers(_: Staff, db: State, now: Now) -> List<Offer> {
  this_year = time.date(now).year
  var found = List<Offer>()
  for id in db.contracts.all().keys() {
    contract = db.contracts.get(id) else panic("it was just listed")
    if contract.has_ended { continue }
    paid = contract.permanent else continue
    found.push(Offer { id, name: contract.name, paid, extended: a_year_longer(paid, this_year) })
  }

  text_order.sort_by(edit found, offer => offer.name)
  found
}

fn a_year_longer(paid: PaidYears, this_year: Int) -> PaidYears? {
  if paid.last >= this_year { return none }
  PaidYears { first: paid.first, last: paid.last + 1 }
}

// A ticked contract, with the rights that the list showed. It has no name, so that a tick for every
// contract fits in one request.
pub data Tick { id: ContractId, first: Year, last: Year }

pub type Obstacle = deleted | ended | changed | paid_up
pub data Conflict { key id: ContractId, obstacle: Obstacle }

// The page names the conflicts, since the server has forgotten what a deleted contract was called.
pub type Outcome = added(count: Int) | refused(conflicts: List<Conflict>)

export mutation add_year(_: Staff, edit db: State, now: Now, ticks: List<Tick>) -> Outcome {
  this_year = time.date(now).year
  conflicts = ticks.filter_map(tick => conflict_of(db, tick, this_year))
  if not conflicts.is_empty() { return :refused(conflicts) }

  // The year comes from the tick, so one that's repeated adds no more.
  for tick in ticks {
    if tick.last < tick.first { panic("saved rights are in order") }
    extended = PaidYears { first: tick.first, last: tick.last + 1 }
    _ = db.contracts.update(tick.id, contract => { contract.permanent = extended })
  }

  :added(Set.of(ticks.map(tick => tick.id)).size)
}

fn conflict_of(db: State, tick: Tick, this_year: Int) -> Conflict? {
  Tick { id, first, last } = tick
  shown = PaidYears { first, last }
  contract = db.contracts.get(id) else return Conflict { id, obstacle: :deleted }
  if contract.has_ended { return Conflict { id, obstacle: :ended } }
  if contract.permanent != shown { return Conflict { id, obstacle: :changed } }
  if a_year_longer(shown, this_year) is none { return Conflict { id, obstacle: :paid_up } }
  none
}
