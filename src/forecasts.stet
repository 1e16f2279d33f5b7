// What would happen if some contracts were canceled. These are queries, so they can't change
// anything.
import time
import server/backend { Now, User }
import ./catalog { ContractId }
import ./library { Library, Totals }
import ./state { State }

// A running contract, which can be ticked.
pub data Choice { key id: ContractId, name: Text, cost: Int, reads_at_stake: Int }

pub data Forecast {
  canceled: List<ContractId>,
  totals: Totals,
  target: Int,
  held_reads: Int,
  choices: List<Choice>,
}

export query trial(_: User, db: State, now: Now, canceled: List<ContractId>) -> Forecast {
  forecast(db, time.date(now).year, canceled)
}

pub fn forecast(db: State, this_year: Int, canceled: List<ContractId>) -> Forecast {
  (shelves, ticks) = (library.load(db, this_year), Set.of(canceled))
  Forecast {
    canceled,
    totals: shelves.totals(ticks),
    target: db.target,
    held_reads: shelves.held_reads(),
    choices: choices(shelves, ticks),
  }
}

// The dearest come first.
fn choices(shelves: Library, canceled: Set<ContractId>) -> List<Choice> {
  at_stake = shelves.reads_at_stake(canceled)
  var found = List<Choice>()
  for id, contract in shelves.contracts {
    if contract.has_ended { continue }
    reads_at_stake = at_stake.get(id) else 0
    found.push(Choice { id, name: contract.name, cost: contract.cost, reads_at_stake })
  }

  found.sorted_by(choice => -choice.cost)
}
