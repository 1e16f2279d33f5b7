// What would happen if some contracts were canceled. These are queries, so they can't change
// anything.
import time
import extra/data_table { Query, ServerPage }
import extra/text_order
import server/backend { Now, User }
import ./catalog { ContractId }
import ./library { Library, Totals }
import ./outlooks { Outlook }
import ./state { State }

// A running contract, which can be ticked.
pub data Choice { key id: ContractId, name: Text, cost: Int, reads_at_stake: Int }

pub data Forecast {
  canceled: List<ContractId>,
  this_year: Int,
  totals: Totals,
  target: Int,
  held_reads: Int,
  choices: List<Choice>,
  subjects: List<Text>,
  journals: ServerPage<Outlook>,
}

export query trial(
  _: User,
  db: State,
  now: Now,
  canceled: List<ContractId>,
  query: Query = Query {},
) -> Forecast {
  forecast(db, time.date(now).year, canceled, query)
}

// `query` chooses the chart's rows. The totals are for the whole library, whatever it says.
pub fn forecast(db: State, this_year: Int, canceled: List<ContractId>, query: Query) -> Forecast {
  (shelves, ticks) = (library.load(db, this_year), Set.of(canceled))
  Forecast {
    canceled,
    this_year,
    totals: shelves.totals(ticks),
    target: db.target,
    held_reads: shelves.held_reads(),
    choices: choices(shelves, ticks),
    subjects: subjects(db),
    journals: outlooks.page(shelves, ticks, query),
  }
}

// The dearest come first.
fn choices(shelves: Library, canceled: Set<ContractId>) -> List<Choice> {
  at_stake = shelves.reads_at_stake(canceled)
  var found = List<Choice>()
  for id, contract in shelves.contracts {
    if contract.has_ended { continue }
    reads_at_stake = at_stake.get(id) else 0
    found.push(Choice { id, name: contract.name, cost: contract.cost, reads_at_stake })
  }

  found.sorted_by(choice => -choice.cost)
}

fn subjects(db: State) -> List<Text> {
  var distinct = Set<Text>()
  for row in db.journals.all() { distinct.add(row.read(it => it.masthead.trimmed_subject())) }

  var found = List<Text>()
  for subject in take distinct {
    if not subject.is_blank() { found.push(subject) }
  }

  text_order.sort_by(edit found, subject => subject)
  found
}
