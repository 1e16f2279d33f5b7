// What would happen if some contracts were canceled. These are queries, so they can't change
// anything.
import time
import extra/data_table { Query, ServerPage }
import extra/text_order
import server/backend { Now, User }
import ./catalog { ContractId }
import ./library { Library, Totals }
import ./meaning
import ./outlooks { Outlook }
import ./state { State }

// A running contract, which can be ticked.
pub data Choice { key id: ContractId, name: Text, cost: Int, reads_at_stake: Int }

pub data Forecast {
  canceled: List<ContractId>,
  this_year: Int,
  totals: Totals,
  target: Int,
  held_reads: Int,
  choices: List<Choice>,
  subjects: List<Text>,
  journals: ServerPage<Outlook>,
}

export query trial(
  _: User,
  db: State,
  now: Now,
  canceled: List<ContractId>,
  query: Query = Query {},
) -> Forecast {
  claim succeeds and result.is_true_of(db, time.date(now).year, canceled)

  forecast(db, time.date(now).year, canceled, query)
}

// `query` chooses the chart's rows. The totals are for the whole library, whatever it says.
pub fn forecast(db: State, this_year: Int, canceled: List<ContractId>, query: Query) -> Forecast {
  claim result.is_true_of(db, this_year, canceled)

  (shelves, ticks) = (library.load(db, this_year), Set.of(canceled))
  Forecast {
    canceled,
    this_year,
    totals: shelves.totals(ticks),
    target: db.target,
    held_reads: shelves.held_reads(),
    choices: choices(shelves, ticks),
    subjects: subjects(db),
    journals: outlooks.page(shelves, ticks, query),
  }
}

// The dearest come first.
fn choices(shelves: Library, canceled: Set<ContractId>) -> List<Choice> {
  claim are_choices_in(result, shelves.db, shelves.this_year, canceled)

  at_stake = shelves.reads_at_stake(canceled)
  var found = List<Choice>()
  for id, contract in shelves.contracts {
    invariant every other, it in shelves.contracts {
      it.has_ended or _rest.has(other) or any choice in found { choice.id == other }
    }

    if contract.has_ended { continue }
    reads_at_stake = at_stake.get(id) else 0
    found.push(Choice { id, name: contract.name, cost: contract.cost, reads_at_stake })
  }

  found.sorted_by(choice => -choice.cost)
}

fn subjects(db: State) -> List<Text> {
  var distinct = Set<Text>()
  for row in db.journals.all() { distinct.add(row.read(it => it.masthead.trimmed_subject())) }

  var found = List<Text>()
  for subject in take distinct {
    if not subject.is_blank() { found.push(subject) }
  }

  text_order.sort_by(edit found, subject => subject)
  found
}

// ## What a reader is promised

pub spec fn Forecast.is_true_of(self, db: State, this_year: Int, canceled: [ContractId]) -> Bool {
  ticks = Set.of(canceled)
  @canceled == canceled
    and @this_year == this_year
    and @target == db.target
    and @totals.are_true_of(db, this_year, ticks)
    and @held_reads == meaning.journal_ids(db).sum(id => meaning.reads_held(db, this_year, id))
    and are_choices_in(@choices, db, this_year, ticks)
    and every row in @journals.rows { row.is_true_of(db, this_year, ticks) }
}

// Just the running contracts can be ticked, and each says what hangs on it.
spec fn are_choices_in(
  choices: [Choice],
  db: State,
  this_year: Int,
  canceled: Set<ContractId>,
) -> Bool {
  (every choice in choices {
    db.contracts.row(choice.id) is some(contract)
      and not contract.has_ended
      and choice.name == contract.name
      and choice.cost == contract.cost
      and choice.reads_at_stake == meaning.reads_at_stake(db, this_year, canceled, choice.id)
  })
    and every id: ContractId {
      if db.contracts.row(id)?.has_ended == false {
        any choice in choices { choice.id == id }
      }
    }
}
