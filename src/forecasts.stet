// What would happen if some contracts were canceled. These are queries, so they can't change
// anything.
import time
import extra/data_table { Query, ServerPage }
import extra/text_order
import server/backend { Now, User }
import ../share/horizon { Horizon, is_on_offer }
import ./catalog { ContractId }
import ./library { Library, Totals }
import ./meaning
import ./outlooks { Outlook }
import ./state { State }

// A running contract, which can be ticked.
pub data Choice { key id: ContractId, name: Text, cost: Int, reads_at_stake: Int }

// All of it is for the chosen year, apart from `reads_lost_today`.
pub data Forecast {
  canceled: List<ContractId>,
  horizon: Horizon,
  totals: Totals,
  reads_lost_today: Int,
  target: Int,
  held_reads: Int,
  choices: List<Choice>,
  subjects: List<Text>,
  journals: ServerPage<Outlook>,
}

// The page's own clock may be wrong, and its bar has to know which years are on offer.
export query current_year(_: User, now: Now) -> Int { time.date(now).year }

export query trial(
  _: User,
  db: State,
  now: Now,
  canceled: List<ContractId>,
  query: Query = Query {},
  year: Int? = none,
) -> Forecast {
  spec this_year = time.date(now).year
  claim succeeds == is_on_offer(this_year, year)
  claim if succeeds {
    result.is_true_of(db, Horizon { this_year, year: year else this_year }, canceled)
  }

  forecast(db, Horizon.chosen(time.date(now).year, year), canceled, query)
}

// `query` chooses the chart's rows. The totals are for the whole library, whatever it says.
pub fn forecast(db: State, horizon: Horizon, canceled: List<ContractId>, query: Query) -> Forecast {
  claim result.is_true_of(db, horizon, canceled)

  // Today's figure comes first, so that the request holds one copy of the library at a time.
  ticks = Set.of(canceled)
  lost_today: Int? = if horizon.year == horizon.this_year {
    none
  } else {
    library.load(db, Horizon.today(horizon.this_year)).totals(ticks).reads_lost
  }

  shelves = library.load(db, horizon)
  totals = shelves.totals(ticks)
  Forecast {
    canceled,
    horizon,
    totals,
    reads_lost_today: lost_today else totals.reads_lost,
    target: db.target,
    held_reads: shelves.held_reads(),
    choices: choices(shelves, ticks),
    subjects: subjects(db),
    journals: outlooks.page(shelves, ticks, query),
  }
}

// The dearest come first.
fn choices(shelves: Library, canceled: Set<ContractId>) -> List<Choice> {
  claim are_choices_in(result, shelves.db, shelves.horizon, canceled)

  at_stake = shelves.reads_at_stake(canceled)
  var found = List<Choice>()
  for id, contract in shelves.contracts {
    invariant every other, it in shelves.contracts {
      it.has_ended or _rest.has(other) or any choice in found { choice.id == other }
    }

    if contract.has_ended { continue }
    reads_at_stake = at_stake.get(id) else 0
    found.push(Choice { id, name: contract.name, cost: contract.cost, reads_at_stake })
  }

  found.sorted_by(choice => -choice.cost)
}

fn subjects(db: State) -> List<Text> {
  var distinct = Set<Text>()
  for row in db.journals.all() { distinct.add(row.read(it => it.masthead.trimmed_subject())) }

  var found = List<Text>()
  for subject in take distinct {
    if not subject.is_blank() { found.push(subject) }
  }

  text_order.sort_by(edit found, subject => subject)
  found
}

// ## What a reader is promised

pub spec fn Forecast.is_true_of(self, db: State, horizon: Horizon, canceled: [ContractId]) -> Bool {
  ticks = Set.of(canceled)
  today = Horizon { this_year: horizon.this_year, year: horizon.this_year }
  @canceled == canceled
    and @horizon == horizon
    and @target == db.target
    and @totals.are_true_of(db, horizon, ticks)
    and @reads_lost_today
      == meaning.journal_ids(db).sum(id => meaning.reads_lost(db, today, ticks, id))
    and @held_reads == meaning.journal_ids(db).sum(id => meaning.reads_held(db, horizon, id))
    and are_choices_in(@choices, db, horizon, ticks)
    and every row in @journals.rows { row.is_true_of(db, horizon, ticks) }
}

// Just the running contracts can be ticked, and each says what hangs on it.
spec fn are_choices_in(
  choices: [Choice],
  db: State,
  horizon: Horizon,
  canceled: Set<ContractId>,
) -> Bool {
  (every choice in choices {
    db.contracts.row(choice.id) is some(contract)
      and not contract.has_ended
      and choice.name == contract.name
      and choice.cost == contract.cost
      and choice.reads_at_stake == meaning.reads_at_stake(db, horizon, canceled, choice.id)
  })
    and every id: ContractId {
      if db.contracts.row(id)?.has_ended == false {
        any choice in choices { choice.id == id }
      }
    }
}
