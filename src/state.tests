// These tests break each rule in `State.rules` on purpose. The mutations never do, so nothing else
// would notice if a rule were weakened or removed.
import ./catalog { Masthead }

const acta = JournalId(1)

fn journal(title: Str) -> Journal { Journal { masthead: Masthead { title, first_year: 1990 } } }

fn sample_state() -> State {
  var sample = State {}
  sample.journals.insert(acta, journal("Acta"))
  sample
}

// Returns whether the rules let someone make this edit to the sample.
fn is_allowed(user_id: Str, role: Role, make_edit: fn(edit State)) -> Bool {
  before = sample_state()
  var after = copy before, tx = saved_state.fake_tx(user_id, Moment.epoch(), role.rank())
  make_edit(edit after)
  saved_state.run_rules(before, after, edit tx)
  tx.broken_rule is none
}

fn is_for_librarians(make_edit: fn(edit State)) -> Bool {
  is_allowed("lee", :librarian, make_edit) and not is_allowed("ann", :faculty, make_edit)
}

test "only a librarian can set someone else's name" {
  expect is_allowed("ann", :faculty, db => db.names.put("ann", "Ann"))
  expect is_for_librarians(db => db.names.put("bo", "Bo"))
}

test "only a librarian can change the journals" {
  expect is_for_librarians(db => db.journals.put(each(acta, JournalId(9)), journal("Annals")))
  expect is_for_librarians(db => db.journals.remove(acta))
}
