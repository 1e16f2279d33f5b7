// These tests break each rule in `State.rules` on purpose. The mutations never do, so nothing else
// would notice if a rule were weakened or removed.
import ./catalog { Extent, Masthead, PaidYears }

const acta = JournalId(1)
const bundle = ContractId(2)

fn journal(title: Str) -> Journal { Journal { masthead: Masthead { title, first_year: 1990 } } }

fn proposal_by(author_id: Str, title: Str) -> Private<Proposal> {
  Private(author_id, Proposal {
    pitch: Pitch { title },
    is_shared: true,
    changed_at: Moment.epoch(),
  })
}

fn sample_state() -> State {
  var sample = State {}
  sample.journals.insert(acta, journal("Acta"))
  sample.contracts.insert(bundle, Contract { name: "Bundle", cost: 100 })
  sample.proposals.insert("anns", proposal_by("ann", "Plan"))
  sample
}

// Returns whether the rules let someone make this edit to the sample.
fn is_allowed(user_id: Str, role: Role, make_edit: fn(edit State)) -> Bool {
  is_allowed_from(sample_state(), user_id, role, make_edit)
}

fn is_allowed_from(before: State, user_id: Str, role: Role, make_edit: fn(edit State)) -> Bool {
  var after = copy before, tx = saved_state.fake_tx(user_id, Moment.epoch(), role.rank())
  make_edit(edit after)
  saved_state.run_rules(before, after, edit tx)
  tx.broken_rule is none
}

fn is_for_librarians(make_edit: fn(edit State)) -> Bool {
  is_allowed("lee", :librarian, make_edit) and not is_allowed("ann", :faculty, make_edit)
}

test "only a librarian can set someone else's name" {
  expect is_allowed("ann", :faculty, db => db.names.put("ann", "Ann"))
  expect is_for_librarians(db => db.names.put("bo", "Bo"))
}

test "only a librarian can change the journals" {
  expect is_for_librarians(db => db.journals.put(each(acta, JournalId(9)), journal("Annals")))
  expect is_for_librarians(db => db.journals.remove(acta))
}

test "only a librarian can change the contracts and the target" {
  ended = Contract { name: "Bundle", cost: 100, has_ended: true }
  expect is_for_librarians(db => db.contracts.put(bundle, ended))
  expect is_for_librarians(db => db.contracts.remove(bundle))
  expect is_for_librarians(db => { db.target = 5 })
  expect is_for_librarians(db => { db.is_target_chosen = true })
}

test "permanent rights are to years that have begun" {
  last = each(1959, 1960, 1970, 1971)  // These changes are made in 1970.
  contract = Contract { name: "Bundle", cost: 100, permanent: PaidYears { first: 1960, last } }
  expect is_allowed("lee", :librarian, db => db.contracts.put(bundle, contract))
    == (last is 1960 | 1970)
}

test "a count is for a year when the journal was published" {
  year = each(1959, 1960, 1965, 1966, 1970, 1971)  // These changes are made in 1970.
  last_year: Int? = each(none, some(1965), some(1980))
  var counted = Journal { masthead: Masthead { title: "Acta", first_year: 1960, last_year } }
  counted.reads[year] = 5
  expect is_allowed("lee", :librarian, db => db.journals.put(acta, counted))
    == (year is 1960 | 1965 or (year is 1966 | 1970 and last_year != 1965))
}

test "no two journals have the same title, and no two contracts the same name" {
  (title, name, is_new) =
    each(("ACTA", "BUNDLE", false), (" acta", "bundle ", false), ("Acta II", "Bundle II", true))
  contract = Contract { name, cost: 1 }
  expect is_allowed("lee", :librarian, db => db.journals.put(JournalId(9), journal(title)))
    == is_new
  expect is_allowed("lee", :librarian, db => db.contracts.put(ContractId(9), contract)) == is_new
  expect is_allowed("lee", :librarian, db => db.journals.put(acta, journal(title)))
  expect is_allowed("lee", :librarian, db => db.contracts.put(bundle, contract))
}

fn cover(edit db: State, contract_id: ContractId, journal_id: JournalId) {
  line = Coverage { contract_id, journal_id, extent: Extent { first_year: 2000 } }
  db.coverage.put(CoverageId(3), line)
}

test "only a librarian can change what a contract covers" {
  expect is_for_librarians(db => cover(edit db, bundle, acta))
}

test "an embargoed row has no permanent rights" {
  extent = Extent {
    first_year: 1960,
    has_rights: each(false, true),
    embargo: each(none, some(1), some(20)),
  }

  line = Coverage { contract_id: bundle, journal_id: acta, extent }
  expect is_allowed("lee", :librarian, db => db.coverage.put(CoverageId(3), line))
    == (not extent.has_rights or extent.embargo is none)
}

test "coverage names a journal and a contract that exist" {
  expect not is_allowed("lee", :librarian, db => cover(edit db, bundle, JournalId(9)))
  expect not is_allowed("lee", :librarian, db => cover(edit db, ContractId(9), acta))
}

test "a journal or a contract can only be removed along with its coverage" {
  var covered = sample_state()
  cover(edit covered, bundle, acta)
  (is_journal, takes_coverage) = (each(false, true), each(false, true))
  expect takes_coverage == is_allowed_from(covered, "lee", :librarian, db => {
    if is_journal { db.journals.remove(acta) } else { db.contracts.remove(bundle) }
    if takes_coverage { db.coverage.remove(CoverageId(3)) }
  })
}

test "only its author can save, edit or delete a proposal" {
  (id, role) = (each("anns", "new"), each(Role.faculty, Role.admin))
  expect is_allowed("ann", role, db => db.proposals.put(id, proposal_by("ann", "Other")))
  expect not is_allowed("bo", role, db => db.proposals.put(id, proposal_by("ann", "Other")))
  expect not is_allowed("bo", role, db => db.proposals.put("anns", proposal_by("bo", "Plan")))
  expect is_allowed("ann", role, db => db.proposals.remove("anns"))
  expect not is_allowed("bo", role, db => db.proposals.remove("anns"))
}

test "not even a librarian's proposal can change a contract" {
  expect not is_allowed("lee", :librarian, db => {
    db.proposals.put("new", proposal_by("lee", "Plan"))
    db.contracts.remove(bundle)
  })
}

// The sample has 101 entries to begin with.
fn library_of(entry_count: Int) -> State {
  var db = sample_state()
  for id in 10..10 + (entry_count - 101) / 100 {
    db.contracts.insert(ContractId(id), Contract { name: "Deal {id}", cost: 1 })
  }

  for id in 10..10 + (entry_count - 101) % 100 {
    db.journals.insert(JournalId(id), journal("{id}"))
  }

  db
}

test "a journal, a row of titles or a contract is added only if there's room for it" {
  room = each(0, 1, 99, 100)
  before = library_of(250_000 - room)
  expect is_allowed_from(
    before,
    "lee",
    :librarian,
    db => db.journals.put(JournalId(9), journal("New")),
  ) == (room >= 1)
  expect is_allowed_from(before, "lee", :librarian, db => cover(edit db, bundle, acta))
    == (room >= 1)
  expect is_allowed_from(before, "lee", :librarian, db => db.contracts.put(ContractId(9), Contract {
    name: "New",
    cost: 1,
  })) == (room >= 100)
}

test "a library that's already over the limit can be changed, but can't grow" {
  before = library_of(250_050)
  expect is_allowed_from(before, "lee", :librarian, db => db.journals.put(acta, journal("Annals")))
  expect is_allowed_from(before, "lee", :librarian, db => db.journals.remove(acta))
  expect is_allowed_from(
    before,
    "bo",
    :faculty,
    db => db.proposals.put("new", proposal_by("bo", "Plan")),
  )
  expect not is_allowed_from(before, "lee", :librarian, db => cover(edit db, bundle, acta))
}
