// Which titles and years each contract covers.
import calls { Edit, Seen }
import fields
import server/backend { Staff, User }
import ./access
import ./catalog { ContractId, Coverage, CoverageId, Extent, JournalId }
import ./journals
import ./state { State }

pub data CoveredTitle { key id: CoverageId, journal_id: JournalId, title: Text, extent: Extent }
pub CoveredTitle is fields.Fields

export query list(_: User, db: State, contract_id: ContractId) -> List<CoveredTitle> {
  in_title_order(db, contract_id).map(id => covered_title(db, id))
}

pub fn in_title_order(db: State, contract_id: ContractId) -> List<CoverageId> {
  var by_journal = Map<JournalId, List<CoverageId>>()
  for row in db.coverage.all_with_key(it => it.contract, contract_id) {
    by_journal.get_or_insert(row.value().journal_id, []).push(row.key())
  }

  journals.in_title_order(db).flat_map(id => by_journal.get(id) else [])
}

pub fn covered_title(db: State, id: CoverageId) -> CoveredTitle {
  line = db.coverage.get(id) else panic("the id is a saved row's")
  CoveredTitle {
    id,
    journal_id: line.journal_id,
    title: journals.masthead_of(db, line.journal_id).title,
    extent: line.extent,
  }
}

export mutation add(
  _: Staff,
  edit db: State,
  contract_id: ContractId,
  journal_id: Int,
  extent: Extent,
) {
  line = Coverage { contract_id, journal_id: JournalId(journal_id), extent }
  if db.coverage.all_with_key(it => it.journal, line.journal_id).values().has(line) {
    fail calls.invalid("The contract already covers those years of that journal.")
  }

  insert(edit db, line)
}

export mutation update(_: Staff, edit db: State, id: CoverageId, change: Edit<Extent>) -> Extent {
  var line = access.coverage(db, id)
  line.extent = change.over(line.extent)
  check(db, line)
  db.coverage.put(id, line)
  line.extent
}

export mutation remove(_: Staff, edit db: State, seen: Seen<CoveredTitle>) {
  id = seen.value.id
  if not db.coverage.has(id) { return }
  seen.check_unchanged(covered_title(db, id))
  db.coverage.remove(id)
}

pub fn insert(edit db: State, line: Coverage) {
  check(db, line)
  id = CoverageId(db.next_id())
  db.coverage.insert(id, line)
}

fn check(db: State, line: Coverage) {
  _ = access.contract(db, line.contract_id)
  _ = access.journal(db, line.journal_id)
  if line.extent.last_year is some(last) and last < line.extent.first_year {
    fail calls.invalid("The last year can't come before the first.", field: "last_year")
  }
}
