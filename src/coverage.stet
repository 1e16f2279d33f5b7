// Which titles and years each contract covers.
import calls { Edit, Seen }
import fields
import server/backend { Staff, User }
import ./access
import ./catalog { ContractId, Coverage, CoverageId, Extent, JournalId }
import ./state { State }

pub data CoveredTitle { key id: CoverageId, journal_id: JournalId, title: Text, extent: Extent }
pub CoveredTitle is fields.Fields

export query list(_: User, db: State, contract_id: ContractId) -> List<CoveredTitle> {
  titles_of(db, contract_id)
}

pub fn titles_of(db: State, contract_id: ContractId) -> List<CoveredTitle> {
  db.coverage
    .all_with_key(it => it.contract, contract_id)
    .map(row => covered_title(db, row.key(), row.value()))
}

fn covered_title(db: State, id: CoverageId, line: Coverage) -> CoveredTitle {
  journal = db.journals.get(line.journal_id) else panic("a covered journal can't be deleted")
  CoveredTitle {
    id,
    journal_id: line.journal_id,
    title: journal.masthead.title,
    extent: line.extent,
  }
}

export mutation add(
  _: Staff,
  edit db: State,
  contract_id: ContractId,
  journal_id: Int,
  extent: Extent,
) {
  line = Coverage { contract_id, journal_id: JournalId(journal_id), extent }
  if db.coverage.all_with_key(it => it.journal, line.journal_id).values().has(line) {
    fail calls.invalid("The contract already covers those years of that journal.")
  }

  insert(edit db, line)
}

export mutation update(_: Staff, edit db: State, id: CoverageId, change: Edit<Extent>) -> Extent {
  var line = access.coverage(db, id)
  line.extent = change.over(line.extent)
  check(db, line)
  db.coverage.put(id, line)
  line.extent
}

export mutation remove(_: Staff, edit db: State, seen: Seen<CoveredTitle>) {
  id = seen.value.id
  line = db.coverage.get(id) else return
  seen.check_unchanged(covered_title(db, id, line))
  db.coverage.remove(id)
}

pub fn insert(edit db: State, line: Coverage) {
  check(db, line)
  id = CoverageId(db.next_id())
  db.coverage.insert(id, line)
}

fn check(db: State, line: Coverage) {
  _ = access.contract(db, line.contract_id)
  _ = access.journal(db, line.journal_id)
  if line.extent.last_year is some(last) and last < line.extent.first_year {
    fail calls.invalid("The last year can't come before the first.", field: "last_year")
  }
}
