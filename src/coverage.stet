// Which titles and years each contract covers.
import calls { Edit, Seen }
import fields
import text_search
import extra/data_table { Query, ServerPage }
import server/backend { Staff, User }
import ./access
import ./catalog { ContractId, Coverage, CoverageId, Extent, JournalId }
import ./journals
import ./paging
import ./state { State }

pub data CoveredTitle { key id: CoverageId, journal_id: JournalId, title: Text, extent: Extent }
pub CoveredTitle is fields.Fields

// Rows that tie stay in the order of their titles.
export query list(
  _: User,
  db: State,
  contract_id: ContractId,
  query: Query = Query {},
) -> ServerPage<CoveredTitle> {
  var found = in_title_order(db, contract_id)
  words = query.search_words()
  found.retain(id => words.is_empty() or has_words(covered_title(db, id), words))

  order = query.order("title")
  sign = if order.is_descending { -1 } else { 1 }
  match order.field {
    "extent.first_year" =>
      found = paging.sorted_by(found, id => sign * get(db, id).extent.first_year)
    "extent.has_rights" =>
      found = paging.sorted_by(found, id => if get(db, id).extent.has_rights { sign } else { 0 })
    else => if order.is_descending { found.reverse() }
  }

  paging.page_of(query, found, id => covered_title(db, id))
}

fn has_words(line: CoveredTitle, words: [Text]) -> Bool {
  words.all(word => text_search.contains("{line.title} {line.extent.first_year}", word))
}

pub fn in_title_order(db: State, contract_id: ContractId) -> List<CoverageId> {
  var by_journal = Map<JournalId, List<CoverageId>>()
  for row in db.coverage.all_with_key(it => it.contract, contract_id) {
    by_journal.get_or_insert(row.value().journal_id, []).push(row.key())
  }

  journals.in_title_order(db).flat_map(id => by_journal.get(id) else [])
}

// This is for an id that came from the store. For one from a caller, use access.coverage.
pub fn get(db: State, id: CoverageId) -> Coverage {
  db.coverage.get(id) else panic("the id is a saved row's")
}

pub fn covered_title(db: State, id: CoverageId) -> CoveredTitle {
  line = get(db, id)
  CoveredTitle {
    id,
    journal_id: line.journal_id,
    title: journals.masthead_of(db, line.journal_id).title,
    extent: line.extent,
  }
}

export mutation add(
  _: Staff,
  edit db: State,
  contract_id: ContractId,
  journal_id: Int,
  extent: Extent,
) {
  line = Coverage { contract_id, journal_id: JournalId(journal_id), extent: extent.tidied() }
  if db.coverage.all_with_key(it => it.journal, line.journal_id).values().has(line) {
    fail calls.invalid("The contract already covers those years of that journal.")
  }

  insert(edit db, line)
}

export mutation update(_: Staff, edit db: State, id: CoverageId, change: Edit<Extent>) -> Extent {
  var line = access.coverage(db, id)
  line.extent = change.over(line.extent).tidied()
  check(db, line)
  db.coverage.put(id, line)
  line.extent
}

export mutation remove(_: Staff, edit db: State, seen: Seen<CoveredTitle>) {
  id = seen.value.id
  if not db.coverage.has(id) { return }
  seen.check_unchanged(covered_title(db, id))
  db.coverage.remove(id)
}

pub fn insert(edit db: State, line: Coverage) {
  check(db, line)
  id = CoverageId(db.next_id())
  db.coverage.insert(id, line)
}

pub fn check(db: State, line: Coverage) {
  _ = access.contract(db, line.contract_id)
  _ = access.journal(db, line.journal_id)
  if line.extent.last_year is some(last) and last < line.extent.first_year {
    fail calls.invalid("The last year can't come before the first.", field: "last_year")
  }

  if line.extent.has_embargo() and line.extent.has_rights {
    fail calls.invalid(
      "A title with an embargo is only rented, so it can't have permanent rights.",
      field: "has_rights",
    )
  }
}
