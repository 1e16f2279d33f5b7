// The list of journals.
import calls { Edit, Seen }
import fields
import text_search
import time
import unicode
import extra/data_table { Query, ServerPage }
import server/backend { Now, Staff, User }
import ./access
import ./catalog {
  Contract, ContractId, Coverage, CoverageId, Extent, Journal, JournalId, Masthead,
}
import ./coverage
import ./meaning
import ./paging
import ./proofs/lists
import ./readings { YearReads }
import ./state { State }

pub data ListedJournal {
  id: JournalId,
  title: Text,
  subject: Text,
  first_year: Int,
  last_year: Int?,
  reads: Int,
}

pub ListedJournal is fields.Fields

export query list(_: User, db: State, query: Query) -> ServerPage<ListedJournal> {
  order = query.order("title")
  var found = if order.field == "subject" {
    db.journals.all_by(it => it.subject_order).keys()
  } else {
    in_title_order(db)
  }

  words = query.search_words()
  found.retain(id => words.is_empty() or has_words(masthead_of(db, id), words))
  match order.field {
    "first_year" => found = paging.sorted_by(found, id => masthead_of(db, id).first_year)
    "reads" => found = paging.sorted_by(found, id => listed(db, id).reads)
    else => {}
  }

  if order.is_descending { found.reverse() }
  paging.page_of(query, found, id => listed(db, id))
}

const max_offered = 25

// `title` is trimmed, since nobody types the stray spaces that it may have been saved with.
pub data OfferedTitle { id: JournalId, title: Text }

// `total` counts the matches that aren't offered too.
pub data Matches { offered: List<OfferedTitle>, total: Int }

// The choices for adding a title to a contract. A whole title comes first, since there's nothing
// more to type that would bring it up.
export query matching(_: Staff, db: State, typed: Text) -> Matches {
  claim every id: JournalId {
    if succeeds
        and db.journals.row(id) is some(journal)
        and unicode.name_key(journal.masthead.title) == unicode.name_key(typed) {
      result.offered.first()?.id == id
    }
  }

  (whole, words) = (with_title(db, typed), Query { search: typed }.search_words())
  var found = in_title_order(db)
  found.retain(id => id != whole and (words.is_empty() or has_words(masthead_of(db, id), words)))
  if whole is some(id) { found.insert(0, id) }
  total = found.size
  found.truncate(max_offered)
  Matches {
    offered: found.map(id => OfferedTitle { id, title: masthead_of(db, id).title.trim() }),
    total,
  }
}

pub fn in_title_order(db: State) -> List<JournalId> {
  claim is_permutation(result, meaning.journal_ids(db))

  ids = db.journals.all_by(it => it.title_order).keys()

  // A proof knows that this walk misses no journal, but not that it has none twice.
  if ids.size != db.journals.size() { panic("each journal has one place in the order of titles") }
  spec saved = meaning.journal_ids(db)
  prove every id: JournalId { ids.has(id) == (db.journals.row(id) is not none) }
  prove every id in saved { ids.has(id) }
  proof pigeonhole(saved, it => it, ids)
  prove ids.all_distinct(it => it)
  proof lists.same_members_once(ids, saved)
  ids
}

// These two are for an id that came from the store. For one from a caller, use access.journal.
pub fn get(db: State, id: JournalId) -> Journal {
  db.journals.get(id) else panic("the id is a listed journal's")
}

// This saves copying the journal's counts.
pub fn masthead_of(db: State, id: JournalId) -> Masthead {
  db.journals.read(id, journal => copy journal.masthead) else panic("the id is a listed journal's")
}

pub fn has_words(masthead: Masthead, words: [Text]) -> Bool {
  words.all(word => text_search.contains("{masthead.title} {masthead.subject}", word))
}

fn listed(db: State, id: JournalId) -> ListedJournal {
  journal = get(db, id)
  Masthead { title, subject, first_year, last_year } = journal.masthead
  ListedJournal { id, title, subject, first_year, last_year, reads: journal.reads.values().sum() }
}

pub data JournalDetails { id: JournalId, masthead: Masthead, reads: List<YearReads> }

export query one(_: User, db: State, now: Now, id: JournalId) -> JournalDetails {
  details(db, id, time.date(now).year)
}

fn details(db: State, id: JournalId, this_year: Int) -> JournalDetails {
  journal = access.journal(db, id)
  JournalDetails { id, masthead: journal.masthead, reads: readings.by_year(journal, this_year) }
}

// A contract that covers the journal.
pub data Provider {
  key id: CoverageId,
  contract_id: ContractId,
  name: Text,
  has_ended: Bool,
  extent: Extent,
}

export query providers(
  _: User,
  db: State,
  id: JournalId,
  query: Query = Query {},
) -> ServerPage<Provider> {
  paging.page_of(query, db.coverage.all_with_key(it => it.journal, id).keys(), line_id => {
    Coverage { contract_id, extent, .. } = coverage.get(db, line_id)
    Contract { name, has_ended, .. } =
      db.contracts.get(contract_id) else panic("a contract's coverage is deleted with it")
    Provider { id: line_id, contract_id, name, has_ended, extent }
  })
}

export mutation add(_: Staff, edit db: State, now: Now, masthead: Masthead) -> JournalId {
  id = JournalId(db.next_id())
  save(edit db, id, Journal { masthead }, time.date(now).year)
  id
}

export mutation update(
  _: Staff,
  edit db: State,
  now: Now,
  id: JournalId,
  change: Edit<Masthead>,
) -> Masthead {
  var journal = access.journal(db, id)
  journal.masthead = change.over(journal.masthead)
  save(edit db, id, journal, time.date(now).year)
  journal.masthead
}

export mutation delete(_: Staff, edit db: State, now: Now, seen: Seen<JournalDetails>) {
  id = seen.value.id
  if not db.journals.has(id) { return }
  seen.check_unchanged(details(db, id, time.date(now).year))
  if db.coverage.all_with_key(it => it.journal, id).values().first() is some(line) {
    name = access.contract(db, line.contract_id).name
    fail calls.invalid("{name} covers this journal. Remove it from that contract first.")
  }

  db.journals.remove(id)
}

// Every journal is saved through here.
pub fn save(edit db: State, id: JournalId, journal: Journal, this_year: Int) {
  claim if succeeds {
    db.journals.row(id) is some(saved)
      and state.is_counted_only_when_published(saved, this_year)
      and saved.masthead == journal.masthead
      and (every year, count in saved.reads { journal.reads.get(year) == count })
      and every year, count in journal.reads {
        saved.reads.has(year)
          or (count == 0 and not meaning.published_years(db, this_year, id).has(year))
      }
  }

  claim db.adds_no_twin_title(old db)

  Masthead { title, first_year, last_year, .. } = journal.masthead
  if with_title(db, title) is some(other) and other != id {
    fail calls.invalid("A journal with that title is already listed.", field: "title")
  }

  if first_year > this_year {
    fail calls.invalid("{first_year} hasn't begun yet.", field: "first_year")
  }

  if last_year is some(last) and last < first_year {
    fail calls.invalid("The last year can't come before the first.", field: "last_year")
  }

  db.journals.put(id, readings.within_its_years(journal, this_year))
}

pub fn with_title(db: State, title: Str) -> JournalId? {
  db.journals.find(it => it.title, unicode.name_key(title))?.0
}
