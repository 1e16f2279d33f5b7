// Two proposals, and the journals that they treat differently.
import fields
import text_search
import time
import extra/data_table { Query, ServerPage }
import server/backend { Now, Request, User }
import server/members { Members }
import ../share/horizon { Horizon }
import ./access
import ./catalog { ContractId }
import ./comparison { Summary }
import ./journals
import ./library { Library }
import ./meaning
import ./outlooks { Outlook }
import ./paging
import ./state { State, database }

pub data Difference { title: Text, first: Outlook, second: Outlook }
pub Difference is fields.Fields

pub data Pair {
  horizon: Horizon,
  first: Summary,
  second: Summary,
  journals: ServerPage<Difference>,
}

// `place` is the journal's among the library's titles.
data Match { place: Int, name: Text, gap: Int }

export query pair(
  user: User,
  request: Request,
  now: Now,
  first_id: Text,
  second_id: Text,
  query: Query = Query {},
  year: Int? = none,
) -> Pair {
  (accounts, horizon) = (database.members(), Horizon.chosen(time.date(now).year, year))
  database.read(request, db => pair_of(db, accounts, user, horizon, first_id, second_id, query))
}

fn pair_of(
  db: State,
  accounts: Members,
  user: User,
  horizon: Horizon,
  first_id: Str,
  second_id: Str,
  query: Query,
) -> Pair {
  claim if succeeds {
    result.horizon == horizon
      and db.readable_proposal(user, first_id) is some(one)
      and db.readable_proposal(user, second_id) is some(other)
      and result.first.is_true_of(db, accounts, horizon, one)
      and result.second.is_true_of(db, accounts, horizon, other)
      and every row in result.journals.rows {
        row.is_true_of(db, horizon, Set.of(one.proposal.canceled), Set.of(other.proposal.canceled))
      }
  }

  first = access.proposal(db, user, first_id)
  second = access.proposal(db, user, second_id)
  shelves = library.load(db, horizon)
  (first_ticks, second_ticks) = (Set.of(first.proposal.canceled), Set.of(second.proposal.canceled))
  Pair {
    horizon,
    first: comparison.summarize(shelves, accounts, user, first),
    second: comparison.summarize(shelves, accounts, user, second),
    journals: differences(shelves, first_ticks, second_ticks, query),
  }
}

// The journals with the widest gap in lost reading come first.
fn differences(
  shelves: Library,
  first: Set<ContractId>,
  second: Set<ContractId>,
  query: Query,
) -> ServerPage<Difference> {
  claim every row in result.rows { row.is_true_of(shelves.db, shelves.horizon, first, second) }

  // With no search, none is left out.
  claim if query.search_words().is_empty() {
    result.total == meaning.journal_ids(shelves.db)
      .count(id => meaning.differs(shelves.db, shelves.horizon.year, first, second, id))
  }

  found = matches(shelves, first, second, query.search_words())
  paging.page_of(query, found, it => Difference {
    title: it.name,
    first: outlooks.outlook(shelves, it.place, first),
    second: outlooks.outlook(shelves, it.place, second),
  })
}

fn matches(
  shelves: Library,
  first: Set<ContractId>,
  second: Set<ContractId>,
  words: [Text],
) -> List<Match> {
  spec db = shelves.db
  claim every it in result {
    shelves.titles.get(it.place) is some(title)
      and db.journals.row(title.id)?.masthead.title == it.name
      and meaning.differs(db, shelves.horizon.year, first, second, title.id)
  }

  claim if words.is_empty() {
    result.size == meaning.journal_ids(db)
      .count(id => meaning.differs(db, shelves.horizon.year, first, second, id))
  }

  var found = List<Match>()
  for place, title in shelves.titles {
    invariant every it in found {
      shelves.titles.get(it.place) is some(earlier)
        and db.journals.row(earlier.id)?.masthead.title == it.name
        and meaning.differs(db, shelves.horizon.year, first, second, earlier.id)
    }

    invariant if words.is_empty() {
      found.size == shelves.titles[..place].count(
        it => meaning.differs(db, shelves.horizon.year, first, second, it.id)
      )
    }

    holding = title.holding
    proof title.differs_truly(db, shelves.horizon, first, second)
    if not holding.loses_differently(first, second) { continue }
    name = journals.masthead_of(shelves.db, title.id).title
    if not words.all(word => text_search.contains(name, word)) { continue }
    gap = (holding.loss(first).reads - holding.loss(second).reads).abs()
    found.push(Match { place, name, gap })
  }

  proof shelves.counts_each_journal(
    it => meaning.differs(db, shelves.horizon.year, first, second, it.id),
    id => meaning.differs(db, shelves.horizon.year, first, second, id),
  )
  found.sort_by(it => (-it.gap, it.name[..]))
  found
}

// ## What a reader is promised

spec fn Difference.is_true_of(
  self,
  db: State,
  horizon: Horizon,
  first: Set<ContractId>,
  second: Set<ContractId>,
) -> Bool {
  @first.id == @second.id
    and @title == @first.title
    and meaning.differs(db, horizon.year, first, second, @first.id)
    and @first.is_true_of(db, horizon, first)
    and @second.is_true_of(db, horizon, second)
}
