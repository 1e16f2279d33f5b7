// Two proposals, and the journals that they treat differently.
import fields
import text_search
import time
import extra/data_table { Query, ServerPage }
import server/backend { Now, User }
import ./access
import ./comparison { Summary }
import ./journals
import ./library
import ./outlooks { Outlook }
import ./paging
import ./state { State }

pub data Difference { title: Text, first: Outlook, second: Outlook }
pub Difference is fields.Fields

pub data Pair { this_year: Int, first: Summary, second: Summary, journals: ServerPage<Difference> }

// `place` is the journal's among the library's titles.
data Match { place: Int, name: Text, gap: Int }

// The journals with the widest gap in lost reading come first.
export query pair(
  user: User,
  db: State,
  now: Now,
  first_id: Text,
  second_id: Text,
  query: Query = Query {},
) -> Pair {
  (first_author, first) = access.proposal(db, user, first_id)
  (second_author, second) = access.proposal(db, user, second_id)
  shelves = library.load(db, time.date(now).year)
  (first_ticks, second_ticks) = (Set.of(first.canceled), Set.of(second.canceled))
  words = query.search_words()

  var found = List<Match>()
  for place, title in shelves.titles {
    holding = title.holding
    if not holding.loses_differently(first_ticks, second_ticks) { continue }
    name = journals.masthead_of(db, title.id).title
    if not words.all(word => text_search.contains(name, word)) { continue }
    gap = (holding.loss(first_ticks).reads - holding.loss(second_ticks).reads).abs()
    found.push(Match { place, name, gap })
  }

  found.sort_by(it => (-it.gap, it.name[..]))
  Pair {
    this_year: shelves.this_year,
    first: comparison.summarize(db, user, shelves, first_id, first_author, first),
    second: comparison.summarize(db, user, shelves, second_id, second_author, second),
    journals: paging.page_of(query, found, it => Difference {
      title: it.name,
      first: outlooks.outlook(shelves, it.place, first_ticks),
      second: outlooks.outlook(shelves, it.place, second_ticks),
    }),
  }
}
