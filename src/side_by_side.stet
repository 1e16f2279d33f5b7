// Two proposals, and the journals that they treat differently.
import fields
import text_search
import time
import extra/data_table { Query, ServerPage }
import server/backend { Now, User }
import ./access
import ./comparison { Summary }
import ./library
import ./outlooks { Outlook }
import ./state { State }

pub data Difference { title: Text, first: Outlook, second: Outlook }
pub Difference is fields.Fields

pub data Pair { this_year: Int, first: Summary, second: Summary, journals: ServerPage<Difference> }

// The journals with the widest gap in lost reading come first.
export query pair(
  user: User,
  db: State,
  now: Now,
  first_id: Text,
  second_id: Text,
  query: Query = Query {},
) -> Pair {
  (first_author, first) = access.proposal(db, user, first_id)
  (second_author, second) = access.proposal(db, user, second_id)
  shelves = library.load(db, time.date(now).year)
  (first_ticks, second_ticks) = (Set.of(first.canceled), Set.of(second.canceled))
  words = query.search_words()

  var found = List<Difference>()
  for title in shelves.titles {
    if not title.holding.loses_differently(first_ticks, second_ticks) { continue }
    if not words.all(word => text_search.contains(title.masthead.title, word)) { continue }
    found.push(Difference {
      title: title.masthead.title,
      first: outlooks.outlook(shelves, title, first_ticks),
      second: outlooks.outlook(shelves, title, second_ticks),
    })
  }

  found.sort_by(it => (-(it.first.reads_lost - it.second.reads_lost).abs(), it.title[..]))
  Pair {
    this_year: shelves.this_year,
    first: comparison.summarize(db, user, shelves, first_id, first_author, first),
    second: comparison.summarize(db, user, shelves, second_id, second_author, second),
    journals: query.page_of(found),
  }
}
