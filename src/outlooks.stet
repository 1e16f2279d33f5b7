// The rows of the chart: each journal's years, with what becomes of them and why.
import fields
import extra/data_table { Query, ServerPage }
import ./catalog { ContractId, JournalId }
import ./holding { Loss }
import ./journals
import ./library { Library, Title }
import ./paging
import ./state { State }
import ./survival { Fate }

pub table Outcome | label: Str {
  subscribed      | "Kept by a contract"
  owned           | "Kept by permanent rights"
  lost            | "Lost"
  not_held        | "Not held today"
}

// A Fate, with its contract's name. That's "" for years that aren't held.
pub data Verdict { outcome: Outcome, contract: Text }

// `reads` has a count for each of its years.
pub data Stretch { key first: Int, last: Int, verdict: Verdict, reads: List<Int> }

// `new_issues` is none for a journal that has ceased.
pub data Outlook {
  id: JournalId,
  title: Text,
  subject: Text,
  stretches: List<Stretch>,
  new_issues: Verdict?,
  years_lost: Int,
  reads_lost: Int,
}

pub Outlook is fields.Fields

pub fn outlook(db: State, shelves: Library, title: Title, canceled: Set<ContractId>) -> Outlook {
  journal = journals.get(db, title.id)
  holding = title.holding
  loss = holding.loss(canceled)
  Outlook {
    id: title.id,
    title: journal.masthead.title,
    subject: journal.masthead.trimmed_subject(),
    stretches: holding.runs(canceled).map(run => Stretch {
      first: run.first,
      last: run.last,
      verdict: verdict(shelves, run.fate),
      reads: List.filled_by(run.last - run.first + 1, i => journal.reads.get(run.first + i) else 0),
    }),
    new_issues: if holding.is_still_published {
      verdict(shelves, holding.new_issues(canceled))
    } else {
      none
    },
    years_lost: loss.years,
    reads_lost: loss.reads,
  }
}

fn verdict(shelves: Library, fate: Fate) -> Verdict {
  match fate {
    :subscribed(id) => Verdict { outcome: :subscribed, contract: shelves.contract_name(id) }
    :owned(id) => Verdict { outcome: :owned, contract: shelves.contract_name(id) }
    :lost(id) => Verdict { outcome: :lost, contract: shelves.contract_name(id) }
    :not_held => Verdict { outcome: :not_held, contract: "" }
  }
}

// `place` is the journal's among the library's titles.
data Match { place: Int, loss: Loss }

// Journals that tie stay in the order of their titles.
pub fn page(
  db: State,
  shelves: Library,
  canceled: Set<ContractId>,
  query: Query,
) -> ServerPage<Outlook> {
  (words, subjects) = (query.search_words(), query.filter_values("subject"))
  only_affected = query.filter_value("affected") != ""
  var found = List<Match>()
  for place, title in shelves.titles {
    loss = title.holding.loss(canceled)
    is_affected = loss.years > 0 or title.holding.new_issues(canceled).is_loss()
    masthead = journals.masthead_of(db, title.id)
    if journals.has_words(masthead, words)
        and (subjects.is_empty() or subjects.has(masthead.trimmed_subject()))
        and (not only_affected or is_affected) {
      found.push(Match { place, loss })
    }
  }

  order = query.order("-reads_lost")
  sign = if order.is_descending { -1 } else { 1 }
  match order.field {
    "title" => if order.is_descending { found.reverse() }
    "years_lost" => found.sort_by(it => sign * it.loss.years)
    else => found.sort_by(it => (sign * it.loss.reads, sign * it.loss.years))
  }

  paging.page_of(query, found, it => outlook(db, shelves, shelves.titles[it.place], canceled))
}
