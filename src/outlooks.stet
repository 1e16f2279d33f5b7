// The rows of the chart: each journal's years, with what becomes of them and why.
import fields
import text_search
import extra/data_table { Query, ServerPage }
import extra/text_order
import ./catalog { ContractId, JournalId }
import ./library { Library, Title }
import ./survival { Fate }

pub table Outcome | label: Str {
  subscribed      | "Kept by a contract"
  owned           | "Kept by permanent rights"
  lost            | "Lost"
  not_held        | "Not held today"
}

// A Fate, with its contract's name. That's "" for years that aren't held.
pub data Verdict { outcome: Outcome, contract: Text }

// `reads` has a count for each of its years.
pub data Stretch { key first: Int, last: Int, verdict: Verdict, reads: List<Int> }

// `new_issues` is none for a journal that has ceased.
pub data Outlook {
  id: JournalId,
  title: Text,
  subject: Text,
  stretches: List<Stretch>,
  new_issues: Verdict?,
  years_lost: Int,
  reads_lost: Int,
}

pub Outlook is fields.Fields

pub fn outlook(shelves: Library, title: Title, canceled: Set<ContractId>) -> Outlook {
  holding = title.holding
  loss = holding.loss(canceled)
  Outlook {
    id: title.id,
    title: title.masthead.title,
    subject: title.subject(),
    stretches: holding.runs(canceled).map(run => Stretch {
      first: run.first,
      last: run.last,
      verdict: verdict(shelves, run.fate),
      reads: List.filled_by(run.last - run.first + 1, i => holding.reads_in(run.first + i)),
    }),
    new_issues: if holding.is_still_published {
      verdict(shelves, holding.new_issues(canceled))
    } else {
      none
    },
    years_lost: loss.years,
    reads_lost: loss.reads,
  }
}

fn verdict(shelves: Library, fate: Fate) -> Verdict {
  match fate {
    :subscribed(id) => Verdict { outcome: :subscribed, contract: shelves.contract_name(id) }
    :owned(id) => Verdict { outcome: :owned, contract: shelves.contract_name(id) }
    :lost(id) => Verdict { outcome: :lost, contract: shelves.contract_name(id) }
    :not_held => Verdict { outcome: :not_held, contract: "" }
  }
}

pub fn Outlook.is_affected(self) -> Bool { @years_lost > 0 or @new_issues?.outcome == :lost }

pub fn all(shelves: Library, canceled: Set<ContractId>) -> List<Outlook> {
  var found = shelves.titles.map(title => outlook(shelves, title, canceled))
  text_order.sort_by(edit found, it => it.title)
  found
}

// Journals that tie stay in the order of their titles.
pub fn page(shelves: Library, canceled: Set<ContractId>, query: Query) -> ServerPage<Outlook> {
  var found = all(shelves, canceled)
  (words, subjects) = (query.search_words(), query.filter_values("subject"))
  only_affected = query.filter_value("affected") != ""
  found.retain(it => {
    words.all(word => text_search.contains("{it.title} {it.subject}", word))
      and (subjects.is_empty() or subjects.has(it.subject))
      and (not only_affected or it.is_affected())
  })

  order = query.order("-reads_lost")
  sign = if order.is_descending { -1 } else { 1 }
  match order.field {
    "title" => if order.is_descending { found.reverse() }
    "years_lost" => found.sort_by(it => sign * it.years_lost)
    else => found.sort_by(it => (sign * it.reads_lost, sign * it.years_lost))
  }

  query.page_of(found)
}
