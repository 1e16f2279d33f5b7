// The rows of the chart: each journal's years, with what becomes of them and why.
part proofs/verdicts

import fields
import extra/data_table { Query, ServerPage }
import ../share/horizon { Horizon }
import ../share/outcome { Outcome }
import ./catalog { ContractId, CoverageId, Journal, JournalId }
import ./holding { Loss, Run }
import ./journals
import ./library { Library, Title }
import ./meaning
import ./paging
import ./state { State }
import ./survival { Fate, fate_of }

// A Fate, with its contract's name. That's "" for years that aren't held.
pub data Verdict { outcome: Outcome, contract: Text }

// `reads` has a count for each of its years, which is an estimate if a later year was chosen.
pub data Stretch { key first: Int, last: Int, verdict: Verdict, reads: List<Int> }

// `new_issues` is none for a journal that has ceased.
pub data Outlook {
  id: JournalId,
  title: Text,
  subject: Text,
  stretches: List<Stretch>,
  new_issues: Verdict?,
  years_lost: Int,
  reads_lost: Int,
}

pub Outlook is fields.Fields

// `place` is the journal's among the library's titles.
pub fn outlook(shelves: Library, place: Int, canceled: Set<ContractId>) -> Outlook {
  require 0 <= place < shelves.titles.size
  claim result.id == shelves.titles[place].id
  claim result.is_true_of(shelves.db, shelves.horizon, canceled)

  title = shelves.titles[place]
  proof title.has_true_figures(shelves.db, shelves.horizon, canceled)
  journal = journals.get(shelves.db, title.id)
  holding = title.holding
  loss = holding.loss(canceled)
  proof names_a_saved_contract(shelves, title, canceled, holding.last_year + 1)
  next_year = verdict(shelves, holding.new_issues(canceled))
  prove if holding.is_still_published {
    next_year.is_true_of(
      shelves.db,
      shelves.horizon.year,
      canceled,
      title.id,
      shelves.horizon.year + 1,
    )
  } by {
    tells_the_truth(shelves, title, canceled, shelves.horizon.year + 1, next_year)
  }

  Outlook {
    id: title.id,
    title: journal.masthead.title,
    subject: journal.masthead.trimmed_subject(),
    stretches: stretches_of(shelves, title, journal, canceled),
    new_issues: if holding.is_still_published { next_year } else { none },
    years_lost: loss.years,
    reads_lost: loss.reads,
  }
}

fn stretches_of(
  shelves: Library,
  title: Title,
  journal: Journal,
  canceled: Set<ContractId>,
) -> List<Stretch> {
  proved require title.is_copy_of(shelves.db, shelves.horizon)
    and identical(shelves.db.journals.row(title.id), some(journal))
  claim have_each_year(result, meaning.published_years(shelves.db, shelves.horizon.year, title.id))
  claim every stretch in result {
    stretch.is_true_of(shelves.db, shelves.horizon, canceled, title.id)
  }

  title.holding.runs(canceled).map(run => stretch_of(shelves, title, journal, canceled, run))
}

fn stretch_of(
  shelves: Library,
  title: Title,
  journal: Journal,
  canceled: Set<ContractId>,
  run: Run,
) -> Stretch {
  proved require title.is_copy_of(shelves.db, shelves.horizon)
    and identical(shelves.db.journals.row(title.id), some(journal))
  proved require title.holding.is_true_of(canceled, run)
  claim result.first == run.first and result.last == run.last
  claim result.is_true_of(shelves.db, shelves.horizon, canceled, title.id)

  proof names_a_saved_contract(shelves, title, canceled, run.first)
  said = verdict(shelves, run.fate)
  prove every year in run.first..=run.last {
    said.is_true_of(shelves.db, shelves.horizon.year, canceled, title.id, year)
  } by {
    tells_the_truth(shelves, title, canceled, year, said)
  }

  counted_from = run.first - shelves.horizon.years_ahead()
  reads = List.filled_by(run.last - run.first + 1, i => journal.reads.get(counted_from + i) else 0)
  Stretch { first: run.first, last: run.last, verdict: said, reads }
}

fn verdict(shelves: Library, fate: Fate) -> Verdict {
  proved require is_on_record(shelves, fate)
  claim result.words(shelves.db, fate)

  match fate {
    :subscribed(id) => Verdict { outcome: :subscribed, contract: shelves.contract_name(id) }
    :owned(id) => Verdict { outcome: :owned, contract: shelves.contract_name(id) }
    :lost(id) => Verdict { outcome: :lost, contract: shelves.contract_name(id) }
    :not_held => Verdict { outcome: :not_held, contract: "" }
  }
}

data Match { place: Int, loss: Loss }

// Journals that tie stay in the order of their titles.
pub fn page(shelves: Library, canceled: Set<ContractId>, query: Query) -> ServerPage<Outlook> {
  claim every row in result.rows { row.is_true_of(shelves.db, shelves.horizon, canceled) }

  // With no search and no subject, every journal is counted, or else just those that lose
  // something.
  spec is_unsearched = query.search_words().is_empty() and query.filter_values("subject").is_empty()
  claim if is_unsearched {
    result.total == meaning.journal_ids(shelves.db)
      .count(id => is_wanted(shelves, canceled, query.filter_value("affected") != "", id))
  }

  (words, subjects) = (query.search_words(), Set.of(query.filter_values("subject")))
  only_affected = query.filter_value("affected") != ""
  var found = List<Match>()
  for place, title in shelves.titles {
    invariant if is_unsearched {
      found.size
        == shelves.titles[..place].count(it => is_wanted(shelves, canceled, only_affected, it.id))
    }

    proof title.has_true_figures(shelves.db, shelves.horizon, canceled)
    loss = title.holding.loss(canceled)
    is_affected = loss.years > 0 or title.holding.new_issues(canceled).is_loss()
    masthead = journals.masthead_of(shelves.db, title.id)
    if journals.has_words(masthead, words)
        and (subjects.is_empty() or subjects.has(masthead.trimmed_subject()))
        and (not only_affected or is_affected) {
      found.push(Match { place, loss })
    }
  }

  proof shelves.counts_each_journal(
    it => is_wanted(shelves, canceled, only_affected, it.id),
    id => is_wanted(shelves, canceled, only_affected, id),
  )
  order = query.order("-reads_lost")
  sign = if order.is_descending { -1 } else { 1 }
  match order.field {
    "title" => if order.is_descending { found.reverse() }
    "years_lost" => found.sort_by(it => sign * it.loss.years)
    else => found.sort_by(it => (sign * it.loss.reads, sign * it.loss.years))
  }

  paging.page_of(query, found, it => outlook(shelves, it.place, canceled))
}

// ## What must never happen

// Nobody who looked ahead is surprised when the year comes, if nothing has been changed. Each
// verdict's contract is judged in that year too, by `Verdict.is_true_of`.
pub proof fn the_year_comes_as_foreseen(
  db: State,
  canceled: Set<ContractId>,
  horizon: Horizon,
  ahead: Outlook,
  arrived: Outlook,
) {
  require ahead.id == arrived.id and ahead.is_true_of(db, horizon, canceled)
  require arrived.is_true_of(db, Horizon { this_year: horizon.year, year: horizon.year }, canceled)
  claim ahead.stretches.first()?.first == arrived.stretches.first()?.first
    and ahead.stretches.last()?.last == arrived.stretches.last()?.last
  claim ahead.years_lost == arrived.years_lost
  claim ahead.new_issues?.outcome == arrived.new_issues?.outcome
  claim every one in ahead.stretches {
    every other in arrived.stretches {
      every year in one.first..=one.last {
        if other.first <= year <= other.last { one.verdict.outcome == other.verdict.outcome }
      }
    }
  }
}

// Nobody is told that a title which is only had under embargoes gets new issues or the chosen
// year's, or that any of it is theirs to keep.
pub proof fn an_embargo_promises_nothing_new_or_lasting(
  db: State,
  as_of: Int,
  canceled: Set<ContractId>,
  id: JournalId,
  year: Int,
  said: Verdict,
) {
  require said.is_true_of(db, as_of, canceled, id, year)
  require every key: CoverageId {
    if db.coverage.row(key) is some(line) and line.journal_id == id {
      line.extent.embargo is some(years) and years >= 1
    }
  }

  claim said.outcome is not :owned
  claim if year >= as_of { said.outcome is :not_held }
}

// ## What a reader is promised

// The brief's two rules: a year is only called lost if nothing that remains covers it, and one
// that's kept names a contract that does.
pub spec fn Verdict.is_true_of(
  self,
  db: State,
  as_of: Int,
  canceled: Set<ContractId>,
  journal_id: JournalId,
  year: Int,
) -> Bool {
  match @outcome {
    :subscribed => any id: ContractId {
      @names(db, id) and meaning.supplies(db, as_of, id, journal_id, year) and not canceled.has(id)
    }
    :owned => (any id: ContractId {
      @names(db, id) and meaning.grants(db, as_of, id, journal_id, year)
    })
      and every id: ContractId {
        canceled.has(id) or not meaning.supplies(db, as_of, id, journal_id, year)
      }
    :lost => meaning.is_lost(db, as_of, canceled, journal_id, year) and any id: ContractId {
      @names(db, id) and meaning.supplies(db, as_of, id, journal_id, year)
    }
    :not_held => not meaning.is_held(db, as_of, journal_id, year) and @contract == ""
  }
}

spec fn Verdict.names(self, db: State, id: ContractId) -> Bool {
  db.contracts.row(id) is some(saved) and saved.name == @contract
}

pub spec fn Stretch.is_true_of(
  self,
  db: State,
  horizon: Horizon,
  canceled: Set<ContractId>,
  id: JournalId,
) -> Bool {
  @first <= @last and @reads.size == @last - @first + 1 and every year in @first..=@last {
    @verdict.is_true_of(db, horizon.year, canceled, id, year)
      and @reads[year - @first] == meaning.reads_in(db, horizon, id, year)
  }
}

// They go from the first of the years to the last, with no gap and no overlap.
spec fn have_each_year(stretches: [Stretch], years: [Int]) -> Bool {
  stretches.first()?.first == years.first()
    and stretches.last()?.last == years.last()
    and every i in 1..stretches.size { stretches[i].first == stretches[i - 1].last + 1 }
}

pub spec fn Outlook.is_true_of(
  self,
  db: State,
  horizon: Horizon,
  canceled: Set<ContractId>,
) -> Bool {
  db.journals.row(@id) is some(journal)
    and @title == journal.masthead.title
    and have_each_year(@stretches, meaning.published_years(db, horizon.year, @id))
    and (every stretch in @stretches { stretch.is_true_of(db, horizon, canceled, @id) })
    and (@new_issues is not none) == meaning.has_new_issues(db, horizon.year, @id)
    and (@new_issues is not some(next)
      or next.is_true_of(db, horizon.year, canceled, @id, horizon.year + 1))
    and @years_lost == meaning.years_lost(db, horizon.year, canceled, @id)
    and @reads_lost == meaning.reads_lost(db, horizon, canceled, @id)
}

spec fn is_wanted(
  shelves: Library,
  canceled: Set<ContractId>,
  only_affected: Bool,
  id: JournalId,
) -> Bool {
  not only_affected
    or meaning.years_lost(shelves.db, shelves.horizon.year, canceled, id) > 0
    or meaning.stops(shelves.db, shelves.horizon.year, canceled, id)
}
