// How often each year of a journal is read.
import calls { Edit }
import time
import server/backend { Now, Staff }
import ../share/years { Year }
import ./access
import ./catalog { Journal, JournalId, ReadCount }
import ./journals
import ./state { State }

// `count` is none if nobody has entered one.
pub data YearReads { key year: Year, count: ReadCount? }

// Lists every year that has been published, so that a form has a field for each.
pub fn by_year(journal: Journal, this_year: Int) -> List<YearReads> {
  var listed = List<YearReads>()
  for year in journal.masthead.first_year..=journal.masthead.newest_year(this_year) {
    listed.push(YearReads { year, count: journal.reads.get(year) })
  }

  listed
}

export mutation save(
  _: Staff,
  edit db: State,
  now: Now,
  id: JournalId,
  change: Edit<List<YearReads>>,
) -> List<YearReads> {
  this_year = time.date(now).year
  var journal = access.journal(db, id)
  typed = change.over(by_year(journal, this_year))
  journal.reads = Map()
  for entry in typed {
    if entry.count is some(count) { journal.reads[entry.year] = count }
  }

  journals.save(edit db, id, journal, this_year)
  by_year(journal, this_year)
}

// Reads of a year that was never published would be left out of every total, unnoticed. A 0 there
// adds nothing, so it's dropped.
pub fn within_its_years(take journal: Journal, this_year: Int) -> Journal {
  var Journal { masthead, reads } = take journal
  for year, count in reads {
    if count != 0 and not masthead.has_year(year, this_year) {
      fail calls.invalid("There's a reading count for {year}, when the journal wasn't published.")
    }
  }

  reads.retain((year, _) => masthead.has_year(year, this_year))
  Journal { masthead, reads }
}
