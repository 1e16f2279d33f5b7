// What the librarians record. A form shows the message that follows each `where`.
import unicode
import server/store
import ../share/years { Year }

pub type JournalId = distinct Int

pub type Name = Text
  where not it.is_blank() and it.char_count() <= 300, "Fill this in, with up to 300 characters."

pub type Label = Text where it.char_count() <= 100, "Keep this to 100 characters."

// A journal with no `last_year` is still being published.
pub data Masthead { title: Name, subject: Label = "", first_year: Year, last_year: Year? = none }

pub fn Masthead.newest_year(self, this_year: Int) -> Int {
  min(@last_year else this_year, this_year)
}

pub type ReadCount = Int where 0 <= it <= 1_000_000_000, "Enter a whole number from 0 to a billion."

// `reads` is how often the articles from each year were read in twelve months.
pub data Journal { masthead: Masthead, reads: Map<Int, ReadCount> = Map() }

pub data JournalIndexes { title: store.Index<Text> }

pub JournalIndexes is store.Indexes<JournalId, Journal> {
  fn add_keys(edit self, _id: JournalId, journal: Journal) {
    @title.add_unique(unicode.name_key(journal.masthead.title))
  }
}
