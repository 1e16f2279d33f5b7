// What the librarians record. A form shows the message that follows each `where`.
import json { Json }
import unicode
import extra/text_order
import server/store
import ../share/years { Year }

pub type JournalId = distinct Int
pub type ContractId = distinct Int
pub type CoverageId = distinct Int

pub type Name = Text
  where not it.is_blank() and it.char_count() <= 300, "Fill this in, with up to 300 characters."

pub type Label = Text where it.char_count() <= 100, "Keep this to 100 characters."

pub type Note = Text where it.char_count() <= 4_000, "Keep this to 4,000 characters."

// ## Journals

// A journal with no `last_year` is still being published.
pub data Masthead { title: Name, subject: Label = "", first_year: Year, last_year: Year? = none }

// A stray space mustn't make two subjects out of one.
pub fn Masthead.trimmed_subject(self) -> Text { unicode.trim(@subject) }

pub fn Masthead.newest_year(self, this_year: Int) -> Int {
  min(@last_year else this_year, this_year)
}

pub fn Masthead.has_year(self, year: Int, this_year: Int) -> Bool {
  @first_year <= year <= @newest_year(this_year)
}

pub type ReadCount = Int where 0 <= it <= 1_000_000_000, "Enter a whole number from 0 to a billion."

// `reads` is how often the articles from each year were read in twelve months. A 0 means that
// nobody read them, and a year that nobody measured has no entry.
pub data Journal { masthead: Masthead, reads: Map<Int, ReadCount> = Map() }

// The orders are kept here so that no request has to hold every title to sort them.
pub data JournalIndexes {
  title: store.Index<Text>,
  title_order: store.Index<Text>,
  subject_order: store.Index<(Text, Text)>,
}

pub JournalIndexes is store.Indexes<JournalId, Journal> {
  fn add_keys(edit self, _id: JournalId, journal: Journal) {
    Masthead { title, subject, .. } = journal.masthead
    title_key = text_order.sort_key(title)
    @title.add_unique(unicode.name_key(title))
    @title_order.add(title_key)
    @subject_order.add((text_order.sort_key(subject), title_key))
  }
}

// ## Contracts

pub type Dollars = Int where 0 <= it <= 1_000_000_000, "Enter whole dollars, from 0 to a billion."

pub data PaidYears { first: Year, last: Year }

// `cost` is for one year. A contract that has ended costs nothing, and stays on record for the sake
// of its permanent rights.
pub data Contract {
  name: Name,
  vendor: Label = "",
  cost: Dollars,
  permanent: PaidYears? = none,
  has_ended: Bool = false,
  note: Note = "",
}

// Everyone may read all of a contract, and a librarian may set all of it.
pub Contract is Json

pub data ContractIndexes { name: store.Index<Text> }

pub ContractIndexes is store.Indexes<ContractId, Contract> {
  fn add_keys(edit self, _id: ContractId, contract: Contract) {
    @name.add_unique(unicode.name_key(contract.name))
  }
}

// ## What a contract covers

// How many of a journal's newest years are withheld. A form may give 0 for none.
pub type Embargo = Int where 0 <= it <= 20, "Enter whole years from 1 to 20, or leave it blank."

// With no `last_year` and no embargo, new issues are covered as they come out. `has_rights` is
// false for years that the contract's permanent rights leave out, as they do a title that's only
// rented.
pub data Extent {
  first_year: Year,
  last_year: Year? = none,
  has_rights: Bool = true,
  embargo: Embargo? = none,
}

pub fn Extent.has_embargo(self) -> Bool { (@embargo else 0) > 0 }

// An embargo of 0 is saved as none, so that rows which mean the same are equal.
pub fn Extent.tidied(self) -> Extent {
  if @has_embargo() { self } else { Extent { ..self, embargo: none } }
}

// What an Extent comes to in one year, since an embargo moves every January. It's never saved.
pub data FixedExtent { first_year: Year, last_year: Year? = none, has_rights: Bool = true }

pub fn Extent.fixed_in(self, as_of: Int) -> FixedExtent {
  Extent { first_year, last_year, has_rights, .. } = self
  embargo = @embargo else 0
  if embargo == 0 { return FixedExtent { first_year, last_year, has_rights } }
  newest = Year.of(as_of - embargo) else panic("the clock is centuries out")
  FixedExtent { first_year, last_year: min(last_year else newest, newest), has_rights: false }
}

// A contract has several of these for one journal if there's a gap in its years.
pub data Coverage { contract_id: ContractId, journal_id: JournalId, extent: Extent }

pub data CoverageIndexes { contract: store.Index<ContractId>, journal: store.Index<JournalId> }

pub CoverageIndexes is store.Indexes<CoverageId, Coverage> {
  fn add_keys(edit self, _id: CoverageId, line: Coverage) {
    @contract.add(line.contract_id)
    @journal.add(line.journal_id)
  }
}
