// What each rule in `State.rules` means, where self is the State after a change. No mutation calls
// these, so that one slip can't change both the code and its rule. They're inline so that the proof
// of each mutation can see into them.
part of state

// ## Who may change what

inline fn State.changes_only_own_name(self, before: State, user_id: Str) -> Bool {
  @names.all_changes(before.names, (member_id, _, _) => member_id == user_id)
}

inline fn State.has_same_catalog(self, before: State) -> Bool {
  // A new field won't compile until it's listed here, as part of the catalog or not.
  State {
    journals,
    contracts,
    coverage,
    target,
    is_target_chosen,
    last_sample_id,
    names: _,
    proposals: _,
    last_id: _,
  } = self

  journals.all_changes(before.journals, (_, _, _) => false)
    and contracts.all_changes(before.contracts, (_, _, _) => false)
    and coverage.all_changes(before.coverage, (_, _, _) => false)
    and target == before.target
    and is_target_chosen == before.is_target_chosen
    and last_sample_id == before.last_sample_id
}

inline fn State.has_same_proposals(self, before: State) -> Bool {
  @proposals.all_changes(before.proposals, (_, _, _) => false)
}

inline fn State.changes_only_own_proposals(self, before: State, user_id: Str) -> Bool {
  @proposals.all_old_rows(before.proposals, it => it.owner == user_id)
    and @proposals.all_new_values(before.proposals, it => it.owner, id => id == user_id)
}

// ## What the catalog may say

inline fn State.new_rights_have_begun(self, before: State, this_year: Int) -> Bool {
  @contracts.all_new_values(
    before.contracts,
    contract => contract.permanent,
    permanent => permanent is not some(paid) or paid.first <= paid.last <= this_year,
  )
}

inline fn State.new_embargoes_are_rented(self, before: State) -> Bool {
  @coverage.all_new_values(
    before.coverage,
    line => line.extent,
    extent => (extent.embargo else 0) == 0 or not extent.has_rights,
  )
}

// Reads of a year that was never published would be left out of every total, unnoticed.
inline fn State.new_counts_are_published(self, before: State, this_year: Int) -> Bool {
  @journals.all_changes(before.journals, (_, _, saved) => {
    saved is not some(journal) or is_counted_only_when_published(journal, this_year)
  })
}

// This doesn't call `newest_year`, so that a slip there can't change the rule along with the code.
pub fn is_counted_only_when_published(journal: Journal, this_year: Int) -> Bool {
  Masthead { first_year, last_year, .. } = journal.masthead
  journal.reads.all((year, _) => first_year <= year <= this_year and year <= (last_year else year))
}

// An import finds a journal by its title.
inline fn State.new_titles_differ(self, before: State) -> Bool {
  @journals.all_new_values(
    before.journals,
    it => unicode.name_key(it.masthead.title),
    key => @journals.count_by(it => it.title, key)
      <= max(1, before.journals.count_by(it => it.title, key)),
  )
}

// This is the rule about titles, for a change that's partway through saving many journals.
pub spec fn State.adds_no_twin_title(self, before: State) -> Bool {
  every key: Text {
    @journals.rows_with(it => it.title, key).size()
      <= max(1, before.journals.rows_with(it => it.title, key).size())
  }
}

// A kept year is explained by its contract's name.
inline fn State.new_names_differ(self, before: State) -> Bool {
  @contracts.all_new_values(
    before.contracts,
    it => unicode.name_key(it.name),
    key => @contracts.count_by(it => it.name, key)
      <= max(1, before.contracts.count_by(it => it.name, key)),
  )
}

// ## How large a library can be

// Every screen and download has to work on a library of this size (test/full_libraries.py). A
// contract takes more entries than a journal does, since the planner lists them all at once.
const max_entries = 250_000
const entries_per_contract = 100

// A rule's message has to be a Literal, which can't have holes. The expects keep its figures true.
const no_room: Literal = "A library has room for 250,000 entries, and this would pass that. A journal takes 1, each row of a contract's titles takes 1, and a contract takes 100. Nothing was saved."

expect no_room.contains("room for {max_entries.with_commas()} entries")
expect no_room.contains("a contract takes {entries_per_contract}.")

// A library that was larger before there was a limit can still be corrected and cut down.
fn State.fits(self, before: State) -> Bool {
  @entry_count() <= max(max_entries, before.entry_count())
}

fn State.entry_count(self) -> Int {
  @journals.size() + @coverage.size() + @contracts.size() * entries_per_contract
}
