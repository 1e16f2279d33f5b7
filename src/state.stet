// What the server saves, and the rules that it follows. Rows are held in memory, and each change is
// synced to a log on disk before the reply is sent.
part proposal_rows

import system
import time
import unicode
import server/backend { User }
import server/members
import server/private_rows { Private }
import server/saved_state
import server/store
import ./catalog {
  Contract, ContractId, ContractIndexes, Coverage, CoverageId, CoverageIndexes, Dollars, Journal,
  JournalId, JournalIndexes, Masthead, Name, Note,
}
import ./roles { Role }

// A form shows the message that follows each `where`.
pub type UserName = Text
  where not it.is_blank() and it.char_count() <= 100, "Enter a name of up to 100 characters."

pub data Pitch { title: Name, reasons: Note = "" }

// Its author is the owner of the Private that it's saved in. `canceled` may name contracts that
// have since ended or been deleted, since only the author can take them out.
pub data Proposal {
  pitch: Pitch,
  canceled: List<ContractId> = [],
  is_shared: Bool,
  changed_at: Moment,
}

pub data ProposalIndexes { author: store.Index<Text> }

pub ProposalIndexes is store.Indexes<Text, Private<Proposal>> {
  fn add_keys(edit self, _id: Text, stored: Private<Proposal>) { @author.add(stored.owner) }
}

pub type State {
  // By user id. Two people may have the same one, so authors.stet gives it with an address.
  pub names: store.Table<Text, UserName> = store.Table(),
  pub journals: store.Table<JournalId, Journal, store.InMemory, JournalIndexes> = store.Table(),
  pub contracts: store.Table<ContractId, Contract, store.InMemory, ContractIndexes> = store.Table(),
  pub coverage: store.Table<CoverageId, Coverage, store.InMemory, CoverageIndexes> = store.Table(),
  proposals: store.Table<Text, Private<Proposal>, store.InMemory, ProposalIndexes> = store.Table(),
  pub target: Dollars = 0,             // The savings that are asked for, or 0 if none are.
  pub is_target_chosen: Bool = false,  // A librarian set it, so it isn't the sample's.
  pub last_sample_id: Int = 0,         // Rows with lower ids came with the sample library.
  last_id: Int = 0,
}

pub State is store.Tables

// The catalog's ids are short numbers, since they go in addresses. None is ever used twice.
pub fn State.next_id(edit self) -> Int {
  @last_id += 1
  @last_id
}

// Every screen and download has to work on a library of this size (test/full_libraries.py). A
// contract takes more entries than a journal does, since the planner lists them all at once.
const max_entries = 250_000
const entries_per_contract = 100

fn State.entry_count(self) -> Int {
  @journals.size() + @coverage.size() + @contracts.size() * entries_per_contract
}

pub const database = saved_state.Database<State>.new()

// Users sign in with an email address that they've shown is theirs. Their session is in a cookie.
pub const store_options: saved_state.Options = saved_state.Options {
  members: members.Options {
    token_transport: :cookie,
    names: :confirmed_emails,
    // So that an admin who leaves can be removed by another. Any admin can then demote or disable
    // the rest.
    top_role: Role.admin.rank(),
  },
  max_change_bytes: system.no_limit,  // An import is one change, and may rewrite every journal.
}

pub State is saved_state.Stored {
  keeps_members = true
  keeps_jobs = true
  staff_role = Role.librarian.rank()  // The lowest rank for an export that takes `Staff`.

  // This runs after every change, whichever mutation made it. If a rule is broken, nothing is
  // saved. `stet prove` shows that no mutation breaks one that has a `proved require`.
  fn rules(before: State, after: State, edit tx: saved_state.Tx) {
    State {
      names,
      journals,
      contracts,
      coverage,
      proposals,
      target,
      is_target_chosen,
      last_sample_id,
      last_id: _,
    } = after

    is_librarian = tx.role >= Role.librarian.rank()

    only_own_name = names.all_changes(before.names, (member_id, _, _) => member_id == tx.user_id)
    tx.guard_rule("only a librarian can set someone else's name", only_own_name or is_librarian)

    is_catalog_unchanged = journals.all_changes(before.journals, (_, _, _) => false)
      and contracts.all_changes(before.contracts, (_, _, _) => false)
      and coverage.all_changes(before.coverage, (_, _, _) => false)
      and target == before.target
      and is_target_chosen == before.is_target_chosen
      and last_sample_id == before.last_sample_id
    kept_catalog =
      tx.keeps_rule("only a librarian can change the catalog", is_librarian or is_catalog_unchanged)
    proved require kept_catalog

    only_own_proposals = proposals.all_old_rows(before.proposals, it => it.owner == tx.user_id)
      and proposals.all_new_values(before.proposals, it => it.owner, id => id == tx.user_id)
    kept_authors =
      tx.keeps_rule("only its author can save, edit or delete a proposal", only_own_proposals)
    proved require kept_authors

    are_proposals_unchanged = proposals.all_changes(before.proposals, (_, _, _) => false)
    kept_apart = tx.keeps_rule(
      "a proposal never changes the catalog",
      are_proposals_unchanged or is_catalog_unchanged,
    )
    proved require kept_apart

    this_year = time.date(tx.now).year
    rights_are_paid = contracts.all_new_values(
      before.contracts,
      contract => contract.permanent,
      permanent => permanent is not some(paid) or paid.first <= paid.last <= this_year,
    )
    kept_rights = tx.keeps_rule("permanent rights are to years that have begun", rights_are_paid)
    proved require kept_rights

    embargoes_are_rented = coverage.all_new_values(
      before.coverage,
      line => line.extent,
      extent => (extent.embargo else 0) == 0 or not extent.has_rights,
    )
    kept_rented = tx.keeps_rule("an embargoed row has no permanent rights", embargoes_are_rented)
    proved require kept_rented

    // Reads of a year that was never published would be left out of every total, unnoticed.
    counts_are_published = journals.all_changes(before.journals, (_, _, saved) => {
      saved is not some(journal) or is_counted_only_when_published(journal, this_year)
    })

    kept_counts =
      tx.keeps_rule("a count is for a year when the journal was published", counts_are_published)
    proved require kept_counts

    // An import finds a journal by its title, and a kept year is explained by its contract's name.
    titles_differ = journals.all_new_values(
      before.journals,
      it => unicode.name_key(it.masthead.title),
      key => journals.count_by(it => it.title, key)
        <= max(1, before.journals.count_by(it => it.title, key)),
    )
    kept_titles = tx.keeps_rule("no two journals have the same title", titles_differ)
    proved require kept_titles

    names_differ = contracts.all_new_values(
      before.contracts,
      it => unicode.name_key(it.name),
      key => contracts.count_by(it => it.name, key)
        <= max(1, before.contracts.count_by(it => it.name, key)),
    )
    kept_names = tx.keeps_rule("no two contracts have the same name", names_differ)
    proved require kept_names

    // A library that was larger before there was a limit can still be corrected and cut down.
    tx.guard_rule(
      "the library doesn't grow past its limit",
      after.entry_count() <= max(max_entries, before.entry_count()),
      message: "A library has room for 250,000 entries, and this would pass that. A journal takes 1, each row of a contract's titles takes 1, and a contract takes 100. Nothing was saved.",
    )
  }

  // A reference can be broken by saving the row that has it, or by removing the row that it names.
  fn invariants(before: State, after: State, edit checks: saved_state.Checks) {
    State { journals, contracts, coverage, .. } = after

    are_listed = coverage.all_new_values(
      before.coverage,
      it => it.journal_id,
      id => journals.has(id),
    )
      and journals.all_changes(before.journals, (id, _, _) => {
        journals.has(id) or coverage.count_by(it => it.journal, id) == 0
      })

    kept_listed = checks.keeps_rule("a covered journal is on the list", are_listed)
    proved require kept_listed

    are_on_record = coverage.all_new_values(
      before.coverage,
      it => it.contract_id,
      id => contracts.has(id),
    )
      and contracts.all_changes(before.contracts, (id, _, _) => {
        contracts.has(id) or coverage.count_by(it => it.contract, id) == 0
      })

    kept_on_record =
      checks.keeps_rule("only a contract that's on record covers anything", are_on_record)
    proved require kept_on_record

    proved require if before.has_sound_coverage() and checks.have_passed() {
      after.has_sound_coverage()
    }
  }
}

// This doesn't call `newest_year`, so that a slip there can't change the rule along with the code.
pub fn is_counted_only_when_published(journal: Journal, this_year: Int) -> Bool {
  Masthead { first_year, last_year, .. } = journal.masthead
  journal.reads.all((year, _) => first_year <= year <= this_year and year <= (last_year else year))
}

// This is the rule about titles, for a change that's partway through saving many journals.
pub spec fn State.adds_no_twin_title(self, before: State) -> Bool {
  every key: Text {
    @journals.rows_with(it => it.title, key).size()
      <= max(1, before.journals.rows_with(it => it.title, key).size())
  }
}

// This holds of every state that the server serves, so the planner can look up what a row names.
pub spec fn State.has_sound_coverage(self) -> Bool {
  every id: CoverageId {
    if @coverage.row(id) is some(line) {
      @journals.row(line.journal_id) is not none and @contracts.row(line.contract_id) is not none
    }
  }
}

pub proof fn new_state_has_sound_coverage() { claim State {}.has_sound_coverage() }
