// What the server saves, and the rules that it follows. Rows are held in memory, and each change is
// synced to a log on disk before the reply is sent.
part proposal_rows
part state_rules

import system
import time
import unicode
import server/backend { User }
import server/members
import server/private_rows { Private }
import server/saved_state
import server/store
import ./catalog {
  Contract, ContractId, ContractIndexes, Coverage, CoverageId, CoverageIndexes, Dollars, Journal,
  JournalId, JournalIndexes, Masthead, Name, Note,
}
import ./roles { Role }

// A form shows the message that follows each `where`.
pub type UserName = Text
  where not it.is_blank() and it.char_count() <= 100, "Enter a name of up to 100 characters."

pub data Pitch { title: Name, reasons: Note = "" }

// Its author is the owner of the Private that it's saved in. `canceled` may name contracts that
// have since ended or been deleted, since only the author can take them out.
pub data Proposal {
  pitch: Pitch,
  canceled: List<ContractId> = [],
  is_shared: Bool,
  changed_at: Moment,
}

pub data ProposalIndexes { author: store.Index<Text> }

pub ProposalIndexes is store.Indexes<Text, Private<Proposal>> {
  fn add_keys(edit self, _id: Text, stored: Private<Proposal>) { @author.add(stored.owner) }
}

pub type State {
  // By user id. Two people may have the same one, so authors.stet gives it with an address.
  pub names: store.Table<Text, UserName> = store.Table(),
  pub journals: store.Table<JournalId, Journal, store.InMemory, JournalIndexes> = store.Table(),
  pub contracts: store.Table<ContractId, Contract, store.InMemory, ContractIndexes> = store.Table(),
  pub coverage: store.Table<CoverageId, Coverage, store.InMemory, CoverageIndexes> = store.Table(),
  proposals: store.Table<Text, Private<Proposal>, store.InMemory, ProposalIndexes> = store.Table(),
  pub target: Dollars = 0,             // The savings that are asked for, or 0 if none are.
  pub is_target_chosen: Bool = false,  // A librarian set it, so it isn't the sample's.
  pub last_sample_id: Int = 0,         // Rows with lower ids came with the sample library.
  last_id: Int = 0,
}

pub State is store.Tables

// The catalog's ids are short numbers, since they go in addresses. None is ever used twice.
pub fn State.next_id(edit self) -> Int {
  @last_id += 1
  @last_id
}

pub const database = saved_state.Database<State>.new()

// Users sign in with an email address that they've shown is theirs. Their session is in a cookie.
pub const store_options: saved_state.Options = saved_state.Options {
  members: members.Options {
    token_transport: :cookie,
    names: :confirmed_emails,
    // So that an admin who leaves can be removed by another. Any admin can then demote or disable
    // the rest.
    top_role: Role.admin.rank(),
  },
  max_change_bytes: system.no_limit,  // An import is one change, and may rewrite every journal.
}

pub State is saved_state.Stored {
  keeps_members = true
  keeps_jobs = true
  staff_role = Role.librarian.rank()  // The lowest rank for an export that takes `Staff`.

  // This runs after every change, whichever mutation made it. If a rule is broken, nothing is
  // saved. `stet prove` shows that no mutation breaks one that has a `proved require`. What each
  // rule means is in state_rules.stet.
  fn rules(before: State, after: State, edit tx: saved_state.Tx) {
    (is_librarian, this_year) = (tx.role >= Role.librarian.rank(), time.date(tx.now).year)
    same_catalog = after.has_same_catalog(before)

    may_name = is_librarian or after.changes_only_own_name(before, tx.user_id)
    tx.guard_rule("only a librarian can set someone else's name", may_name)

    kept_catalog =
      tx.keeps_rule("only a librarian can change the catalog", is_librarian or same_catalog)
    proved require kept_catalog

    are_own = after.changes_only_own_proposals(before, tx.user_id)
    kept_authors = tx.keeps_rule("only its author can save, edit or delete a proposal", are_own)
    proved require kept_authors

    are_apart = same_catalog or after.has_same_proposals(before)
    kept_apart = tx.keeps_rule("a proposal never changes the catalog", are_apart)
    proved require kept_apart

    have_begun = after.new_rights_have_begun(before, this_year)
    kept_rights = tx.keeps_rule("permanent rights are to years that have begun", have_begun)
    proved require kept_rights

    are_rented = after.new_embargoes_are_rented(before)
    kept_rented = tx.keeps_rule("an embargoed row has no permanent rights", are_rented)
    proved require kept_rented

    are_published = after.new_counts_are_published(before, this_year)
    kept_counts =
      tx.keeps_rule("a count is for a year when the journal was published", are_published)
    proved require kept_counts

    kept_titles =
      tx.keeps_rule("no two journals have the same title", after.new_titles_differ(before))
    proved require kept_titles

    kept_names =
      tx.keeps_rule("no two contracts have the same name", after.new_names_differ(before))
    proved require kept_names

    tx.guard_rule("the library doesn't grow past its limit", after.fits(before), message: no_room)
  }

  // A reference can be broken by saving the row that has it, or by removing the row that it names.
  fn invariants(before: State, after: State, edit checks: saved_state.Checks) {
    State { journals, contracts, coverage, .. } = after

    are_listed = coverage.all_new_values(
      before.coverage,
      it => it.journal_id,
      id => journals.has(id),
    )
      and journals.all_changes(before.journals, (id, _, _) => {
        journals.has(id) or coverage.count_by(it => it.journal, id) == 0
      })

    kept_listed = checks.keeps_rule("a covered journal is on the list", are_listed)
    proved require kept_listed

    are_on_record = coverage.all_new_values(
      before.coverage,
      it => it.contract_id,
      id => contracts.has(id),
    )
      and contracts.all_changes(before.contracts, (id, _, _) => {
        contracts.has(id) or coverage.count_by(it => it.contract, id) == 0
      })

    kept_on_record =
      checks.keeps_rule("only a contract that's on record covers anything", are_on_record)
    proved require kept_on_record

    proved require if before.has_sound_coverage() and checks.have_passed() {
      after.has_sound_coverage()
    }
  }
}

// This holds of every state that the server serves, so the planner can look up what a row names.
pub spec fn State.has_sound_coverage(self) -> Bool {
  every id: CoverageId {
    if @coverage.row(id) is some(line) {
      @journals.row(line.journal_id) is not none and @contracts.row(line.contract_id) is not none
    }
  }
}

pub proof fn new_state_has_sound_coverage() { claim State {}.has_sound_coverage() }
