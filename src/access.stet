// Who may see and do what. Everyone who is signed in may read the catalog, and each export that
// changes it takes `Staff`, which only librarians and admins are.
import calls
import server/backend { User }
import server/private_rows { Private }
import ./catalog { Contract, ContractId, Coverage, CoverageId, Journal, JournalId }
import ./state { Proposal, State }

// ## The catalog

pub fn journal(db: State, id: JournalId) -> Journal {
  db.journals.get(id) else fail calls.not_found("That journal isn't on the list any more.")
}

pub fn contract(db: State, id: ContractId) -> Contract {
  db.contracts.get(id) else fail calls.not_found("That contract isn't on record any more.")
}

pub fn coverage(db: State, id: CoverageId) -> Coverage {
  db.coverage.get(id) else fail calls.not_found("That title has been removed from the contract.")
}

// ## Proposals

// Returns none for someone else's draft. main.stet claims that nothing else can look inside a row.
pub fn read_proposal(user: User, stored: Private<Proposal>) -> Proposal? {
  claim if result is some(proposal) { proposal.is_shared or stored.owner == user.id }
  claim if stored.owner == user.id { result is not none }

  proposal = try stored.read(private_rows.read_as(stored.owner))
  if proposal.is_shared or stored.owner == user.id { proposal } else { none }
}

// Returns its author's id too.
pub fn proposal(db: State, user: User, id: Str) -> (Text, Proposal) {
  if db.proposals.get(id) is some(stored) and read_proposal(user, stored) is some(found) {
    return (stored.owner, found)
  }

  fail calls.not_found("That proposal has been deleted, or isn't shared.")
}

pub fn may_edit(user: User, author_id: Str) -> Bool { user.id == author_id }

pub fn own_proposal(db: State, user: User, id: Str) -> Proposal {
  (author_id, found) = proposal(db, user, id)
  if not may_edit(user, author_id) {
    fail calls.forbidden("Only its author can change a proposal.")
  }

  found
}
