// Who may see and do what. Everyone who is signed in may read the catalog, and each export that
// changes it takes `Staff`, which only librarians and admins are.
import calls
import server/backend { User }
import ./catalog { Contract, ContractId, Coverage, CoverageId, Journal, JournalId }
import ./state { Proposal, Readable, State }

// ## The catalog

pub fn journal(db: State, id: JournalId) -> Journal {
  db.journals.get(id) else fail calls.not_found("That journal isn't on the list any more.")
}

pub fn contract(db: State, id: ContractId) -> Contract {
  db.contracts.get(id) else fail calls.not_found("That contract isn't on record any more.")
}

pub fn coverage(db: State, id: CoverageId) -> Coverage {
  db.coverage.get(id) else fail calls.not_found("That title has been removed from the contract.")
}

// ## Proposals

// Someone else's draft is refused just as a missing proposal is.
pub fn proposal(db: State, user: User, id: Str) -> Readable {
  db.readable_proposal(user, id)
    else fail calls.not_found("That proposal has been deleted, or isn't shared.")
}

pub fn may_edit(user: User, author_id: Str) -> Bool { user.id == author_id }

pub fn own_proposal(db: State, user: User, id: Str) -> Proposal {
  found = proposal(db, user, id)
  if not may_edit(user, found.author_id) {
    fail calls.forbidden("Only its author can change a proposal.")
  }

  found.proposal
}
