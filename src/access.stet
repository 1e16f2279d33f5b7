// Who may see and do what. Everyone who is signed in may read the catalog, and each export that
// changes it takes `Staff`, which only librarians and admins are.
import calls
import ./catalog { Contract, ContractId, Coverage, CoverageId, Journal, JournalId }
import ./state { State }

pub fn journal(db: State, id: JournalId) -> Journal {
  db.journals.get(id) else fail calls.not_found("That journal isn't on the list any more.")
}

pub fn contract(db: State, id: ContractId) -> Contract {
  db.contracts.get(id) else fail calls.not_found("That contract isn't on record any more.")
}

pub fn coverage(db: State, id: CoverageId) -> Coverage {
  db.coverage.get(id) else fail calls.not_found("That title has been removed from the contract.")
}
