// Each account has one role, which is saved as its rank (`user.role`). An export that takes `Staff`
// in place of `User` refuses anyone whose rank is below a librarian's.
import calls

pub type Role = faculty | librarian | admin

// These are saved with each account, so they can't be renumbered.
pub table Role.rank(self) -> Int {
  :faculty   => 0
  :librarian => 1
  :admin     => 5
}

pub fn with_rank(rank: Int) -> Role {
  Role.all.filter(role => role.rank() <= rank).max_by(role => role.rank()) else :faculty
}

pub fn check_at_least(rank: Int, least: Role) {
  if rank < least.rank() { fail calls.forbidden("You aren't allowed to do that.") }
}
