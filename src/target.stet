// How much the university has asked the library to save each year.
import calls { Edit }
import server/backend { Staff, User }
import ./catalog { Dollars }
import ./state { State }

export query get(_: User, db: State) -> Dollars { db.target }

export mutation set(_: Staff, edit db: State, change: Edit<Dollars>) -> Dollars {
  db.target = change.over(db.target)
  db.is_target_chosen = true
  db.target
}
