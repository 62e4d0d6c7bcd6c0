// A farmer's own farm.
import calls { Edit }
import server/backend { Tx, User }
import ../share/profile { Profile }
import ./access
import ./state { Farm, State }

export query mine(user: User, db: State) -> Profile? { access.find_own_farm(db, user.id)?.profile }

// Registers the caller's farm, or edits the one that they have.
export mutation save(edit db: State, edit tx: Tx, change: Edit<Profile?>) -> Profile? {
  saved = access.find_own_farm(db, tx.user_id)
  profile = change.over(saved?.profile) else fail calls.invalid("A farm can't be removed.")
  db.farms.put(tx.user_id, Farm { profile })
  profile
}
