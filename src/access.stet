// Who may see and do what. Queries and mutations get their rows from these functions, and don't
// test the caller themselves.
import calls
import ./state { Farm, State }

// ## Farms

pub fn find_own_farm(db: State, user_id: Str) -> Farm? { db.farms.get(user_id) }

pub fn own_farm(db: State, user_id: Str) -> Farm {
  find_own_farm(db, user_id) else fail calls.forbidden("Register your farm first.")
}
