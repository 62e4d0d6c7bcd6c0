// Who may see and do what. Queries and mutations get their rows from these functions, and don't
// test the caller themselves.
import calls { CallError }
import server/backend { Staff }
import ./state { Farm, State }

// ## Farms

pub fn find_own_farm(db: State, user_id: Str) -> Farm? { db.farms.get(user_id) }

pub fn own_farm(db: State, user_id: Str) -> Farm {
  find_own_farm(db, user_id) else fail calls.forbidden("Register your farm first.")
}

pub fn any_farm(db: State, _adviser: Staff, id: Str) -> Farm {
  db.farms.get(id) else fail calls.not_found("There's no such farm.")
}

// The page asks this too, so it offers only what the server would allow.
pub fn review_refusal(adviser_id: Str, farm_id: Str, farm: Farm) -> CallError? {
  if adviser_id == farm_id {
    return calls.forbidden("Another adviser has to review your own farm.")
  }

  if farm.review is :closed { return calls.invalid("This farmer's account is disabled.") }
  none
}
