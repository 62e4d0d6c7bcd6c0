// How a farm may change. `State.rules` asks these about each farm that a change touches. A farm is
// none before it's registered, and would be after it was removed.
import ../share/periods { Day }
import ./state { Farm, State }

pub fn only_its_farmer_edits(before: Farm?, after: Farm?, is_own: Bool) -> Bool {
  farm = after else return false
  is_own or (before?.profile == farm.profile and before?.dry_periods == farm.dry_periods)
}

pub fn only_an_adviser_reviews(
  before: Farm?,
  after: Farm?,
  is_own: Bool,
  is_adviser: Bool,
) -> Bool {
  if before?.review == after?.review { return true }
  if is_own { after?.review == :waiting } else { is_adviser }
}

// Only the size of the herd and the description can change while a farm stays approved.
pub fn approval_is_current(before: Farm?, after: Farm?) -> Bool {
  farm = after else return true
  if farm.review is not :approved { return true }
  reviewed = before?.profile else return false
  farm.profile.name == reviewed.name
    and farm.profile.town == reviewed.town
    and farm.profile.department == reviewed.department
    and farm.profile.milkings_per_day == reviewed.milkings_per_day
    and farm.profile.parlor == reviewed.parlor
    and farm.profile.can_run == reviewed.can_run
}

pub fn stays_for_its_visits(db: State, id: Str, before: Farm?, after: Farm?, today: Day) -> Bool {
  department = before?.profile.department else return true
  after?.profile.department == department or db.exchanges_of(id).all(((_, exchange)) => {
    host = exchange.side_of(id) else return true
    exchange.terms.agreed_visit(host)?.is_over(today) != false
  })
}

pub fn stays_for_its_proposals(db: State, id: Str, before: Farm?, after: Farm?) -> Bool {
  department = before?.profile.department else return true
  after?.profile.department == department
    or db.exchanges_of(id).all(((_, exchange)) => exchange.terms.status is not :proposed)
}

pub fn is_not_closed_by_partner(
  db: State,
  id: Str,
  before: Farm?,
  after: Farm?,
  user_id: Str,
  today: Day,
) -> Bool {
  if after?.review != :closed or before?.review == :closed { return true }
  db.exchanges_of(id).all(((_, exchange)) => {
    exchange.side_of(user_id) is none or exchange.terms.agreed_schedule()?.is_over(today) != false
  })
}
