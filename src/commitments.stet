// An edit to a farm mustn't spoil a visit that's already agreed.
import calls
import ../share/periods { Day }
import ../share/plans { Side, Visit }
import ./advice
import ./cover
import ./state { Exchange, Farm, State }

// Saves a farmer's edit, or else refuses it, which undoes the whole change.
pub fn save_farm(edit db: State, id: Str, take farm: Farm, today: Day) {
  saved = db.farms.get(id) else copy farm
  is_moving = saved.profile.department != farm.profile.department
  if is_moving and expects_helper(db, id, today) {
    fail calls.invalid("A farm can't change department until every agreed visit to it has ended.")
  }

  if is_moving and db.exchanges_of(id).any(((_, exchange)) => exchange.terms.status is :proposed) {
    fail calls.invalid(
      "A farm can't change department while it has an open proposal. Settle that one first."
    )
  }

  db.farms.put(id, farm)
  if not are_kept(db, id, today) { fail advice.refusal(db, id, saved, today) }
}

fn expects_helper(db: State, farmer_id: Str, today: Day) -> Bool {
  db.exchanges_of(farmer_id).any(((_, exchange)) => {
    exchange.side_of(farmer_id) is some(host)
      and exchange.terms.agreed_visit(host) is some(visit)
      and not visit.is_over(today)
  })
}

// Whether each of this farmer's agreed visits is over, or still suits both farms.
pub fn are_kept(db: State, farmer_id: Str, today: Day) -> Bool {
  db.exchanges_of(farmer_id).all(((_, exchange)) => {
    still_suits(db, exchange, :proposer, today) and still_suits(db, exchange, :partner, today)
  })
}

pub fn still_suits(db: State, exchange: Exchange, at: Side, today: Day) -> Bool {
  visit = exchange.terms.agreed_visit(at) else return true
  visit.is_over(today) or suits(db, exchange, at, visit)
}

pub fn suits(db: State, exchange: Exchange, at: Side, visit: Visit) -> Bool {
  db.farms.get(exchange.farmer(at.other())) is some(helper)
    and db.farms.get(exchange.farmer(at)) is some(host)
    and cover.obstacle(helper, host, visit) is none
}
