// An edit to a farm mustn't spoil a visit that's already agreed.
import calls
import ../share/periods { Day }
import ../share/plans { Side }
import ./cover
import ./state { Exchange, Farm, State }

// Saves a farmer's edit, or else refuses it, which undoes the whole change.
pub fn save_farm(edit db: State, id: Str, take farm: Farm, today: Day) {
  db.farms.put(id, farm)
  if not are_kept(db, id, today) {
    fail calls.invalid(
      "That change doesn't fit a visit that you've agreed to. First ask your partner to move it or call it off."
    )
  }
}

// Whether each of this farmer's agreed visits is over, or still suits both farms.
pub fn are_kept(db: State, farmer_id: Str, today: Day) -> Bool {
  db.exchanges_of(farmer_id).all(((_, exchange)) => {
    still_suits(db, exchange, :proposer, today) and still_suits(db, exchange, :partner, today)
  })
}

fn still_suits(db: State, exchange: Exchange, at: Side, today: Day) -> Bool {
  visit = exchange.terms.agreed_visit(at) else return true
  if visit.is_over(today) { return true }
  db.farms.get(exchange.farmer(at.other())) is some(helper)
    and db.farms.get(exchange.farmer(at)) is some(host)
    and cover.obstacle(helper, host, visit) is none
}
