// The milkings that two farmers owe each other.
import server/backend { Now, User }
import ./calendar
import ./farms { FarmCard }
import ./state { State }

// `owed` is what the partner owes the reader, and is negative if the reader owes them.
pub data Debt { partner: FarmCard, owed: Int }

// The caller's debts that aren't zero, whichever way they go.
export query mine(user: User, db: State, now: Now) -> List<Debt> {
  today = calendar.today(now)
  var partner_ids = List<Text>()
  for (_, exchange) in db.exchanges_of(user.id) {
    side = exchange.side_of(user.id) else panic("it's one of theirs")
    partner_id = exchange.farmer(side.other())
    if exchange.terms.counts_toward_debt(today) and not partner_ids.has(partner_id) {
      partner_ids.push(partner_id)
    }
  }

  partner_ids.filter_map(id => {
    owed = db.owed_to(user.id, by: id, today)
    if owed == 0 { return none }
    partner = db.farms.get(id) else panic("a farm is never removed")
    some(Debt { partner: farms.card(db, id, partner, today), owed })
  })
}
