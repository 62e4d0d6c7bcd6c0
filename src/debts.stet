// The milkings that two farmers owe each other, and the days on which they could be paid back.
import server/backend { Now, User }
import ../share/openings { Opening }
import ../share/periods { Day }
import ../share/plans
import ./access
import ./calendar
import ./cover
import ./farms { FarmCard }
import ./matching
import ./state { State }

// `owed` is what the partner owes the reader, and is negative if the reader owes them.
pub data Debt { partner: FarmCard, owed: Int }

// The caller's debts that aren't zero, whichever way they go.
export query mine(user: User, db: State, now: Now) -> List<Debt> {
  today = calendar.today(now)
  var partner_ids = List<Text>()
  for (_, exchange) in db.exchanges_of(user.id) {
    side = exchange.side_of(user.id) else panic("it's one of theirs")
    partner_id = exchange.farmer(side.other())
    if exchange.terms.counts_toward_debt(today) and not partner_ids.has(partner_id) {
      partner_ids.push(partner_id)
    }
  }

  partner_ids.filter_map(id => {
    owed = db.owed_to(user.id, by: id, today)
    if owed == 0 { return none }
    partner = db.farms.get(id) else panic("a farm is never removed")
    some(Debt { partner: farms.card(db, id, partner, today), owed })
  })
}

pub type Room = open(Opening) | nothing_owed | not_approved | too_small | unknown_parlor | no_dates

pub data PaybackOffer { debt: Debt, room: Room, open_proposal: Text? }

export query payback_offer(user: User, db: State, now: Now, partner_id: Text) -> PaybackOffer {
  today = calendar.today(now)
  partner = access.partner_farm(db, user.id, partner_id)
  owed = db.owed_to(user.id, by: partner_id, today)
  PaybackOffer {
    debt: Debt { partner: farms.card(db, partner_id, partner, today), owed },
    room: if owed > 0 {
      room_to_pay(db, user.id, partner_id, owed, today)
    } else {
      room_to_pay(db, partner_id, user.id, -owed, today)
    },
    open_proposal: db.open_proposal(user.id, partner_id),
  }
}

fn room_to_pay(db: State, host_id: Str, helper_id: Str, owed: Int, today: Day) -> Room {
  if owed == 0 { return :nothing_owed }
  (some(host), some(helper)) =
    (db.approved_farm(host_id), db.approved_farm(helper_id)) else return :not_approved
  if plans.payback_days(owed, host.profile.milkings_per_day) == 0 { return :too_small }
  if not cover.knows_parlor(helper, host) { return :unknown_parlor }
  opening = matching.openings_between(db, host_id, helper_id, today).at_proposer
  if opening.windows.is_empty() { :no_dates } else { :open(opening) }
}
