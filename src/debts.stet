// The milkings that two farmers owe each other, and the days on which they could be paid back.
import server/backend { Now, User }
import ../share/openings { Opening }
import ../share/periods { Day }
import ../share/plans { Visit }
import ./access
import ./calendar
import ./cover
import ./fairness { is_fair_payback }
import ./guarantees { dry_periods_are_apart }
import ./farms { FarmCard }
import ./matching
import ./state { Exchange, State }
import ./true_debts { difference, truly_owed }

// `owed` is what the partner owes the reader, and is negative if the reader owes them.
pub data Debt { partner: FarmCard, owed: Int }

// The caller's debts that aren't zero, whichever way they go.
export query mine(user: User, db: State, now: Now) -> List<Debt> {
  claim succeeds and every it in result {
    it.owed != 0 and it.owed == truly_owed(db, user.id, it.partner.id, calendar.today(now))
  }

  claim succeeds and every id: Text {
    if truly_owed(db, user.id, id, calendar.today(now)) != 0 {
      any it in result { it.partner.id == id }
    }
  }

  today = calendar.today(now)
  counted = db.counted_exchanges(user.id, today)
  partner_ids = partners_in(counted, user.id)
  prove every id: Text {
    partner_ids.has(id) or truly_owed(db, user.id, id, today) == 0
  } by {
    if not partner_ids.has(id) {
      sum_bounds(counted, row => difference(row.1, user.id, id, today), 0, 0)
    }
  }

  partner_ids.filter_map(id => {
    owed = counted.sum(((_, exchange)) => exchange.owed_to(user.id, by: id, today))
    if owed == 0 { return none }
    partner = db.farms.get(id) else panic("a farm is never removed")
    some(Debt { partner: farms.card(db, id, partner, today), owed })
  })
}

// The other farmer in each of these exchanges, once.
fn partners_in(own: [(Text, Exchange)], farmer_id: Str) -> List<Text> {
  claim every it in own {
    if it.1.side_of(farmer_id) is some(side) { result.has(it.1.farmer(side.other())) }
  }

  var ids = List<Text>()
  for (_, exchange) in own {
    side = exchange.side_of(farmer_id) else panic("it's one of theirs")
    id = exchange.farmer(side.other())
    if not ids.has(id) { ids.push(id) }
  }

  ids
}

pub type Room = open(Opening) | nothing_owed | not_approved | too_small | unknown_parlor | no_dates

pub spec fn Room.offers(self, visit: Visit, owed: Int) -> Bool {
  self is :open(opening)
    and opening.offers(visit)
    and visit.period.days() <= plans.payback_days(owed, opening.milkings_per_day)
}

pub data PaybackOffer { debt: Debt, room: Room, open_proposal: Text? }

export query payback_offer(user: User, db: State, now: Now, partner_id: Text) -> PaybackOffer {
  claim if succeeds {
    result.debt.owed == truly_owed(db, user.id, partner_id, calendar.today(now))
  }

  // The days that it offers are exactly the fair ones, and are at the farm that's owed.
  claim if succeeds and dry_periods_are_apart(db) {
    every visit: Visit {
      is_fair_payback(db, partner_id, user.id, visit, calendar.today(now), none)
          == result.room.offers(visit, result.debt.owed)
        and is_fair_payback(db, user.id, partner_id, visit, calendar.today(now), none)
          == result.room.offers(visit, -result.debt.owed)
    }
  }

  today = calendar.today(now)
  partner = access.partner_farm(db, user.id, partner_id)
  owed = db.owed_to(user.id, by: partner_id, today)
  proof true_debts.both_see_the_same(db, user.id, partner_id, today)
  PaybackOffer {
    debt: Debt { partner: farms.card(db, partner_id, partner, today), owed },
    room: if owed > 0 {
      room_to_pay(db, user.id, partner_id, owed, today)
    } else {
      room_to_pay(db, partner_id, user.id, -owed, today)
    },
    open_proposal: db.open_proposal(user.id, partner_id),
  }
}

fn room_to_pay(db: State, host_id: Str, helper_id: Str, owed: Int, today: Day) -> Room {
  proved require host_id != helper_id and owed == truly_owed(db, host_id, helper_id, today) >= 0

  claim if dry_periods_are_apart(db) {
    every visit: Visit {
      result.offers(visit, owed) == is_fair_payback(db, helper_id, host_id, visit, today, none)
    }
  }

  if owed == 0 { return :nothing_owed }
  (some(host), some(helper)) =
    (db.approved_farm(host_id), db.approved_farm(helper_id)) else return :not_approved
  if plans.payback_days(owed, host.profile.milkings_per_day) == 0 { return :too_small }
  if not cover.knows_parlor(helper, host) { return :unknown_parlor }
  opening = matching.openings_between(db, host_id, helper_id, today).at_proposer
  if opening.windows.is_empty() { :no_dates } else { :open(opening) }
}
