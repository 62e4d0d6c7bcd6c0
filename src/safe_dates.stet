// Steps toward the proofs of guarantees.stet, which add no rule of their own. A guarantee is about
// all the saved rows, and each function here is its share for one exchange. `booking.refusal`
// claims them, so that the proof of a mutation needn't work them out from that code again.
import ../share/plans { Side }
import ../share/schedules { Schedule }
import ./cover
import ./fairness { has_no_visit }
import ./guarantees { every_visit_is_sound, farmers_take_turns, takes_turns }
import ./state { Exchange, State }
import ./true_debts { is_within_debt }

// `wanted` has the dates that the exchange would be left with, and is none if it's called off.
pub spec fn is_safe(db: State, id: Str, exchange: Exchange, wanted: Schedule?, today: Int) -> Bool {
  keeps_the_past(exchange, wanted, today)
    and if wanted is some(dates) {
      keeps_turns(db, id, exchange, dates, today) and every host: Side {
        takes_no_booked_day(db, id, exchange, dates, host)
          and is_kept_or_sound(db, exchange, dates, host)
          and pays_back_once(db, exchange, dates, host, today)
      }
    }
}

// For `past_is_kept`: no day that has come is added or taken away.
spec fn keeps_the_past(exchange: Exchange, wanted: Schedule?, today: Int) -> Bool {
  every host: Side {
    every day: Int {
      day > today
        or (wanted?.milkings_on(host, day) else 0)
          == (exchange.terms.agreed_schedule()?.milkings_on(host, day) else 0)
    }
  }
}

// For `farmers_take_turns`: the two visits share no day.
spec fn keeps_turns(db: State, id: Str, exchange: Exchange, wanted: Schedule, today: Int) -> Bool {
  if db.exchanges.row(id) == exchange
      and every_visit_is_sound(db, today)
      and farmers_take_turns(db) {
    takes_turns(wanted)
  } else {
    true
  }
}

// For `nobody_is_booked_twice`, by way of `exchanges.settle`: a visit only keeps days that it had,
// or else is on days that both farmers have free.
pub spec fn takes_no_booked_day(
  db: State,
  id: Text,
  exchange: Exchange,
  wanted: Schedule,
  host: Side,
) -> Bool {
  visit = wanted.at(host) else return true
  exchange.terms.agreed_visit(host)?.period.contains(visit.period) == true
    or (has_no_visit(db, exchange.proposer_id, visit.period, some(id))
      and has_no_visit(db, exchange.partner_id, visit.period, some(id)))
}

// For `every_visit_is_sound`: a visit keeps to days that it had, or else suits both farms.
spec fn is_kept_or_sound(db: State, exchange: Exchange, wanted: Schedule, at: Side) -> Bool {
  visit = wanted.at(at) else return true
  (exchange.terms.agreed_visit(at) is some(agreed)
      and agreed.period.contains(visit.period)
      and agreed.milkings_per_day == visit.milkings_per_day)
    or (db.farms.row(exchange.farmer(at.other())) is some(helper)
      and db.farms.row(exchange.farmer(at)) is some(host)
      and cover.is_sound(helper, host, visit))
}

// For `nobody_pays_twice`: a payback is within the debt when it's agreed, and never grows
// afterward.
spec fn pays_back_once(
  db: State,
  exchange: Exchange,
  wanted: Schedule,
  host: Side,
  today: Int,
) -> Bool {
  visit = wanted.at(host) else return true
  not wanted.is_payback or match exchange.terms.status {
    :agreed => exchange.terms.schedule.is_payback
      and visit.period.days() <= exchange.terms.schedule.days_at(host)
    :proposed =>
      is_within_debt(db, exchange.farmer(host.other()), exchange.farmer(host), visit, today)
    else => true
  }
}
