// Steps in the proof of `State.rules`, which add no rule of their own. `booking.refusal` claims
// them of any change that it allows, so that the proof for `exchanges.accept` needn't work them out
// from all the checks in booking.stet. That proof runs out of time without `keeps_rules` or
// `pays_back_once`.
import ../share/periods { Day }
import ../share/plans { Side }
import ../share/schedules { Schedule }
import ../share/terms { Change }
import ./exchange_rules
import ./fairness { has_no_visit }
import ./guarantees { every_visit_is_sound, farmers_take_turns, takes_turns }
import ./state { Exchange, State }
import ./true_debts { is_within_debt }

// For the rules on past days, on visits that can be kept, and on missed milkings, and through the
// last of those, for `nobody_is_docked_alone`. Only claims call it, but that proof fails if it's a
// spec function.
pub fn keeps_rules(
  db: State,
  id: Str,
  was: Exchange,
  change: Change,
  host: Side,
  today: Day,
) -> Bool {
  changed = Exchange { ..was, terms: was.terms.after(change) }
  exchange_rules.leaves_past_alone(was, changed, host, today)
    and exchange_rules.can_be_kept(db, id, was, changed, host)
    and exchange_rules.could_be_missed(was, changed, host, today)
}

// Each part of this is one exchange's share of a guarantee in guarantees.stet.
pub spec fn keeps_guarantees(
  db: State,
  id: Str,
  exchange: Exchange,
  dates: Schedule,
  today: Int,
) -> Bool {
  keeps_turns(db, id, exchange, dates, today) and every host: Side {
    takes_no_booked_day(db, id, exchange, dates, host)
      and pays_back_once(db, exchange, dates, host, today)
  }
}

// For `farmers_take_turns`: the two visits share no day.
spec fn keeps_turns(db: State, id: Str, exchange: Exchange, wanted: Schedule, today: Int) -> Bool {
  if db.exchanges.row(id) == exchange
      and every_visit_is_sound(db, today)
      and farmers_take_turns(db) {
    takes_turns(wanted)
  } else {
    true
  }
}

// For `nobody_is_booked_twice`, by way of `exchanges.settle`: a visit only keeps days that it had,
// or else is on days that both farmers have free.
pub spec fn takes_no_booked_day(
  db: State,
  id: Text,
  exchange: Exchange,
  wanted: Schedule,
  host: Side,
) -> Bool {
  visit = wanted.at(host) else return true
  exchange.terms.agreed_visit(host)?.period.contains(visit.period) == true
    or (has_no_visit(db, exchange.proposer_id, visit.period, some(id))
      and has_no_visit(db, exchange.partner_id, visit.period, some(id)))
}

// For `nobody_pays_twice`: a payback is within the debt when it's agreed, and never grows
// afterward.
spec fn pays_back_once(
  db: State,
  exchange: Exchange,
  wanted: Schedule,
  host: Side,
  today: Int,
) -> Bool {
  visit = wanted.at(host) else return true
  not wanted.is_payback or match exchange.terms.status {
    :agreed => exchange.terms.schedule.is_payback
      and visit.period.days() <= exchange.terms.schedule.days_at(host)
    :proposed =>
      is_within_debt(db, exchange.farmer(host.other()), exchange.farmer(host), visit, today)
    else => true
  }
}
