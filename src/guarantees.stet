// What must never happen to a farmer, said of all the saved rows at once. These use none of the
// code's own checks, and `State.rules` proves that every change keeps them true.
import ../share/periods { Period }
import ../share/plans { Side, Visit }
import ../share/schedules { Schedule }
import ../share/terms { Change }
import ./cover
import ./state { Exchange, State }
import ./true_debts { is_within_debt }

// On each day of every agreed visit that hasn't ended, the helper's herd is dry, and there's a herd
// to milk in a parlor that they can run.
pub spec fn every_visit_is_sound(db: State, today: Int) -> Bool {
  every id: Text {
    if db.exchanges.row(id) is some(exchange) and exchange.terms.status == :agreed {
      is_sound(
        db, exchange.partner_id, exchange.proposer_id, exchange.terms.schedule.at_proposer, today,
      )
        and is_sound(
          db, exchange.proposer_id, exchange.partner_id, exchange.terms.schedule.at_partner, today,
        )
    }
  }
}

spec fn is_sound(db: State, helper_id: Str, host_id: Str, kept: Visit?, today: Int) -> Bool {
  visit = kept else return true
  visit.period.last < today
    or (db.farms.row(helper_id) is some(helper)
      and db.farms.row(host_id) is some(host)
      and cover.is_sound(helper, host, visit))
}

// While a helper has a day of an agreed visit left, its farm is in the department that it was in.
pub spec fn helpers_know_where_to_go(before: State, after: State, today: Int) -> Bool {
  every id: Text {
    every host: Side {
      if after.exchanges.row(id) is some(exchange)
          and exchange.terms.agreed_visit(host) is some(visit)
          and today <= visit.period.last
          and before.farms.row(exchange.farmer(host)) is some(farm) {
        after.farms.row(exchange.farmer(host))?.profile.department == farm.profile.department
      }
    }
  }
}

spec fn milkings_due(db: State, id: Str, host: Side, day: Int) -> Int {
  db.exchanges.row(id)?.terms.agreed_schedule()?.milkings_on(host, day) else 0
}

// Nobody loses the credit for a day that has come, or is given any for one.
pub spec fn past_is_kept(before: State, after: State, today: Int) -> Bool {
  every id: Text {
    every host: Side {
      every day: Int {
        if day <= today {
          milkings_due(after, id, host, day) == milkings_due(before, id, host, day)
        }
      }
    }
  }
}

// A day only changes to what the caller's partner asked for, except that one can be given up if
// that partner is disabled.
pub spec fn nobody_is_overruled(before: State, after: State, user_id: Str) -> Bool {
  every id: Text {
    every host: Side {
      every day: Int {
        milkings_due(after, id, host, day) == milkings_due(before, id, host, day)
          or (before.exchanges.row(id) is some(exchange)
            and exchange.side_of(user_id) is some(side)
            and ((exchange.terms.request is some(request)
                and request.by != side
                and asks_for(request.change, host, day, milkings_due(after, id, host, day)))
              or (before.farms.row(exchange.farmer(side.other()))?.review == :closed
                and milkings_due(after, id, host, day) == 0)))
      }
    }
  }
}

spec fn asks_for(change: Change, host: Side, day: Int, milkings: Int) -> Bool {
  match change {
    :propose(dates) | :move(dates) | :cut(_, dates) => dates.milkings_on(host, day) == milkings
    :call_off => milkings == 0
    :record(_) => false
  }
}

// Whoever comes to be due at a farm for a payback owed its farmer that much, counting every payback
// that they had agreed before. From then on it never grows, or turns round.
pub spec fn nobody_pays_twice(before: State, after: State, today: Int) -> Bool {
  every id: Text {
    every host: Side {
      if after.exchanges.row(id) is some(exchange)
          and exchange.terms.schedule.is_payback
          and exchange.terms.agreed_visit(host) is some(visit) {
        if before.exchanges.row(id)?.terms.agreed_schedule() is some(was) {
          was.is_payback and visit.period.days() <= was.days_at(host)
        } else {
          is_within_debt(before, exchange.farmer(host.other()), exchange.farmer(host), visit, today)
        }
      }
    }
  }
}

// A farmer only loses the credit for a milking, or gets it back, if one of the two asked and the
// other accepted, after the visit. The exchange keeps its dates and its status.
pub spec fn nobody_is_docked_alone(before: State, after: State, user_id: Str, today: Int) -> Bool {
  every id: Text {
    every host: Side {
      if after.exchanges.row(id)?.terms is some(terms)
          and terms.missed.at(host) != (before.exchanges.row(id)?.terms.missed.at(host) else 0) {
        before.exchanges.row(id) is some(was)
          and was.terms.request is some(request)
          and was.farmer(request.by.other()) == user_id
          and request.change is :record(count)
          and count.host == host
          and count.milkings == terms.missed.at(host)
          and terms.status == was.terms.status
          and terms.schedule == was.terms.schedule
          and terms.schedule.at(host)?.is_over(today) == true
          and terms.counted_at(host) >= 0
      }
    }
  }
}

// The two visits of one agreed exchange never share a day, even once they're over.
pub spec fn farmers_take_turns(db: State) -> Bool {
  every id: Text {
    if db.exchanges.row(id)?.terms is some(terms) and terms.status == :agreed {
      takes_turns(terms.schedule)
    }
  }
}

pub spec fn takes_turns(schedule: Schedule) -> Bool {
  not share_a_day(schedule.at_proposer?.period, schedule.at_partner?.period)
}

// Nor do the visits of two agreed exchanges that have a farmer in common.
pub spec fn nobody_is_booked_twice(db: State) -> Bool {
  every id: Text {
    every other_id: Text {
      if id != other_id
          and db.exchanges.row(id) is some(one)
          and db.exchanges.row(other_id) is some(other) {
        not clash(one, other)
      }
    }
  }
}

spec fn clash(one: Exchange, other: Exchange) -> Bool {
  one.terms.status == :agreed
    and other.terms.status == :agreed
    and (takes_part(other, one.proposer_id) or takes_part(other, one.partner_id))
    and (has_a_day_in(other.terms.schedule, one.terms.schedule.at_proposer?.period)
      or has_a_day_in(other.terms.schedule, one.terms.schedule.at_partner?.period))
}

pub spec fn takes_part(exchange: Exchange, farmer_id: Str) -> Bool {
  exchange.proposer_id == farmer_id or exchange.partner_id == farmer_id
}

pub spec fn has_a_day_in(schedule: Schedule, period: Period?) -> Bool {
  share_a_day(schedule.at_proposer?.period, period)
    or share_a_day(schedule.at_partner?.period, period)
}

spec fn share_a_day(one: Period?, other: Period?) -> Bool {
  one is some(a) and other is some(b) and max(a.first, b.first) <= min(a.last, b.last)
}

// If two dry periods touched, a visit that ran from one into the other would be refused.
pub spec fn dry_periods_are_apart(db: State) -> Bool {
  every id: Text {
    if db.farms.row(id) is some(farm) { cover.are_apart(farm.dry_periods) }
  }
}

// A change that adds to a thread either closes a request, or is one of the hundred that its farmer
// may make in a day. Each step adds to a thread, so this limits the exchanges too.
pub spec fn nobody_is_flooded(before: State, after: State, user_id: Str, today: Int) -> Bool {
  (every id: Text { sent_on(before, id, today) <= sent_on(after, id, today) })
    and every key: (Text, Text) {
      if before.threads.row(key) is none and after.threads.row(key) is not none {
        closes_request(before.exchanges.row(key.0), after.exchanges.row(key.0))
          or sent_on(before, user_id, today) < sent_on(after, user_id, today) <= 100
      }
    }
}

spec fn closes_request(before: Exchange?, after: Exchange?) -> Bool {
  before?.terms.request is not none and after?.terms.request is none
}

pub spec fn sent_on(db: State, farmer_id: Str, day: Int) -> Int {
  if db.daily_counts.row(farmer_id) is some(sent) and sent.day == day { sent.count } else { 0 }
}

pub proof fn hold_on_a_new_server(today: Int) {
  claim every_visit_is_sound(State {}, today) and nobody_is_booked_twice(State {})
  claim farmers_take_turns(State {}) and dry_periods_are_apart(State {})
}

pub proof fn hold_as_days_pass(db: State, today: Int, later: Int) {
  claim if today <= later and every_visit_is_sound(db, today) { every_visit_is_sound(db, later) }
}
