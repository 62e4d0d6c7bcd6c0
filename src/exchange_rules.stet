// How an exchange may change. `State.rules` asks these about each exchange that a change touches.
// They're written apart from booking.stet, which they check.
import ../share/periods { Day }
import ../share/plans { Side, Visit }
import ../share/schedules { Schedule }
import ../share/terms { Change, MissedCount, Status, Terms }
import ./cover
import ./state { Exchange, State }

// Only its two farmers change an exchange, each asks in their own name, and what's agreed changes
// only to what the other one has asked for. If that one was disabled, it can also just lose days.
pub fn has_consent(db: State, before: Exchange?, after: Exchange?, user_id: Str) -> Bool {
  exchange = after else return false
  side = exchange.side_of(user_id) else return false
  if before is some(was)
      and (was.proposer_id != exchange.proposer_id or was.partner_id != exchange.partner_id) {
    return false
  }

  open_request = before?.terms.request
  if exchange.terms.request is some(request) and request.by != side and open_request != request {
    return false
  }

  agreed = exchange.terms.agreed_schedule()
  agreed == before?.terms.agreed_schedule()
    or (open_request is some(asked) and asked.by != side and asks_for(asked.change, agreed))
    or (db.farms.get(exchange.farmer(side.other()))?.review == :closed
      and before?.terms.agreed_schedule() is some(standing)
      and (agreed is none or (agreed is some(kept) and only_gives_up_days(standing, kept))))
}

fn asks_for(change: Change, agreed: Schedule?) -> Bool {
  match change {
    :propose(dates) | :move(dates) | :cut(_, dates) => agreed == dates
    :call_off => agreed is none
    :record(_) => false
  }
}

// A count of missed milkings changes only to what the other farmer has asked for.
pub fn has_consent_to_miss(before: Exchange?, after: Exchange?, host: Side, user_id: Str) -> Bool {
  milkings = after?.terms.missed.at(host) else return false
  milkings == (before?.terms.missed.at(host) else 0)
    or (before is some(was)
      and was.terms.request is some(asked)
      and was.side_of(user_id) == asked.by.other()
      and asked.change == :record(MissedCount { host, milkings }))
}

// A new count is for an agreed visit that has ended, fits in it, and comes with no other change.
pub fn could_be_missed(before: Exchange?, after: Exchange?, host: Side, today: Day) -> Bool {
  terms = after?.terms else return true
  if terms.missed.at(host) == (before?.terms.missed.at(host) else 0) { return true }
  terms.agreed_visit(host) is some(visit)
    and visit.period.last < today
    and terms.missed.at(host) <= visit.milkings()
    and terms.agreed_schedule() == before?.terms.agreed_schedule()
}

// An exchange starts as a proposal and never goes back a step. Once it has ended, nothing in it
// changes, and once its visits are over, nothing but its missed milkings and requests about them.
pub fn only_moves_on(before: Exchange?, after: Exchange?, today: Day) -> Bool {
  status = after?.terms.status else return false
  was = before?.terms else return status is :proposed
  has_day_left =
    lasts_until(was.schedule.at_proposer, today) or lasts_until(was.schedule.at_partner, today)
  can_become(was.status, status)
    and (was.status is :proposed or has_day_left or is_only_about_missed(was, after?.terms))
}

fn is_only_about_missed(before: Terms, after: Terms?) -> Bool {
  terms = after else return false
  request = if terms.request is none { before.request } else { terms.request }
  terms.status == before.status
    and terms.schedule == before.schedule
    and request?.change is some(:record(_))
}

fn lasts_until(visit: Visit?, day: Day) -> Bool { visit is some(kept) and day <= kept.period.last }

table can_become(before: Status, after: Status) -> Bool {
  :proposed | :proposed or :agreed or :declined or :withdrawn => true
  :agreed   | :agreed or :called_off => true
  _         | _                      => false
}

pub fn leaves_past_alone(before: Exchange?, after: Exchange?, host: Side, today: Day) -> Bool {
  (was, visit) = (before?.terms.agreed_visit(host), after?.terms.agreed_visit(host))
  was == visit
    or (was?.has_begun(today) != true and visit?.has_begun(today) != true)
    or (is_start_of(visit, was) and lasts_until(visit, today))
}

// Whether a visit is the same as another, but for any days that are missing from its end.
fn is_start_of(part: Visit?, whole: Visit?) -> Bool {
  kept = part else return true
  whole is some(visit)
    and kept.milkings_per_day == visit.milkings_per_day
    and kept.period.first == visit.period.first
    and kept.period.last <= visit.period.last
}

fn only_gives_up_days(before: Schedule, after: Schedule) -> Bool {
  is_start_of(after.at_proposer, before.at_proposer)
    and is_start_of(after.at_partner, before.at_partner)
}

// A schedule's type makes it balance unless it's cut. It's only cut once a visit has begun, and
// from then on a visit that's moved keeps its length. So does a payback's, once it's agreed.
pub fn stays_in_balance(before: Exchange?, after: Exchange?, today: Day) -> Bool {
  if before is some(earlier)
      and after?.terms.schedule.is_payback != earlier.terms.schedule.is_payback {
    return false
  }

  schedule = after?.terms.agreed_schedule() else return true
  was = before?.terms.agreed_schedule() else return not schedule.is_cut
  keeps_lengths = schedule.days_at(:proposer) == was.days_at(:proposer)
    and schedule.days_at(:partner) == was.days_at(:partner)
  if not schedule.is_cut {
    return not was.is_cut and (keeps_lengths or not schedule.is_payback)
  }

  (was.has_begun(today) and only_gives_up_days(was, schedule)) or (was.is_cut and keeps_lengths)
}

// A payback that's newly agreed is for a host who's owed it, to within less than half a day.
// `db` is from before the change.
pub fn is_owed(db: State, before: Exchange?, after: Exchange?, host: Side, today: Day) -> Bool {
  exchange = after else return true
  visit = exchange.terms.agreed_visit(host) else return true
  if not exchange.terms.schedule.is_payback or before?.terms.status == :agreed { return true }
  owed = db.owed_to(exchange.farmer(host), by: exchange.farmer(host.other()), today)
  2 * (visit.milkings() - owed) < visit.milkings_per_day
}

// A visit that's newly agreed is between approved farms, suits both, and clashes with no other.
pub fn can_be_kept(db: State, id: Str, before: Exchange?, after: Exchange?, at: Side) -> Bool {
  exchange = after else return true
  visit = exchange.terms.agreed_visit(at) else return true
  was = before?.terms.agreed_visit(at)
  if was == visit or (exchange.terms.schedule.is_cut and is_start_of(visit, was)) { return true }

  db.approved_farm(exchange.farmer(at.other())) is some(helper)
    and db.approved_farm(exchange.farmer(at)) is some(host)
    and cover.obstacle(helper, host, visit) is none
    and db.is_free(exchange.proposer_id, visit.period, apart_from: id)
    and db.is_free(exchange.partner_id, visit.period, apart_from: id)
}
