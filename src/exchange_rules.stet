// How an exchange may change. `State.rules` asks these about each exchange that a change touches.
// They're written apart from booking.stet, which they check.
import ../share/periods { Day }
import ../share/plans { Side, Visit }
import ../share/terms { Status }
import ./cover
import ./state { Exchange, State }

// Only its two farmers change an exchange, each asks in their own name, and what's agreed changes
// only to what the other one has asked for.
pub fn has_consent(before: Exchange?, after: Exchange?, user_id: Str) -> Bool {
  exchange = after else return false
  side = exchange.side_of(user_id) else return false
  if before is some(was)
      and (was.proposer_id != exchange.proposer_id or was.partner_id != exchange.partner_id) {
    return false
  }

  open_request = before?.terms.request
  if exchange.terms.request is some(request) and request.by != side and open_request != request {
    return false
  }

  agreed = exchange.terms.agreed_plan()
  agreed == before?.terms.agreed_plan()
    or (open_request is some(asked) and asked.by != side and asked.plan == agreed)
}

// An exchange starts as a proposal and never goes back a step. Once it has ended, or both its
// visits are over, nothing in it changes.
pub fn only_moves_on(before: Exchange?, after: Exchange?, today: Day) -> Bool {
  status = after?.terms.status else return false
  was = before?.terms else return status is :proposed
  has_day_left = lasts_until(was.plan.at_proposer, today) or lasts_until(was.plan.at_partner, today)
  can_become(was.status, status) and (was.status is :proposed or has_day_left)
}

fn lasts_until(visit: Visit?, day: Day) -> Bool { visit is some(kept) and day <= kept.period.last }

table can_become(before: Status, after: Status) -> Bool {
  :proposed | :proposed or :agreed or :declined or :withdrawn => true
  :agreed   | :agreed or :called_off => true
  _         | _                      => false
}

pub fn leaves_past_alone(before: Exchange?, after: Exchange?, host: Side, today: Day) -> Bool {
  (was, visit) = (before?.terms.agreed_visit(host), after?.terms.agreed_visit(host))
  was == visit or (was?.has_begun(today) != true and visit?.has_begun(today) != true)
}

// A visit that's newly agreed is between approved farms, suits both, and clashes with no other.
pub fn can_be_kept(db: State, id: Str, before: Exchange?, after: Exchange?, at: Side) -> Bool {
  exchange = after else return true
  visit = exchange.terms.agreed_visit(at) else return true
  if before?.terms.agreed_visit(at) == visit { return true }

  db.approved_farm(exchange.farmer(at.other())) is some(helper)
    and db.approved_farm(exchange.farmer(at)) is some(host)
    and cover.obstacle(helper, host, visit) is none
    and db.is_free(exchange.proposer_id, visit.period, apart_from: id)
    and db.is_free(exchange.partner_id, visit.period, apart_from: id)
}
