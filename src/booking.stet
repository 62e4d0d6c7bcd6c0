// Whether two farmers can agree to a change, and if not, how to tell them why.
import calls { CallError }
import ../share/periods { Day }
import ../share/plans { Payback, Side, Visit }
import ../share/schedules { Cut, Schedule }
import ../share/terms { Change, MissedCount, Terms }
import ./booking_proofs { keeps_guarantees, keeps_rules }
import ./cover { Obstacle }
import ./fairness { can_visit, is_fair_count, is_fair_cut, is_fair_proposal }
import ./guarantees { dry_periods_are_apart }
import ./state { Exchange, State }
import ./true_debts { is_within_debt }

// Returns why the exchange can't have this change, worded for the farmer on the `reader`'s side.
pub fn refusal(
  db: State,
  id: Str,
  exchange: Exchange,
  change: Change,
  reader: Side,
  today: Day,
) -> CallError? {
  claim if result is none {
    keeps_rules(db, id, exchange, change, :proposer, today)
      and keeps_rules(db, id, exchange, change, :partner, today)
  }

  claim if result is none and exchange.terms.dates_after(change) is some(dates) {
    keeps_guarantees(db, id, exchange, dates, today)
  }

  match change {
    :propose(dates) | :move(dates) => dates_refusal(db, id, exchange, dates, reader, today)
    :call_off => call_off_refusal(exchange.terms, today)
    :cut(cut, kept) => cut_refusal(exchange.terms, cut, kept, today)
    :record(count) => missed_refusal(exchange.terms, count, today)
  }
}

// ## Proposals and moves

fn dates_refusal(
  db: State,
  id: Str,
  exchange: Exchange,
  dates: Schedule,
  reader: Side,
  today: Day,
) -> CallError? {
  claim if dry_periods_are_apart(db) and exchange.terms.status == :proposed {
    (result is none) == is_fair_proposal(db, exchange, dates, today, some(id))
  }

  if dates.is_payback != exchange.terms.schedule.is_payback {
    return calls.invalid("A payback has one visit, and any other exchange has two.")
  }

  length_refusal(exchange.terms.agreed_schedule(), dates)
    else payback_refusal(db, exchange, dates, today)
    else visit_refusal(db, id, exchange, :proposer, dates.at_proposer, reader, today)
    else visit_refusal(db, id, exchange, :partner, dates.at_partner, reader, today)
}

// A payback needn't balance, and nor does a schedule that says it's cut, so their lengths have to
// be the agreed ones.
fn length_refusal(agreed: Schedule?, wanted: Schedule) -> CallError? {
  if agreed is some(kept) and (kept.is_cut or kept.is_payback) {
    if wanted.is_cut == kept.is_cut
        and wanted.days_at(:proposer) == kept.days_at(:proposer)
        and wanted.days_at(:partner) == kept.days_at(:partner) {
      return none
    }

    if kept.is_payback {
      return calls.invalid("A payback that's moved has to keep its length.")
    }

    return calls.invalid("Days have been given up, so a visit that's moved has to keep its length.")
  }

  if wanted.is_cut { calls.invalid("The two visits don't balance.") } else { none }
}

// Once it's agreed, a payback stands even if the debt changes.
fn payback_refusal(db: State, exchange: Exchange, dates: Schedule, today: Day) -> CallError? {
  if exchange.terms.status is not :proposed { return none }
  debt_refusal(db, exchange, try dates.as_payback(), today)
}

fn debt_refusal(db: State, exchange: Exchange, payback: Payback, today: Day) -> CallError? {
  claim (result is none) == is_within_debt(
    db,
    exchange.farmer(payback.host.other()),
    exchange.farmer(payback.host),
    payback.visit,
    today,
  )

  Payback { host, visit } = payback
  owed = db.owed_to(exchange.farmer(host), by: exchange.farmer(host.other()), today)
  most_days = plans.payback_days(owed, visit.milkings_per_day)
  if visit.period.days() <= most_days { return none }

  if owed == 0 {
    return calls.invalid("Neither of you owes the other any milkings.")
  }

  if owed < 0 {
    return calls.invalid("Only the farmer who owes milkings can pay them back.")
  }

  if most_days == 0 {
    return calls.invalid("The debt is too small for a whole day of payback.")
  }

  calls.invalid("That payback is longer than the debt now allows.")
}

fn visit_refusal(
  db: State,
  id: Str,
  exchange: Exchange,
  at: Side,
  wanted: Visit?,
  reader: Side,
  today: Day,
) -> CallError? {
  claim if dry_periods_are_apart(db)
      and exchange.terms.status == :proposed
      and wanted is some(dates) {
    (result is none)
      == can_visit(db, exchange.farmer(at.other()), exchange.farmer(at), dates, today, some(id))
  }

  visit = wanted else return none
  if exchange.terms.agreed_visit(at) is some(agreed) {
    if agreed == visit { return none }
    if agreed.has_begun(today) {
      return calls.invalid("A visit that has begun can't be moved.")
    }
  }

  if visit.has_begun(today) { return calls.invalid("A visit can't start before tomorrow.") }

  (helper_id, host_id) = (exchange.farmer(at.other()), exchange.farmer(at))
  (some(helper), some(host)) = (db.approved_farm(helper_id), db.approved_farm(host_id))
    else return calls.invalid("Both farms have to be approved by an adviser first.")
  if cover.obstacle(helper, host, visit) is some(found) {
    return explain(found, is_host: at == reader)
  }

  if not db.is_free(exchange.farmer(reader), visit.period, apart_from: id) {
    return calls.invalid("You have another visit agreed on some of those days.")
  }

  if not db.is_free(exchange.farmer(reader.other()), visit.period, apart_from: id) {
    return calls.invalid("Your partner isn't free on all of those days.")
  }

  none
}

pub fn explain(obstacle: Obstacle, is_host: Bool) -> CallError {
  match obstacle {
    :unknown_parlor if is_host => calls.invalid("Your partner can't run your kind of parlor.")
    :unknown_parlor => calls.invalid("Your partner's parlor isn't one that you can run.")
    :helper_in_milk if is_host =>
      calls.invalid("Your vacation has to fall within your partner's dry period.")
    :helper_in_milk => calls.invalid("You can only go away during your own dry period.")
    :host_dry if is_host => calls.invalid("Your own herd is dry for some of your vacation.")
    :host_dry => calls.invalid("Your partner's herd is dry for some of your visit.")
    :other_milkings =>
      calls.invalid("A farm's milkings per day have changed, so choose the dates again.")
  }
}

// ## Giving up days

fn call_off_refusal(terms: Terms, today: Day) -> CallError? {
  if terms.status is :proposed {
    return calls.invalid("Nothing is agreed yet, so there's nothing to call off.")
  }

  if not terms.schedule.has_begun(today) { return none }
  calls.invalid("An exchange can't be called off once a visit has begun.")
}

// Giving up days asks nothing new of either farm, so only the date matters.
fn cut_refusal(terms: Terms, cut: Cut, kept: Schedule, today: Day) -> CallError? {
  // The agreed dates can't change while a request is open.
  require terms.status == :agreed and terms.schedule.after(cut) == kept

  claim (result is none) == is_fair_cut(terms, kept, today)

  agreed = terms.schedule
  if not agreed.has_begun(today) {
    return calls.invalid("Until a visit has begun, an exchange can only be moved or called off.")
  }

  match cut {
    :drop(host) if agreed.at(host)?.has_begun(today) == true =>
      calls.invalid("The visit has begun, so it can't be dropped.")
    :end_on(host, _) if agreed.at(host)?.has_begun(today) != true =>
      calls.invalid("Only the visit that's under way can be cut short.")
    :end_on(_, last) if last < today => calls.invalid("The new last day has passed.")
    else => none
  }
}

// ## Missed milkings

// Returns why this count can't be recorded. Nothing about either farm matters.
fn missed_refusal(terms: Terms, count: MissedCount, today: Day) -> CallError? {
  claim (result is none) == is_fair_count(terms, count, today)

  visit = terms.agreed_visit(count.host) else return calls.invalid("That visit isn't agreed.")
  if not visit.is_over(today) {
    return calls.invalid("Missed milkings can only be recorded once the visit has ended.")
  }

  if count.milkings > visit.milkings() {
    return calls.invalid("That's more milkings than the visit had.")
  }

  if count.milkings == terms.missed.at(count.host) {
    return calls.invalid("That's the number that's already recorded.")
  }

  none
}
