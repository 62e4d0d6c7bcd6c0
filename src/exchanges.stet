// A farmer's exchanges. Every step is a request by one farmer, which the other then answers, unless
// they're disabled.
import calls { Seen }
import server/backend { Now, Tx, User }
import ../share/periods { Day }
import ../share/plans { Payback, Plan, Side }
import ../share/schedules { Schedule }
import ../share/terms { Change, MissedCount, Request, Terms }
import ./access
import ./allowance
import ./booking
import ./booking_proofs { takes_no_booked_day }
import ./calendar
import ./fairness {
  are_negotiating, is_fair, is_fair_count, is_fair_cut, is_fair_payback, is_fair_proposal,
}
import ./farms { FarmCard }
import ./guarantees { dry_periods_are_apart, nobody_is_booked_twice, sent_on }
import ./state { Event, Exchange, State }
import ./threads

// `side` is the reader's, and `obstacle` says why the open request can no longer be accepted.
pub data OwnExchange {
  key id: Text,
  side: Side,
  partner: FarmCard,
  is_partner_approved: Bool,
  is_partner_disabled: Bool,
  terms: Terms,
  obstacle: Text?,
}

export query mine(user: User, db: State, now: Now) -> List<OwnExchange> {
  db.exchanges_of(user.id).map(((id, _)) => shown(db, user.id, id, calendar.today(now)))
}

export query one(user: User, db: State, now: Now, id: Text) -> OwnExchange {
  shown(db, user.id, id, calendar.today(now))
}

fn shown(db: State, user_id: Str, id: Str, today: Day) -> OwnExchange {
  (exchange, side) = access.exchange(db, user_id, id)
  partner_id = exchange.farmer(side.other())
  partner = db.farms.get(partner_id) else panic("a farm is never removed")
  refusal = if exchange.terms.request is some(request) {
    booking.refusal(db, id, exchange, request.change, side, today)
  } else {
    none
  }

  OwnExchange {
    id,
    side,
    partner: farms.card(db, partner_id, partner, today),
    is_partner_approved: partner.review is :approved,
    is_partner_disabled: exchange.terms.is_open(today)
      and access.is_partner_disabled(db, exchange, side),
    terms: exchange.terms,
    obstacle: refusal?.message,
  }
}

// Returns the new exchange's id.
export mutation propose(edit db: State, edit tx: Tx, partner_id: Text, plan: Plan) -> Text {
  claim if dry_periods_are_apart(old db) {
    succeeds
      == (is_fair(old db, tx.user_id, partner_id, plan, calendar.today(tx.now), none)
        and not are_negotiating(old db, tx.user_id, partner_id)
        and sent_on(old db, tx.user_id, calendar.today(tx.now)) < 100)
  }

  make_proposal(edit db, edit tx, partner_id, schedules.of(plan))
}

// Returns the new exchange's id. The caller is its proposer, whichever of the two owes.
export mutation propose_payback(
  edit db: State,
  edit tx: Tx,
  partner_id: Text,
  payback: Payback,
) -> Text {
  spec host_id = if payback.host is :proposer { (old tx).user_id } else { partner_id }
  spec helper_id = if payback.host is :proposer { partner_id } else { (old tx).user_id }
  claim if dry_periods_are_apart(old db) {
    succeeds
      == (is_fair_payback(old db, helper_id, host_id, payback.visit, calendar.today(tx.now), none)
        and not are_negotiating(old db, tx.user_id, partner_id)
        and sent_on(old db, tx.user_id, calendar.today(tx.now)) < 100)
  }

  make_proposal(edit db, edit tx, partner_id, schedules.of_payback(payback))
}

fn make_proposal(edit db: State, edit tx: Tx, partner_id: Text, dates: Schedule) -> Text {
  _ = access.pair(db, tx.user_id, partner_id)
  if db.open_proposal(tx.user_id, partner_id) is not none {
    fail calls.invalid("There's already a proposal between your two farms. Settle that one first.")
  }

  id = tx.new_id()
  proposal = Terms {
    status: :proposed,
    schedule: dates,
    request: Request { by: :proposer, change: :propose(dates) },
  }

  exchange = Exchange { proposer_id: tx.user_id, partner_id, terms: proposal }
  check(db, tx, id, exchange, :propose(dates), :proposer)
  allowance.spend(edit db, tx)
  db.exchanges.insert(id, exchange)
  threads.record(edit db, edit tx, id, :asked(dates))
  id
}

// Asks for other dates, for what a cut would leave, or with none, to call the exchange off.
export mutation ask(edit db: State, edit tx: Tx, id: Text, seen: Seen<Terms>, wanted: Schedule?) {
  // Either farmer can ask for a fair cut, whatever has become of their farms.
  claim if (old db).exchanges.row(id) is some(was)
      and was.terms == seen.value
      and was.side_of(tx.user_id) is some(by)
      and is_fair_cut(was.terms, wanted, calendar.today(tx.now))
      and sent_on(old db, tx.user_id, calendar.today(tx.now)) < 100 {
    succeeds
      and db.exchanges.row(id)?.terms.request is some(request)
      and request.by == by
      and request.change is :cut(cut, kept)
      and kept == wanted
      and was.terms.schedule.after(cut) == kept
  }

  (exchange, side) = as_seen(db, tx, id, seen)
  if wanted == exchange.terms.schedule {
    fail calls.invalid("Those are the dates that it already has.")
  }

  make_request(edit db, edit tx, id, exchange, side, exchange.terms.change_to(wanted))
}

// Asks to record how many of a visit's milkings were missed, even if the exchange is over.
export mutation ask_to_record(
  edit db: State,
  edit tx: Tx,
  id: Text,
  seen: Seen<Terms>,
  count: MissedCount,
) {
  claim if (old db).exchanges.row(id) is some(was)
      and was.terms == seen.value
      and was.side_of(tx.user_id) is some(by)
      and sent_on(old db, tx.user_id, calendar.today(tx.now)) < 100 {
    succeeds == is_fair_count(was.terms, count, calendar.today(tx.now))
      and if succeeds {
        db.exchanges.row(id)?.terms.request == Request { by, change: :record(count) }
      }
  }

  (exchange, side) = as_seen(db, tx, id, seen, even_if_over: true)
  make_request(edit db, edit tx, id, exchange, side, :record(count))
}

fn make_request(
  edit db: State,
  edit tx: Tx,
  id: Str,
  exchange: Exchange,
  by: Side,
  change: Change,
) {
  check(db, tx, id, exchange, change, by)
  allowance.spend(edit db, tx)
  db.exchanges.put(id, Exchange {
    ..exchange,
    terms: exchange.terms.with_request(Request { by, change }),
  })

  threads.record(edit db, edit tx, id, match change {
    :propose(dates) | :move(dates) => :asked(dates)
    :call_off => :asked(none)
    :cut(cut, kept) => :asked_to_cut(cut, kept)
    :record(count) => :asked_to_record(
      exchange.terms.schedule.at(count.host) else panic("it has been checked"),
      count.milkings,
    )
  })
}

// The farms may have changed since the request was made, so it's checked again.
export mutation accept(edit db: State, edit tx: Tx, id: Text, seen: Seen<Terms>) {
  spec today = calendar.today((old tx).now)

  // The farmer who was asked can accept a request while it's fair, and gets just what they saw.
  // That a fair move or calling off goes through is only tested.
  claim if (old db).exchanges.row(id) is some(was)
      and was.terms == seen.value
      and was.terms.request is some(request)
      and tx.user_id == was.farmer(request.by.other()) {
    match request.change {
      :propose(dates) | :move(dates) => if dry_periods_are_apart(old db)
          and is_fair_proposal(old db, was, dates, today, none) {
        succeeds and db.exchanges.row(id)?.terms.agreed_schedule() == dates
      }
      :cut(_, kept) => if is_fair_cut(was.terms, kept, today) {
        succeeds and db.exchanges.row(id)?.terms.agreed_schedule() == kept
      }
      :record(count) => if is_fair_count(was.terms, count, today) {
        succeeds and db.exchanges.row(id)?.terms.missed.at(count.host) == count.milkings
      }
      :call_off => true
    }
  }

  (exchange, side) = as_seen_to_answer(db, tx, id, seen)
  change = request_to_answer(exchange.terms, side).change
  check(db, tx, id, exchange, change, side)
  settle(edit db, id, exchange, change)
  threads.record(edit db, edit tx, id, :accepted)
}

// Makes a cut, or with no dates, calls the exchange off, without waiting for a partner who's
// disabled. It isn't part of `ask`, so that nobody does this when they only meant to ask.
export mutation give_up_alone(
  edit db: State,
  edit tx: Tx,
  id: Text,
  seen: Seen<Terms>,
  wanted: Schedule?,
) {
  spec today = calendar.today((old tx).now)
  claim if (old db).exchanges.row(id) is some(was)
      and was.terms == seen.value
      and was.side_of(tx.user_id) is some(by)
      and sent_on(old db, tx.user_id, today) < 100 {
    succeeds
      == ((old db).farms.row(was.farmer(by.other()))?.review == :closed
        and (is_fair_cut(was.terms, wanted, today)
          or (wanted is none and was.terms.agreed_schedule()?.has_begun(today) == false)))
  }

  claim if succeeds { db.exchanges.row(id)?.terms.agreed_schedule() == wanted }

  (exchange, side) = as_seen(db, tx, id, seen)
  if not access.is_partner_disabled(db, exchange, side) {
    fail calls.forbidden("Your partner can answer, so you have to ask them.")
  }

  change = exchange.terms.change_to(wanted)
  event: Event = match change {
    :call_off => :called_off_alone
    :cut(cut, kept) => :cut_alone(cut, kept)
    else => fail calls.forbidden("A visit can only be moved if you both agree.")
  }

  check(db, tx, id, exchange, change, side)
  allowance.spend(edit db, tx)
  settle(edit db, id, exchange, change)
  threads.record(edit db, edit tx, id, event)
}

export mutation decline(edit db: State, edit tx: Tx, id: Text, seen: Seen<Terms>) {
  (exchange, side) = as_seen_to_answer(db, tx, id, seen)
  _ = request_to_answer(exchange.terms, side)
  db.exchanges.put(id, Exchange { ..exchange, terms: exchange.terms.without_request(:declined) })
  threads.record(edit db, edit tx, id, :declined)
}

export mutation withdraw(edit db: State, edit tx: Tx, id: Text, seen: Seen<Terms>) {
  (exchange, side) = as_seen_to_answer(db, tx, id, seen)
  if exchange.terms.request?.by != side { fail calls.invalid("You have no request to withdraw.") }
  db.exchanges.put(id, Exchange { ..exchange, terms: exchange.terms.without_request(:withdrawn) })
  threads.record(edit db, edit tx, id, :withdrew)
}

// Returns the caller's exchange and their side of it, if it's as their screen shows it.
fn as_seen(
  db: State,
  tx: Tx,
  id: Str,
  seen: Seen<Terms>,
  even_if_over: Bool = false,
) -> (Exchange, Side) {
  (exchange, side) = if even_if_over {
    access.exchange(db, tx.user_id, id)
  } else {
    access.open_exchange(db, tx.user_id, id, calendar.today(tx.now))
  }

  seen.check_unchanged(exchange.terms)
  (exchange, side)
}

fn as_seen_to_answer(db: State, tx: Tx, id: Str, seen: Seen<Terms>) -> (Exchange, Side) {
  as_seen(db, tx, id, seen, even_if_over: seen.value.asks_about_missed())
}

fn check(db: State, tx: Tx, id: Str, exchange: Exchange, change: Change, side: Side) {
  today = calendar.today(tx.now)
  if booking.refusal(db, id, exchange, change, side, today) is some(refusal) { fail refusal }
}

fn request_to_answer(current: Terms, side: Side) -> Request {
  request = current.request else fail calls.invalid("There's no request to answer.")
  if request.by == side {
    fail calls.forbidden("Only your partner can answer your request.")
  }

  request
}

fn settle(edit db: State, id: Str, exchange: Exchange, change: Change) {
  proved require db.exchanges.row(id) == exchange
  proved require if exchange.terms.dates_after(change) is some(dates) {
    takes_no_booked_day(db, id, exchange, dates, :proposer)
      and takes_no_booked_day(db, id, exchange, dates, :partner)
  }

  claim if nobody_is_booked_twice(old db) { nobody_is_booked_twice(db) }

  db.exchanges.put(id, Exchange { ..exchange, terms: exchange.terms.after(change) })
}
