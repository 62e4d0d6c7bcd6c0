// Draws small calendars and edits of Ann's dry periods, and tries every way out of a refused edit
// by calling the real mutations. The advice has to name just the ways that worked.
import calls { CallError, Seen }
import error
import sim
import time { Date }
import server/backend { Tx }
import server/saved_state
import ../share/periods { Day, Period }
import ../share/plans { Side }
import ../share/profile { Profile }
import ../share/schedules { Schedule }
import ./dry_periods
import ./exchanges
import ./fixtures { day, profile_of, summer_profile }
import ./matching
import ./state { Exchange, Farm, State }

const span = 30

fn day_zero() -> Day { day("03-01") }

data World { db: State = State {}, today: Day, calls_made: Int = 0 }

// Returns the refusal, if there's one. As on the server, nothing is saved then.
fn World.call(
  edit self,
  who: Str,
  change: fn(edit State, edit Tx) fails CallError | error.Error,
) -> Text? {
  var db = copy @db
  @calls_made += 1  // Each call has its own time, so that its ids are new.
  var tx = saved_state.fake_tx(who, Date.from_day_number(@today).start_of_day() + 1s * @calls_made)
  change(edit db, edit tx) catch CallError(e) { return e.message }
  @db = db
  none
}

// Adds a period, removes one, or changes one into the other.
data Change { from: Period?, to: Period? }

fn World.make(edit self, who: Str, change: Change) -> Text? {
  @call(who, (db, tx) => {
    dates = change.to.map(it => (Date.from_day_number(it.first), Date.from_day_number(it.last)))
    match (change.from, dates) {
      (some(from), some((first, last))) => dry_periods.change(edit db, edit tx, from, first, last)
      (none, some((first, last))) => dry_periods.add(edit db, edit tx, first, last)
      (some(from), none) => dry_periods.remove(edit db, edit tx, from)
      (none, none) => {}
    }
  })
}

fn World.exchange(self, id: Str) -> Exchange { @db.exchanges.get(id) else panic("it was agreed") }
fn World.dry_days(self, who: Str) -> List<Period> { @db.farms.get(who)?.dry_periods else [] }

// Ann asks, and her partner accepts. Returns whether both were allowed.
fn World.agree_on(edit self, id: Text, wanted: Schedule?) -> Bool {
  seen = Seen.of(@exchange(id).terms)
  refusal = @call("ann", (db, tx) => exchanges.ask(edit db, edit tx, id, seen, wanted))
  refusal is none and @accept(id)
}

fn World.accept(edit self, id: Text) -> Bool {
  exchange = @exchange(id)
  asked = exchange.farmer(exchange.terms.request?.by.other() else :partner)
  @call(asked, (db, tx) => exchanges.accept(edit db, edit tx, id, Seen.of(exchange.terms))) is none
}

fn some_days(most: Int) -> Period {
  first = day_zero() + Sim.below(span)
  Period { first, last: first + Sim.below(most) }
}

// Ann has an exchange or two, each of which either farmer proposed.
fn some_world() -> World {
  var world = World { today: day_zero() - 1 }
  for who in ["ann", "bo", "cy"] {
    profile = if who == "bo" {
      summer_profile(who)
    } else {
      Profile { ..profile_of(who), can_run: [:parallel, :bucket] }
    }

    world.db.farms.put(who, Farm { profile, review: :approved })
    for _ in 0..2 {
      _ = world.make(who, Change { from: none, to: some_days(10) })
    }
  }

  for partner in ["bo", "cy"] {
    (one, other) = if Sim.below(2) == 0 { ("ann", partner) } else { (partner, "ann") }
    free = matching.openings_between(world.db, one, other, world.today)
    plan = List.filled_by(10, _ => some_days(4)).filter_map(days => free.plan_for(days)).first()
      else continue
    var id = ""
    expect world.call(one, (db, tx) => { id = exchanges.propose(edit db, edit tx, other, plan) })
      is none
    expect world.accept(id)
  }

  world.today = day_zero() + Sim.below(span / 2)
  if Sim.below(8) == 0 {
    _ = world.db.farms.update("bo", farm => farm.review = :waiting)
  }

  world
}

// Ann's visits that wouldn't suit these dry days, taken one day at a time.
fn World.spoiled_by(self, dry: [Period]) -> List<(Text, Side)> {
  var spoiled = List<(Text, Side)>()
  for (id, exchange) in @db.exchanges_of("ann") {
    for host in Side.all {
      visit = exchange.terms.agreed_visit(host) else continue
      is_helper = exchange.farmer(host) != "ann"
      days = List.filled_by(visit.period.days(), i => visit.period.first + i)
      if visit.period.last >= @today
          and days.any(it => dry.any(period => period.has(it)) != is_helper) {
        spoiled.push((id, host))
      }
    }
  }

  spoiled
}

// Whether the visit has stopped being in the way. If so, no more than another visit may stop the
// change, unless its days have passed during a wait.
fn World.lets_through(self, change: Change, dry: [Period], visit: (Text, Side)) -> Bool {
  spoiled = @spoiled_by(dry)
  if spoiled.has(visit) { return false }
  var after = copy self
  refusal = after.make("ann", change)
  if change.to is some(to) and to.last < @today {
    expect refusal == "That dry period is already over."
  } else {
    expect (refusal is none) == spoiled.is_empty()
  }

  true
}

fn World.can_move_for(self, change: Change, dry: [Period], visit: (Text, Side)) -> Bool {
  for first in day_zero()..day_zero() + 2 * span {
    var after = copy self
    wanted = @exchange(visit.0).terms.schedule.moved(visit.1, first)
    if after.agree_on(visit.0, wanted) and after.lets_through(change, dry, visit) { return true }
  }

  false
}

fn World.can_take_three_steps(self, change: Change, dry: [Period], visit: (Text, Side)) -> Bool {
  (some(from), some(to)) = (change.from, change.to) else return false
  both = Period { first: min(from.first, to.first), last: max(from.last, to.last) }
  (first_step, last_step) = if both.days() <= from.days() + to.days() {
    (Change { from, to: both }, Change { from: both, to })
  } else {
    (Change { from: none, to }, Change { from, to: none })
  }

  var after = copy self
  after.make("ann", first_step) is none and after.can_move_for(last_step, dry, visit)
}

fn check_advice(world: World, change: Change) {
  var unchanged = copy world
  advice = unchanged.make("ann", change) else return
  if not advice.contains("doesn't fit a visit") { return }
  dry = world.dry_days("ann").filter(it => it != change.from) + [change.to].filter_map(it => it)
  visit = copy world.spoiled_by(dry)[0]
  (id, host) = copy visit

  can_move = world.can_move_for(change, dry, visit)
  expect advice.contains("move it or") == can_move
  expect advice.contains("together")
    == (not can_move and world.can_take_three_steps(change, dry, visit))

  if advice.contains("together") {
    expect advice.contains("as one period")
      == change.from?.touches(change.to else panic("it's a change"))
  }

  var after = copy world
  schedule = world.exchange(id).terms.schedule
  if advice.contains("call it off") { expect after.agree_on(id, none) }
  if advice.contains("drop it") { expect after.agree_on(id, schedule.after(:drop(host))) }
  if advice.contains("cut it short") {
    expect after.agree_on(id, schedule.after(:end_on(host, world.today)))
  }

  if advice.contains("has ended") { after.today += 1 }
  expect after.lets_through(change, dry, visit)
}

test "a refused edit suggests a move, or the three steps, exactly when that would work" (
  _run: u16,
) {
  set_time_limit(5m)
  world = some_world()
  for from in periods.unfinished(world.dry_days("ann"), world.today) {
    check_advice(world, Change { from, to: none })
    for _ in 0..6 { check_advice(world, Change { from, to: some_days(12) }) }
  }

  check_advice(world, Change { from: none, to: some_days(12) })
}
