// The farmers and the steps that the tests of exchanges share.
import calls { Seen }
import server/scenarios { TestClient, checkpoint, move_clock }
import ../share/periods { Period }
import ../share/plans { Payback, Plan, Side, Visit }
import ../share/profile { Profile }
import ../share/schedules { Schedule }
import ../share/terms { MissedCount, Terms }
import ./account { signed_in }
import ./calendar { day, period }
import ./debts
import ./dry_periods { add_dry }
import ./exchanges
import ./farms { own_farm, profile_of, registered }
import ./reviews { get_approved }

pub fn approved_farmer(name: Str, farm: Profile, first_dry: Str, last_dry: Str) -> TestClient {
  farmer = registered(name, farm)
  add_dry(farmer, first_dry, last_dry)
  get_approved(farmer)
  farmer
}

// Milks twice a day, and is dry in November and December.
pub fn winter_farmer(name: Str) -> TestClient {
  approved_farmer(
    name,
    Profile { ..profile_of(name), can_run: [:parallel, :bucket] },
    "11-01",
    "12-31",
  )
}

pub fn summer_profile(name: Str) -> Profile {
  Profile {
    ..profile_of(name),
    department: "86",
    milkings_per_day: 3,
    parlor: :bucket,
    can_run: [:parallel, :bucket],
  }
}

// Milks three times a day, and is dry in July and August.
pub fn summer_farmer(name: Str) -> TestClient {
  approved_farmer(name, summer_profile(name), "07-01", "08-31")
}

// What a winter farmer proposes to a summer one. The usual plan trades 14 milkings for 15, which
// take until November 12.
pub fn plan_of(first: Str = "07-10", last: Str = "07-16", return_from: Str = "11-08") -> Plan {
  vacation = Visit { period: period(first, last), milkings_per_day: 2 }
  plans.sized(vacation, day(return_from), 3) else panic("that's in the calendar")
}

// The same, as an exchange has it.
pub fn schedule_of(
  first: Str = "07-10",
  last: Str = "07-16",
  return_from: Str = "11-08",
) -> Schedule {
  schedules.of(plan_of(first, last, return_from))
}

// What a summer farmer proposes to a winter one.
pub fn summer_plan_of(first: Str, last: Str, return_from: Str) -> Plan {
  vacation = Visit { period: period(first, last), milkings_per_day: 3 }
  plans.sized(vacation, day(return_from), 2) else panic("that's in the calendar")
}

pub fn proposed(proposer: TestClient, partner: TestClient, plan: Plan? = none) -> Text {
  proposer.send(Server.exchanges.propose(own_farm(partner).id, plan else plan_of()))
}

pub fn agreed(proposer: TestClient, partner: TestClient, plan: Plan? = none) -> Text {
  id = proposed(proposer, partner, plan)
  say_yes(partner, id)
  id
}

pub fn terms_of(farmer: TestClient, id: Str) -> Terms {
  farmer.send(Server.exchanges.one(id)).terms
}

pub fn seen_by(farmer: TestClient, id: Str) -> Seen<Terms> { Seen.of(terms_of(farmer, id)) }

pub fn say_yes(farmer: TestClient, id: Str) {
  farmer.send(Server.exchanges.accept(id, seen_by(farmer, id)))
}

pub fn ask_for(farmer: TestClient, id: Str, wanted: Plan?) {
  farmer.send(Server.exchanges.ask(id, seen_by(farmer, id), wanted.map(schedules.of)))
}

// Goes forward to a day, and signs someone in again, since a session only lasts a month.
pub fn signed_in_on(name: Str, date: Str) -> TestClient {
  now = Moment.epoch() + Duration.from_ms(checkpoint().at)
  move_clock(24h * (day(date) - calendar.today(now)))
  signed_in(name)
}

pub fn ann_and_bo_on(date: Str) -> (TestClient, TestClient) {
  (signed_in_on("ann", date), signed_in("bo"))
}

// What's left of an exchange between a winter farmer and a summer one, once days are given up.
pub fn kept(vacation: Period?, return_visit: Period?) -> Schedule {
  Schedule {
    at_proposer: vacation.map(days => Visit { period: days, milkings_per_day: 2 }),
    at_partner: return_visit.map(days => Visit { period: days, milkings_per_day: 3 }),
    is_cut: true,
  }
}

pub fn ask_to_keep(farmer: TestClient, id: Str, wanted: Schedule) {
  farmer.send(Server.exchanges.ask(id, seen_by(farmer, id), wanted))
}

pub fn give_up(farmer: TestClient, id: Str, wanted: Schedule?) {
  farmer.send(Server.exchanges.give_up_alone(id, seen_by(farmer, id), wanted))
}

// Ann and Bo agree to the usual exchange, and on September 1 to drop her visit, so she owes him 14.
pub fn after_the_drop() -> (TestClient, TestClient, Text) {
  id = agreed(winter_farmer("ann"), summer_farmer("bo"))
  (ann, bo) = ann_and_bo_on("09-01")
  ask_to_keep(ann, id, kept(period("07-10", "07-16"), none))
  say_yes(bo, id)
  (ann, bo, id)
}

// What the first farmer owes the second, who has to see the same.
pub fn owes(farmer: TestClient, partner: TestClient) -> Int {
  expect owed_to(farmer, partner) == -owed_to(partner, farmer)
  owed_to(partner, farmer)
}

fn owed_to(farmer: TestClient, partner: TestClient) -> Int {
  partner_id = own_farm(partner).id
  farmer.send(Server.debts.mine()).filter(it => it.partner.id == partner_id).sum(it => it.owed)
}

// A payback at Bo's farm. `host` is his side of it, which is the partner's if Ann proposes it.
pub fn payback_of(first: Str = "12-06", last: Str = "12-10", host: Side = :partner) -> Payback {
  Payback { host, visit: Visit { period: period(first, last), milkings_per_day: 3 } }
}

pub fn proposed_payback(proposer: TestClient, partner: TestClient, payback: Payback) -> Text {
  proposer.send(Server.exchanges.propose_payback(own_farm(partner).id, payback))
}

pub fn agreed_payback(proposer: TestClient, partner: TestClient, payback: Payback) -> Text {
  id = proposed_payback(proposer, partner, payback)
  say_yes(partner, id)
  id
}

// In the usual exchange, the visit to the proposer's farm is July's.
pub fn ask_to_miss(farmer: TestClient, id: Str, milkings: Size, host: Side = :proposer) {
  count = MissedCount { host, milkings }
  farmer.send(Server.exchanges.ask_to_record(id, seen_by(farmer, id), count))
}
