import calls { Edit, ExportCall, Seen }
import time { Date }
import server/access_test { Customer }
import server/scenarios { TestClient, anonymous, checkpoint, move_clock }
import server/two_worlds
import ../share/handover { Handover, Instructions }
import ../share/periods { Period }
import ../share/plans { Payback, Visit }
import ../share/terms { MissedCount }
import ./calendar
import ./debts
import ./dry_periods
import ./exchanges
import ./farms
import ./fixtures {
  add_dry, agreed, ann_and_bo, approved_farmer, ask_for, ask_to_keep, ask_to_miss, date,
  get_approved, get_sent_back, invited, joined, mailed_code, period, plan_of, play, proposed,
  say_yes, seen_by, set_account, signed_in, summer_farmer, summer_plan_of, summer_profile, terms_of,
  usual_exchange, winter_farmer,
}
import ./handovers
import ./people
import ./reset
import ./reviews
import ./threads

// This fails if a user can see or change what's another's, or use what's only for staff. It finds
// each export by itself, and those that are meant to be shared are listed.
test "each route keeps users apart" with scenarios {
  set_time_limit(10m)
  access_test.run(play, set_up_users, [
    :shared("/_calls/account/join"),
    :shared("/_calls/reset/*"),
    // Approved farms are meant to see each other. matching.tests has who doesn't see them.
    :shared("/_calls/matching/candidates"),
    :shared("/_calls/matching/candidate"),
  ])
}

// The test above says that it can't try this, or a farmer's approving a farm, which reviews.tests
// has.
test "a farmer who's disabled loses their exchange, its thread and their partner's notes"
    with scenarios {
  play(() => {
    (ann, bo, id) = usual_exchange()
    calling_off = Server.exchanges.ask(id, seen_by(bo, id), none)
    signed_in("admin").send(Server.people.set_disabled(fixtures.own_farm(bo).id, true))
    expect bo.send(Server.exchanges.one(id)) fails e and e.kind is :signed_out
    expect bo.send(Server.threads.entries(id)) fails e and e.kind is :signed_out
    expect bo.send(Server.handovers.of_partner(id)) fails e and e.kind is :signed_out
    expect bo.send(calling_off) fails e and e.kind is :signed_out
  })
}

// The first test lets a `:shared` route send anything. This one plays a scene twice, changing only
// a secret, and fails if any route then sends an outsider something different.
test "only advisers can tell what a farmer's email address is" with scenarios {
  set_time_limit(10m)
  two_worlds.run(play, worlds => {
    (admin, outsiders) = (signed_in("admin"), [summer_farmer("bo"), anonymous()])
    _ = worlds.secretly_either(
      owner: admin,
      outsiders: outsiders,
      () => admin.post_call(Server.people.invite("Ann", "ann@example.com", :farmer)),
      () => admin.post_call(Server.people.invite("Ann", "amy@example.com", :farmer)),
    )

    try_hard_routes(outsiders)
  })
}

test "nobody but an agreed partner can tell what's in a farmer's notes" with scenarios {
  set_time_limit(10m)
  two_worlds.run(play, worlds => {
    (ann, bo) = ann_and_bo()
    outsiders = [copy bo, signed_in("admin"), anonymous()]
    _ = worlds.secretly_either(
      owner: ann,
      outsiders: outsiders,
      () => ann.post_call(saving_notes("The key is under the churn.")),
      () => ann.post_call(saving_notes("The key is in the hay loft.")),
    )

    try_hard_routes(outsiders)

    // Bo is waiting for Ann's answer, so nothing that he does can make the exchange agreed.
    ask_for(bo, proposed(ann, bo), plan_of("08-01", "08-07"))
  })
}

test "nobody else can tell what two farmers write to each other" with scenarios {
  set_time_limit(10m)
  two_worlds.run(play, worlds => {
    (ann, cy) = (winter_farmer("ann"), summer_farmer("cy"))
    id = agreed(ann, summer_farmer("bo"))
    _ = agreed(ann, cy, plan_of("08-01", "08-07", "12-01"))
    outsiders = [cy, signed_in("admin"), anonymous()]
    _ = worlds.secretly_either(
      owner: ann,
      outsiders: outsiders,
      () => ann.post_call(Server.threads.write(id, "We're off to Corsica.")),
      () => ann.post_call(Server.threads.write(id, "We're off to Iceland.")),
    )

    try_hard_routes(outsiders)
  })
}

test "not even a partner can tell why a farm was sent back" with scenarios {
  set_time_limit(10m)
  two_worlds.run(play, worlds => {
    (ann, bo, _) = usual_exchange()
    admin = signed_in("admin")
    seen = Seen.of(admin.send(Server.reviews.one(fixtures.own_farm(ann).id)).farm)
    outsiders = [bo, anonymous()]
    _ = worlds.secretly_either(
      owner: ann,
      outsiders: outsiders,
      () => admin.post_call(Server.reviews.send_back(seen, "Your tank is broken.")),
      () => admin.post_call(Server.reviews.send_back(seen, "Your dues are unpaid.")),
    )

    try_hard_routes(outsiders)
  })
}

test "no other farmer can tell what two farmers owe each other" with scenarios {
  set_time_limit(10m)
  two_worlds.run(play, worlds => {
    (ann, cy) = (winter_farmer("ann"), summer_farmer("cy"))
    _ = agreed(ann, cy)
    (bo, id) = owed_by(ann, "bo")
    (seen, outsiders) = (seen_by(ann, id), [cy, anonymous()])
    _ = worlds.secretly_either(
      owner: ann,
      outsiders: outsiders,
      () => ann.post_call(Server.exchanges.ask_to_record(id, seen, missing(1))),
      () => ann.post_call(Server.exchanges.ask_to_record(id, seen, missing(4))),
    )

    say_yes(bo, id)
    try_hard_routes(outsiders)
  })
}

fn missing(milkings: Size) -> MissedCount { MissedCount { host: :proposer, milkings } }

// A newcomer milks for this farmer on the next two days, and the return visit is dropped. Returns
// the newcomer and that exchange, three days later.
fn owed_by(farmer: TestClient, name: Str) -> (TestClient, Text) {
  (today, farm) = (farmer.send(Server.calendar.current_day()), fixtures.own_farm(farmer))
  days = Period { first: today + 1, last: today + 2 }
  (first, last) = (Date.from_day_number(days.first), Date.from_day_number(days.last))
  helper = approved_farmer(name, summer_profile(name), "{first}", "{last}")
  vacation = Visit { period: days, milkings_per_day: farm.profile.milkings_per_day }
  id = agreed(farmer, helper, plans.sized(vacation, farm.dry_periods[0].first, 3))
  move_clock(72h)
  ask_to_keep(
    helper,
    id,
    terms_of(helper, id).schedule.after(:drop(:partner)) else panic("it has two"),
  )
  say_yes(farmer, id)
  (helper, id)
}

fn paying_back(partner: TestClient, on: Str) -> ExportCall<Text> {
  payback = Payback { host: :partner, visit: Visit { period: period(on, on), milkings_per_day: 3 } }
  Server.exchanges.propose_payback(fixtures.own_farm(partner).id, payback)
}

// Calls the routes that two_worlds can't get to work by itself, since they need a saved period, a
// farm that was sent back, an open request, a disabled partner, a debt or a mailed code. The first
// outsider is a summer farmer, whose farm and free days are left as they were.
fn try_hard_routes(outsiders: [TestClient]) {
  try_farm_routes(outsiders)
  try_exchange_routes(outsiders)
  try_debt_routes(outsiders)

  since = checkpoint()
  signed_in("admin").send(Server.people.invite("Flo", "flo@example.com", :farmer))
  send_as_each(outsiders, Server.reset.set_password(mailed_code("flo", since), "a-password"))
}

fn try_farm_routes(outsiders: [TestClient]) {
  farmer = outsiders[0]
  send_as_each(outsiders, Server.dry_periods.add(date("04-01"), date("04-30")))
  send_as_each(
    outsiders,
    Server.dry_periods.change(period("04-01", "04-30"), date("05-01"), date("05-31")),
  )
  send_as_each(outsiders, Server.dry_periods.remove(period("05-01", "05-31")))
  get_sent_back(farmer)
  send_as_each(outsiders, Server.farms.ask_again())
  get_approved(farmer)
}

fn try_exchange_routes(outsiders: [TestClient]) {
  (farmer, zoe) = (outsiders[0], winter_farmer("zoe"))
  proposing =
    Server.exchanges.propose(fixtures.own_farm(zoe).id, summer_plan_of("12-20", "12-21", "08-20"))
  send_as_each(outsiders, proposing)
  first = zoe.send(Server.exchanges.mine())[0].id
  send_as_each(outsiders, Server.exchanges.withdraw(first, seen_by(farmer, first)))

  id = proposed(zoe, farmer, plan_of("08-20", "08-22", "12-20"))
  send_as_each(outsiders, Server.exchanges.accept(id, seen_by(farmer, id)))
  ask_for(zoe, id, none)
  send_as_each(outsiders, Server.exchanges.decline(id, seen_by(farmer, id)))
  send_as_each(outsiders, Server.exchanges.ask(id, seen_by(farmer, id), none))
  say_yes(zoe, id)

  stranded = agreed(zoe, farmer, plan_of("08-20", "08-22", "12-20"))
  set_account("zoe", is_disabled: true)
  send_as_each(outsiders, Server.exchanges.give_up_alone(stranded, seen_by(farmer, stranded), none))
}

fn try_debt_routes(outsiders: [TestClient]) {
  (yan, id) = owed_by(outsiders[0], "yan")
  send_as_each(outsiders, Server.exchanges.ask_to_record(id, seen_by(yan, id), missing(1)))
  send_as_each(outsiders, Server.debts.payback_offer(fixtures.own_farm(yan).id))
  send_as_each(outsiders, paying_back(yan, "08-30"))
}

// The call has to work for the first of them, or it would only test the start of its route.
fn send_as_each<T: Owned>(outsiders: [TestClient], call: ExportCall<T>) {
  replies = outsiders.map(outsider => outsider.post_call(call))
  expect replies[0].status() == 200
}

// List what a lower role may use after `except`, so that a route that's added later is refused too.
const only_for_admins = """
  /_calls/people/* except /_calls/people/list /_calls/people/invite /_calls/people/withdraw
  /_calls/people/set_disabled
  """

// This is called for each of two users, on one server. If the test can't make an export work, it
// prints a line to add here, and a release waits for that.
fn set_up_users(name: Str) -> Customer {
  (signed_out, admin) = (joined("old-{name}"), signed_in("admin"))
  expect signed_out.post("/_calls/sign_out", "").status() == 204
  ((clerk, _), (leaver, leaver_id)) =
    (invited("clerk-{name}", :adviser), invited("left-{name}", :adviser))

  (user, partner) = (winter_farmer(name), summer_farmer("partner-{name}"))
  add_dry(user, "04-01", "04-30")
  user.send(Server.dry_periods.remove(period("04-01", "04-30")))
  get_sent_back(user)
  user.send(Server.farms.ask_again())
  get_approved(user)
  trade(user, partner, name)
  lose_a_partner(user, "gone-{name}")
  creditor = run_up_a_debt(user, "owed-{name}")
  Customer {
    people: [user, partner, creditor],
    staff: [copy admin, copy clerk],  // They may see every user's data.
    staff_only: ["/_calls/people/*", "/_calls/reviews/*", "/_calls/overview/*"],
    refused: [(signed_out, "/_calls/account/my_name"), (clerk, only_for_admins)],
    leavers: [(leaver, admin.new_call(Server.people.set_disabled(leaver_id, true)))],
  }
}

// Leaves two farmers with handover notes, and an agreed exchange that has a message and an open
// request.
fn trade(user: TestClient, partner: TestClient, name: Str) {
  id = agreed(user, partner)
  _ = user.send(saving_notes("Call {name}."))
  _ = partner.send(saving_notes("Call the partner of {name}."))
  user.send(Server.threads.write(id, "Hello from {name}."))
  ask_for(user, id, none)
  partner.send(Server.exchanges.decline(id, seen_by(partner, id)))
  ask_for(user, id, plan_of("08-01", "08-07"))
}

// Leaves a farmer with a partner who's disabled, and one exchange with them that's called off
// alone.
fn lose_a_partner(user: TestClient, name: Str) {
  gone = summer_farmer(name)
  id = agreed(gone, user, summer_plan_of("12-20", "12-21", "08-20"))
  _ = agreed(gone, user, summer_plan_of("12-25", "12-26", "08-25"))
  set_account(name, is_disabled: true)
  user.send(Server.exchanges.give_up_alone(id, seen_by(user, id), none))
}

// Leaves a farmer with a debt, missed milkings, and a proposal to pay some of it back. Returns
// the partner who's owed.
fn run_up_a_debt(user: TestClient, name: Str) -> TestClient {
  (helper, id) = owed_by(user, name)
  ask_to_miss(user, id, 1)
  say_yes(helper, id)
  _ = user.send(paying_back(helper, "11-20"))
  helper
}

fn saving_notes(instructions: Instructions) -> ExportCall<Handover> {
  Server.handovers.save(Edit.of(Handover {}, Handover { instructions }))
}
