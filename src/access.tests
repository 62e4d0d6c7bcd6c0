import calls { Edit, ExportCall }
import server/access_test { Customer }
import server/scenarios { TestClient, anonymous }
import server/two_worlds
import ../share/handover { Handover, Instructions }
import ./account { joined, signed_in }
import ./calendar { period }
import ./dry_periods { add_dry }
import ./exchanges
import ./farms
import ./fixtures { agreed, ask_for, plan_of, proposed, seen_by, summer_farmer, winter_farmer }
import ./handovers
import ./main { play }
import ./people { invited }
import ./reviews { get_approved, get_sent_back }
import ./threads

// This fails if a user can see or change what's another's, or use what's only for staff. It finds
// each export by itself, and those that are meant to be shared are listed.
test "each route keeps users apart" with scenarios {
  set_time_limit(5m)
  access_test.run(play, set_up_users, [
    :shared("/_calls/account/join"),
    :shared("/_calls/reset/*"),
    // Approved farms are meant to see each other. matching.tests has who doesn't see them.
    :shared("/_calls/matching/candidates"),
    :shared("/_calls/matching/candidate"),
  ])
}

// The test above lets a `:shared` route send anything. This one plays a scene twice, changing only
// a secret, and fails if any route then sends an outsider something different.
test "only advisers can tell what a farmer's email address is" with scenarios {
  set_time_limit(5m)
  two_worlds.run(play, worlds => {
    (admin, (bo, _)) = (signed_in("admin"), invited("bo"))
    _ = worlds.secretly_either(
      owner: admin,
      outsiders: [bo, anonymous()],
      () => admin.post_call(Server.people.invite("Ann", "ann@example.com", :farmer)),
      () => admin.post_call(Server.people.invite("Ann", "amy@example.com", :farmer)),
    )
  })
}

test "nobody but an agreed partner can tell what's in a farmer's notes" with scenarios {
  set_time_limit(5m)
  two_worlds.run(play, worlds => {
    (ann, bo) = (winter_farmer("ann"), summer_farmer("bo"))
    _ = worlds.secretly_either(
      owner: ann,
      outsiders: [copy bo, signed_in("admin"), anonymous()],
      () => ann.post_call(saving_notes("The key is under the churn.")),
      () => ann.post_call(saving_notes("The key is in the hay loft.")),
    )

    // Bo is waiting for Ann's answer, so nothing that he does can make the exchange agreed.
    ask_for(bo, proposed(ann, bo), plan_of("08-01", "08-07"))
  })
}

test "nobody else can tell what two farmers write to each other" with scenarios {
  set_time_limit(5m)
  two_worlds.run(play, worlds => {
    (ann, cy) = (winter_farmer("ann"), summer_farmer("cy"))
    id = agreed(ann, summer_farmer("bo"))
    _ = agreed(ann, cy, plan_of("08-01", "08-07", "12-01"))
    _ = worlds.secretly_either(
      owner: ann,
      outsiders: [cy, signed_in("admin"), anonymous()],
      () => ann.post_call(Server.threads.write(id, "We're off to Corsica.")),
      () => ann.post_call(Server.threads.write(id, "We're off to Iceland.")),
    )
  })
}

// List what a lower role may use after `except`, so that a route that's added later is refused too.
const only_for_admins = """
  /_calls/people/* except /_calls/people/list /_calls/people/invite /_calls/people/withdraw
  /_calls/people/set_disabled
  """

// This is called for each of two users, on one server. If the test can't make an export work, it
// prints a line to add here, and a release waits for that.
fn set_up_users(name: Str) -> Customer {
  (signed_out, admin) = (joined("old-{name}"), signed_in("admin"))
  expect signed_out.post("/_calls/sign_out", "").status() == 204
  ((clerk, _), (leaver, leaver_id)) =
    (invited("clerk-{name}", :adviser), invited("left-{name}", :adviser))

  (user, partner) = (winter_farmer(name), summer_farmer("partner-{name}"))
  add_dry(user, "04-01", "04-30")
  user.send(Server.dry_periods.remove(period("04-01", "04-30")))
  get_sent_back(user)
  user.send(Server.farms.ask_again())
  get_approved(user)
  trade(user, partner, name)
  Customer {
    people: [user, partner],
    staff: [copy admin, copy clerk],  // They may see every user's data.
    staff_only: ["/_calls/people/*", "/_calls/reviews/*", "/_calls/overview/*"],
    refused: [(signed_out, "/_calls/account/my_name"), (clerk, only_for_admins)],
    leavers: [(leaver, admin.new_call(Server.people.set_disabled(leaver_id, true)))],
  }
}

// Leaves two farmers with handover notes, and an agreed exchange that has a message and an open
// request.
fn trade(user: TestClient, partner: TestClient, name: Str) {
  id = agreed(user, partner)
  _ = user.send(saving_notes("Call {name}."))
  _ = partner.send(saving_notes("Call the partner of {name}."))
  user.send(Server.threads.write(id, "Hello from {name}."))
  ask_for(user, id, none)
  partner.send(Server.exchanges.decline(id, seen_by(partner, id)))
  ask_for(user, id, plan_of("08-01", "08-07"))
}

fn saving_notes(instructions: Instructions) -> ExportCall<Handover> {
  Server.handovers.save(Edit.of(Handover {}, Handover { instructions }))
}
