import tasks
import server/scenarios { wait }
import ../share/profile { Profile }
import ./dry_periods
import ./exchanges
import ./fixtures {
  add_dry, agreed, ann_and_bo, approved_farmer, ask_for, date, day, edit_profile, get_approved,
  own_farm, period, plan_of, play, proposed, registered, say_yes, seen_by, summer_farmer,
  summer_profile, winter_farmer,
}

with scenarios

test "a visit has to be while the helper's herd is dry, and the host's is in milk" {
  play(() => {
    (ann, bo) = ann_and_bo()
    expect proposed(ann, bo, plan_of("08-26", "09-01")) fails e
      and e.message.contains("partner's dry period")
    expect proposed(ann, bo, plan_of(return_from: "12-28")) fails e
      and e.message.contains("your own dry period")
    add_dry(bo, "11-12", "11-20")
    expect proposed(ann, bo) fails e and e.message.contains("partner's herd is dry")
    add_dry(ann, "07-01", "07-10")
    expect proposed(ann, bo) fails e and e.message.contains("own herd is dry")
    _ = agreed(ann, bo, plan_of("08-25", "08-31", "12-27"))
  })
}

test "each farmer has to be able to run the other's parlor" {
  play(() => {
    ann = winter_farmer("ann")
    bo = approved_farmer(
      "bo",
      Profile { ..summer_profile("bo"), parlor: :rotary },
      "07-01",
      "08-31",
    )
    cy = approved_farmer(
      "cy",
      Profile { ..summer_profile("cy"), can_run: [:bucket] },
      "07-01",
      "08-31",
    )
    expect proposed(ann, bo) fails e and e.message.contains("isn't one that you can run")
    expect proposed(ann, cy) fails e and e.message.contains("can't run your kind")
  })
}

test "a proposal takes two approved farms" {
  play(() => {
    (ann, bo) = (winter_farmer("ann"), registered("bo"))
    expect proposed(bo, ann) fails e and e.kind is :forbidden
    expect proposed(ann, bo) fails e and e.kind is :not_found
    expect proposed(ann, ann) fails e and e.message.contains("your own farm")
  })
}

test "a plan that doesn't balance is refused, even if it's sent without the page" {
  play(() => {
    (ann, bo) = ann_and_bo()
    var forged = Server.exchanges.propose(own_farm(bo).id, plan_of())
    forged.body = forged.body.replace("\"last\":{day("11-12")}", "\"last\":{day("11-11")}")
    expect ann.send(forged) fails e and e.message.contains("don't balance")
  })
}

test "a proposal can't be accepted if a farm has changed under it" {
  play(() => {
    (ann, bo) = ann_and_bo()
    id = proposed(ann, bo)
    edit_profile(ann, farm => farm.milkings_per_day = 3)
    expect say_yes(bo, id) fails e and e.message.contains("have to be approved")
    get_approved(ann)
    expect say_yes(bo, id) fails e and e.message.contains("milkings per day have changed")
  })
}

test "a proposal can't be accepted once its first day has come" {
  play(() => {
    (ann, bo) = ann_and_bo()
    add_dry(bo, "02-01", "03-31")
    too_late = "A visit can't start before tomorrow."
    expect proposed(ann, bo, plan_of("03-01", "03-07")) fails e and e.message == too_late
    id = proposed(ann, bo, plan_of("03-02", "03-08"))
    wait(24h)
    expect bo.send(Server.exchanges.one(id)).obstacle == too_late
    expect say_yes(bo, id) fails e and e.message == too_late
  })
}

test "of three farmers who accept the same days at once, only one is booked" {
  play(() => {
    ann = winter_farmer("ann")
    partners = ["bo", "cy", "di"].map(name => summer_farmer(name))
    answers = partners.map(partner => {
      id = proposed(ann, partner)
      Server.exchanges.accept(id, seen_by(partner, id))
    })

    simulate(only: [], () => {
      replies = tasks.map_index(partners.size, i => partners[i].post_call(answers[i]))
      expect replies.count(reply => reply.status() == 200) == 1
      expect replies.count(reply => reply.contains("isn't free")) == 2
    })
  })
}

test "a visit can follow another, but can't share a day with it" {
  play(() => {
    (ann, cy) = (winter_farmer("ann"), summer_farmer("cy"))
    _ = agreed(ann, summer_farmer("bo"))
    for clashing in [plan_of("07-16", "07-20", "12-01"), plan_of("08-01", "08-07", "11-12")] {
      expect proposed(ann, cy, clashing) fails e and e.message.contains("You have another visit")
    }

    _ = agreed(ann, cy, plan_of("07-17", "07-20", "11-13"))
  })
}

test "the return visit can follow the vacation, but can't share a day with it" {
  play(() => {
    // Both herds are dry on November 1, so either farmer could be away then.
    (ann, bo) =
      (winter_farmer("ann"), approved_farmer("bo", summer_profile("bo"), "10-01", "11-01"))
    sharing_a_day = plan_of("10-30", "11-01", "11-01")
    expect proposed(ann, bo, sharing_a_day) fails e and e.message.contains("own herd is dry")

    bo.send(Server.dry_periods.change(period("10-01", "11-01"), date("10-01"), date("10-31")))
    id = agreed(ann, bo, plan_of("10-29", "10-31", "11-01"))
    expect ask_for(ann, id, sharing_a_day) fails e and e.message.contains("partner's dry period")
  })
}
