import tasks
import server/scenarios { wait }
import ./dry_periods
import ./exchanges
import ./farms
import ./fixtures {
  add_dry, agreed, ann_and_bo, ann_and_bo_on, date, edit_profile, kept, own_farm, period, plan_of,
  play, proposed, say_yes, seen_by, signed_in_on, summer_farmer, summer_plan_of, usual_exchange,
}

with scenarios

const spoils_a_visit = "doesn't fit a visit that you've agreed to"

test "a farm can be edited only in ways that keep its agreed visits possible" {
  play(() => {
    (ann, bo, _) = usual_exchange()
    winter = period("11-01", "12-31")
    ending_early = Server.dry_periods.change(winter, date("11-01"), date("11-11"))
    expect ann.send(ending_early) fails e and e.message.contains(spoils_a_visit)
    expect ann.send(Server.dry_periods.remove(winter)) fails e
      and e.message.contains(spoils_a_visit)
    expect add_dry(bo, "11-12", "11-30") fails e and e.message.contains(spoils_a_visit)
    expect edit_profile(ann, farm => farm.can_run = [:parallel]) fails e
      and e.message.contains(spoils_a_visit)
    expect edit_profile(bo, farm => farm.parlor = :rotary) fails e
      and e.message.contains(spoils_a_visit)
    expect edit_profile(bo, farm => farm.milkings_per_day = 2) fails e
      and e.message.contains(spoils_a_visit)
    expect own_farm(ann).dry_periods == [winter]

    ann.send(Server.dry_periods.change(winter, date("11-08"), date("11-12")))
    edit_profile(bo, farm => farm.parlor = :parallel)
  })
}

test "a visit binds a farm through its last day, and no longer" {
  play(() => {
    (ann, bo) = ann_and_bo()
    add_dry(bo, "03-01", "03-31")
    _ = agreed(ann, bo, plan_of("03-02", "03-02"))
    removing = Server.dry_periods.remove(period("03-01", "03-31"))
    wait(24h)
    expect bo.send(removing) fails e and e.message.contains(spoils_a_visit)
    wait(24h)
    bo.send(removing)
  })
}

test "if one farmer accepts just as the other removes their dry period, only one succeeds" {
  play(() => {
    (ann, bo) = ann_and_bo()
    id = proposed(ann, bo)
    accepting = Server.exchanges.accept(id, seen_by(bo, id))
    removing = Server.dry_periods.remove(period("11-01", "12-31"))
    simulate(only: [], () => {
      replies = tasks.map_index(2, i => if i == 0 {
        bo.post_call(accepting)
      } else {
        ann.post_call(removing)
      })

      expect replies.map(reply => reply.status()).sorted() == [200, 400]
    })
  })
}

test "a farmer whose visit is under way is told to cut it short, and not to call it off" {
  play(() => {
    _ = usual_exchange()
    (_, bo) = ann_and_bo_on("07-12")
    kidding = Server.dry_periods.change(period("07-01", "08-31"), date("07-01"), date("07-13"))
    expect bo.send(kidding) fails e
      and e.message == "That change {spoils_a_visit}. First ask your partner to cut it short."
  })
}

test "a farm stays in its department until every agreed visit to it has ended" {
  (name, last_day, day_after) = each(("ann", "07-16", "07-17"), ("bo", "11-12", "11-13"))
  play(() => {
    _ = usual_exchange()
    for today in ["06-01", last_day] {
      farmer = signed_in_on(name, today)
      expect edit_profile(farmer, farm => farm.department = "07") fails e
        and e.message == "A farm can't change department until every agreed visit to it has ended."
      edit_profile(farmer, farm => farm.goats += 30)
    }

    farmer = signed_in_on(name, day_after)
    edit_profile(farmer, farm => farm.department = "07")
    expect own_farm(farmer).profile.department == "07"
    expect farmer.send(Server.farms.mine())?.review == :waiting
  })
}

test "a farm can move once the visit to it is called off, dropped or cut short" {
  play(() => {
    (_, _, id) = usual_exchange()
    (today, wanted, name, moving_day) = each(
      ("06-01", none, "ann", "06-01"),
      ("09-01", some(kept(period("07-10", "07-16"), none)), "bo", "09-01"),
      ("07-12", some(kept(period("07-10", "07-12"), period("11-08", "11-09"))), "ann", "07-13"),
    )

    (ann, bo) = ann_and_bo_on(today)
    ann.send(Server.exchanges.ask(id, seen_by(ann, id), wanted))
    say_yes(bo, id)
    farmer = signed_in_on(name, moving_day)
    edit_profile(farmer, farm => farm.department = "07")
    expect own_farm(farmer).profile.department == "07"
  })
}

test "a farm stays in its department until its open proposal is settled, made or received" {
  play(() => {
    _ = usual_exchange()
    (ann, _) = ann_and_bo_on("07-17")
    cy = summer_farmer("cy")
    id = proposed(cy, ann, summer_plan_of("12-20", "12-21", "08-20"))
    for farmer in [copy ann, copy cy] {
      expect edit_profile(farmer, farm => farm.department = "07") fails e
        and e.message
          == "A farm can't change department while it has an open proposal. Settle that one first."
      edit_profile(farmer, farm => farm.goats += 30)
    }

    ann.send(Server.exchanges.decline(id, seen_by(ann, id)))
    for farmer in [ann, cy] {
      edit_profile(farmer, farm => farm.department = "07")
      expect own_farm(farmer).profile.department == "07"
    }
  })
}
