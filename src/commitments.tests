import tasks
import server/scenarios { wait }
import ./calendar { date, period }
import ./dry_periods { add_dry }
import ./exchanges
import ./farms { edit_profile, own_farm }
import ./fixtures {
  agreed, ann_and_bo_on, plan_of, proposed, seen_by, summer_farmer, winter_farmer,
}
import ./main { play }

with scenarios

const spoils_a_visit = "doesn't fit a visit that you've agreed to"

test "a farm can be edited only in ways that keep its agreed visits possible" {
  play(() => {
    (ann, bo, winter) = (winter_farmer("ann"), summer_farmer("bo"), period("11-01", "12-31"))
    _ = agreed(ann, bo)
    ending_early = Server.dry_periods.change(winter, date("11-01"), date("11-11"))
    expect ann.send(ending_early) fails e and e.message.contains(spoils_a_visit)
    expect ann.send(Server.dry_periods.remove(winter)) fails e
      and e.message.contains(spoils_a_visit)
    expect add_dry(bo, "11-12", "11-30") fails e and e.message.contains(spoils_a_visit)
    expect edit_profile(ann, farm => farm.can_run = [:parallel]) fails e
      and e.message.contains(spoils_a_visit)
    expect edit_profile(bo, farm => farm.parlor = :rotary) fails e
      and e.message.contains(spoils_a_visit)
    expect edit_profile(bo, farm => farm.milkings_per_day = 2) fails e
      and e.message.contains(spoils_a_visit)
    expect own_farm(ann).dry_periods == [winter]

    ann.send(Server.dry_periods.change(winter, date("11-08"), date("11-12")))
    edit_profile(bo, farm => farm.parlor = :parallel)
  })
}

test "a visit binds a farm through its last day, and no longer" {
  play(() => {
    (ann, bo) = (winter_farmer("ann"), summer_farmer("bo"))
    add_dry(bo, "03-01", "03-31")
    _ = agreed(ann, bo, plan_of("03-02", "03-02"))
    removing = Server.dry_periods.remove(period("03-01", "03-31"))
    wait(24h)
    expect bo.send(removing) fails e and e.message.contains(spoils_a_visit)
    wait(24h)
    bo.send(removing)
  })
}

test "if one farmer accepts just as the other removes their dry period, only one succeeds" {
  play(() => {
    (ann, bo) = (winter_farmer("ann"), summer_farmer("bo"))
    id = proposed(ann, bo)
    accepting = Server.exchanges.accept(id, seen_by(bo, id))
    removing = Server.dry_periods.remove(period("11-01", "12-31"))
    simulate(only: [], () => {
      replies = tasks.map_index(2, i => if i == 0 {
        bo.post_call(accepting)
      } else {
        ann.post_call(removing)
      })

      expect replies.map(reply => reply.status()).sorted() == [200, 400]
    })
  })
}

test "a farmer whose visit is under way is told to cut it short, and not to call it off" {
  play(() => {
    _ = agreed(winter_farmer("ann"), summer_farmer("bo"))
    (_, bo) = ann_and_bo_on("07-12")
    kidding = Server.dry_periods.change(period("07-01", "08-31"), date("07-01"), date("07-13"))
    expect bo.send(kidding) fails e
      and e.message == "That change {spoils_a_visit}. First ask your partner to cut it short."
  })
}
