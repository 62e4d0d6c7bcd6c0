// Cutting a visit short and dropping one, on the server. Bo milks for Ann on July 10–16, and she
// for him on November 8–12. cuts_screens.tests has the page's half.
import tasks
import server/scenarios { kill, start }
import ./dry_periods
import ./exchanges
import ./fixtures {
  add_dry, agreed, ann_and_bo_on, approved_farmer, ask_for, ask_to_keep, date, get_sent_back, kept,
  period, plan_of, play, say_yes, schedule_of, seen_by, summer_profile, terms_of, usual_exchange,
}
import ./handovers

with scenarios

test "a visit is cut short once the partner accepts, even if a farm was sent back" {
  play(() => {
    (_, _, id) = usual_exchange()
    (ann, bo) = ann_and_bo_on("07-12")
    if each(false, true) { get_sent_back(bo) }
    shorter = kept(period("07-10", "07-13"), period("11-08", "11-10"))
    ask_to_keep(bo, id, shorter)
    expect say_yes(bo, id) fails e and e.kind is :forbidden
    expect terms_of(ann, id).agreed_schedule() == schedule_of()

    say_yes(ann, id)
    kill()
    start([])
    expect terms_of(bo, id).agreed_schedule() == shorter and shorter.remainder(:proposer) == 1
    summer = period("07-01", "08-31")
    expect bo.send(Server.dry_periods.change(summer, date("07-01"), date("07-12"))) fails e
      and e.message.contains("doesn't fit a visit")
    bo.send(Server.dry_periods.change(summer, date("07-01"), date("07-13")))
  })
}

test "after a cut, the other visit can be moved, but only at its new length" {
  play(() => {
    (_, _, id) = usual_exchange()
    (ann, bo) = ann_and_bo_on("07-12")
    july = period("07-10", "07-13")
    ask_to_keep(bo, id, kept(july, period("11-08", "11-10")))
    say_yes(ann, id)
    for last in ["11-16", "11-19"] {
      expect ask_to_keep(ann, id, kept(july, period("11-15", last))) fails e
        and e.message.contains("keep its length")
    }

    expect ask_for(ann, id, plan_of()) fails e and e.message.contains("keep its length")
    expect ask_to_keep(ann, id, kept(july, period("10-30", "11-01"))) fails e
      and e.message.contains("your own dry period")
    ask_to_keep(ann, id, kept(july, period("11-15", "11-17")))
    say_yes(bo, id)
    expect terms_of(ann, id).agreed_schedule() == kept(july, period("11-15", "11-17"))
  })
}

test "only days after today can be given up, and only once a visit has begun" {
  (july, november) = (period("07-10", "07-16"), period("11-08", "11-12"))
  (today, wanted, reason) = each(
    ("07-09", kept(period("07-10", "07-13"), period("11-08", "11-10")), "Until a visit has begun"),
    ("07-09", kept(july, none), "Until a visit has begun"),
    ("07-12", kept(period("07-10", "07-11"), period("11-08", "11-08")), "last day has passed"),
    ("07-12", kept(july, november), "don't balance"),
    ("07-12", kept(period("07-10", "07-17"), november), "don't balance"),
    ("07-12", kept(period("07-10", "07-13"), november), "don't balance"),
    ("07-12", kept(july, period("11-08", "11-09")), "Only the visit that's under way"),
    ("07-12", kept(none, november), "can't be dropped"),
    ("11-08", kept(july, none), "can't be dropped"),
  )

  play(() => {
    (_, _, id) = usual_exchange()
    (_, bo) = ann_and_bo_on(today)
    expect ask_to_keep(bo, id, wanted) fails e and e.message.contains(reason)
  })
}

test "a schedule with no visits is refused, even if it's sent without the page" {
  play(() => {
    (_, _, id) = usual_exchange()
    (_, bo) = ann_and_bo_on("07-12")
    var forged = Server.exchanges.ask(id, seen_by(bo, id), none)
    forged.body = forged.body.replace(`{"id":`, `{"wanted":{"is_cut":true},"id":`)
    expect bo.send(forged) fails e and e.message.contains("don't balance")
  })
}

test "the second visit can be cut short, which frees its days and leaves the first alone" {
  play(() => {
    (_, _, id) = usual_exchange()
    (ann, bo) = ann_and_bo_on("11-09")
    cy = approved_farmer("cy", summer_profile("cy"), "2028-07-01", "2028-08-31")
    next = plan_of("2028-07-10", "2028-07-14", "11-10")
    ask_to_keep(ann, id, kept(period("07-10", "07-16"), period("11-08", "11-09")))
    expect agreed(ann, cy, next) fails e and e.message.contains("You have another visit")
    say_yes(bo, id)
    expect terms_of(bo, id).schedule.remainder(:partner) == 8
    _ = agreed(ann, cy, next)

    expect ann.send(Server.handovers.of_partner(id)) is not none
    (ann_next_day, _) = ann_and_bo_on("11-10")
    expect ann_next_day.send(Server.handovers.of_partner(id)) is none
    expect ask_for(ann_next_day, id, none) fails e and e.message == "This exchange is over."
  })
}

test "a dropped visit stays dropped, while the one under way goes on" {
  play(() => {
    (_, _, id) = usual_exchange()
    (ann, bo) = ann_and_bo_on("07-12")
    ask_to_keep(ann, id, kept(period("07-10", "07-16"), none))
    say_yes(bo, id)
    ann.send(Server.dry_periods.remove(period("11-01", "12-31")))
    add_dry(ann, "11-01", "12-31")
    expect ask_for(ann, id, plan_of()) fails e and e.message.contains("keep its length")

    if each(true, false) {
      ask_to_keep(bo, id, kept(period("07-10", "07-13"), none))
      say_yes(ann, id)
      expect terms_of(bo, id).schedule.remainder(:partner) == 8
    } else {
      expect ann_and_bo_on("07-16").1.send(Server.handovers.of_partner(id)) is not none
      expect ann_and_bo_on("07-17").1.send(Server.handovers.of_partner(id)) is none
    }
  })
}

test "if one farmer accepts a cut just as the other asks for another, only one succeeds" {
  play(() => {
    (_, _, id) = usual_exchange()
    (ann, bo) = ann_and_bo_on("07-12")
    shorter = kept(period("07-10", "07-13"), period("11-08", "11-10"))
    ask_to_keep(bo, id, shorter)
    accepting = Server.exchanges.accept(id, seen_by(ann, id))
    dropping = Server.exchanges.ask(id, seen_by(bo, id), kept(period("07-10", "07-16"), none))
    simulate(only: [], () => {
      replies = tasks.map_index(2, i => if i == 0 {
        ann.post_call(accepting)
      } else {
        bo.post_call(dropping)
      })

      expect replies.count(reply => reply.status() == 200) == 1
      expect replies.count(reply => reply.contains("changed_elsewhere")) == 1
      expect terms_of(ann, id).schedule
        == if replies[0].status() == 200 { shorter } else { schedule_of() }
    })
  })
}
