// Recording missed milkings. Bo milks 14 times for Ann on July 10–16, and she 15 times for him on
// November 8–12.
import tasks
import server/scenarios { checkpoint, kill, start, wait }
import ../share/schedules { Missed }
import ../share/terms { MissedCount, Terms }
import ./exchanges
import ./fixtures {
  after_the_drop, agreed_payback, ann_and_bo, ann_and_bo_on, ask_for, ask_to_keep, ask_to_miss,
  get_sent_back, give_up, kept, owes, payback_of, period, plan_of, play, proposed, proposed_payback,
  say_yes, schedule_of, seen_by, set_account, terms_of, usual_exchange,
}
import ./handovers

with scenarios

test "missed milkings count once the partner accepts, and can be corrected when it's all over" {
  play(() => {
    (_, _, id) = usual_exchange()
    expect ask_to_miss(ann_and_bo_on("07-16").0, id, 4) fails e and e.message.contains("has ended")
    (ann, bo) = ann_and_bo_on("07-17")
    expect ask_to_miss(ann, id, 15) fails e and e.message.contains("more milkings than")
    expect ask_to_miss(ann, id, 0) fails e and e.message.contains("already recorded")
    expect ask_to_miss(ann, id, 1, host: :partner) fails e and e.message.contains("has ended")
    ask_to_miss(ann, id, 4)
    expect say_yes(ann, id) fails e and e.kind is :forbidden
    expect terms_of(ann, id).counted_at(:proposer) == 14
    say_yes(bo, id)
    kill()
    start([])
    recorded = terms_of(ann, id)
    expect recorded
      == Terms { status: :agreed, schedule: schedule_of(), missed: Missed { at_proposer: 4 } }
    expect recorded.counted_at(:proposer) == 10 and recorded.remainder(:proposer) == 5

    (ann_later, bo_later) = ann_and_bo_on("11-20")
    expect owes(bo_later, ann_later) == 5
    expect ask_to_miss(bo_later, id, 4) fails e and e.message.contains("already recorded")
    ask_to_miss(bo_later, id, 2)
    expect owes(bo_later, ann_later) == 5 and bo_later.send(Server.handovers.of_partner(id)) is none
    expect ask_for(ann_later, id, none) fails e and e.message == "This exchange is over."
    say_yes(ann_later, id)
    expect owes(bo_later, ann_later) == 3 and bo_later.send(Server.handovers.of_partner(id)) is none

    ask_to_miss(bo_later, id, 15, host: :partner)
    say_yes(ann_later, id)
    expect owes(ann_later, bo_later) == 12
    ask_to_miss(ann_later, id, 0)
    say_yes(bo_later, id)
    expect owes(ann_later, bo_later) == 14
  })
}

test "a count stays through every later step, and sizes nothing" {
  play(() => {
    (_, _, id) = usual_exchange()
    (ann, bo) = ann_and_bo_on("07-17")
    ask_to_miss(ann, id, 4)
    say_yes(bo, id)
    ask_to_miss(bo, id, 1)
    ann.send(Server.exchanges.decline(id, seen_by(ann, id)))
    ask_to_miss(bo, id, 2)
    ask_for(ann, id, plan_of(return_from: "12-01"))  // This replaces his request.
    say_yes(bo, id)
    moved = terms_of(bo, id)
    expect moved.schedule.at_partner?.period == period("12-01", "12-05")
      and moved.remainder(:proposer) == 5

    ask_to_keep(ann, id, kept(period("07-10", "07-16"), none))
    say_yes(bo, id)
    expect owes(ann, bo) == 10
    expect ask_to_miss(ann, id, 1, host: :partner) fails e
      and e.message == "That visit isn't agreed."
  })
}

test "a request outlasts its exchange, needs no approved farm, is mailed, and can be turned down" {
  play(() => {
    (_, _, id) = usual_exchange()
    (ann, bo) = ann_and_bo_on("11-12")
    for farmer in [copy ann, copy bo] { get_sent_back(farmer) }
    wait(20s)
    since = checkpoint()
    ask_to_miss(ann, id, 4)
    wait(20s)
    expect since.outgoing_calls("MAIL bo@example.com").size == 1

    (ann_later, bo_later) = ann_and_bo_on("11-13")
    expect bo_later.send(Server.exchanges.one(id)).obstacle is none
    seen = seen_by(ann_later, id)
    (farmer, answer, debt) = each(
      (copy bo_later, Server.exchanges.accept(id, seen), 5),
      (copy bo_later, Server.exchanges.decline(id, seen), 1),
      (copy ann_later, Server.exchanges.withdraw(id, seen), 1),
    )

    farmer.send(answer)
    expect owes(bo_later, ann_later) == debt and terms_of(farmer, id).request is none
    expect terms_of(farmer, id).agreed_schedule() == schedule_of()
  })
}

test "nothing is missed in a visit that was never agreed, or was called off" {
  play(() => {
    (ann, bo) = ann_and_bo()
    id = proposed(ann, bo)
    if each(true, false) {
      say_yes(bo, id)
      ask_for(ann, id, none)
      say_yes(bo, id)
    }

    expect ask_to_miss(ann_and_bo_on("07-17").0, id, 4) fails e
      and e.message == "That visit isn't agreed."
  })
}

test "a smaller debt stops a payback that isn't agreed yet, but not one that is" {
  play(() => {
    (ann, bo, july) = after_the_drop()
    id = proposed_payback(bo, ann, payback_of(host: :proposer))
    is_accepted_first = each(false, true)
    if is_accepted_first { say_yes(ann, id) }
    ask_to_miss(ann, july, 6)
    say_yes(bo, july)
    if is_accepted_first {
      expect owes(bo, ann) == 7
      ask_to_keep(bo, id, schedules.of_payback(payback_of("12-13", "12-17", :proposer)))
      say_yes(ann, id)
      expect owes(bo, ann) == 7
    } else {
      expect owes(ann, bo) == 8
      expect say_yes(ann, id) fails e and e.message.contains("longer than the debt now allows")
      ask_to_keep(ann, id, schedules.of_payback(payback_of("12-06", "12-08", :proposer)))
      say_yes(bo, id)
      expect owes(bo, ann) == 1
    }
  })
}

test "a payback can't be accepted once the debt has changed direction" {
  play(() => {
    (ann, bo, july) = after_the_drop()
    _ = agreed_payback(ann, bo, payback_of("11-15", "11-16"))
    id = proposed_payback(ann, bo, payback_of("12-01", "12-01"))
    ask_to_miss(ann, july, 14)
    say_yes(bo, july)
    expect owes(bo, ann) == 6
    expect say_yes(bo, id) fails e and e.message.contains("Only the farmer who owes")
  })
}

test "nobody records missed milkings alone" {
  play(() => {
    (_, _, id) = usual_exchange()
    (ann, _) = ann_and_bo_on("09-01")
    set_account("bo", is_disabled: true)
    ask_to_miss(ann, id, 4)
    expect say_yes(ann, id) fails e and e.kind is :forbidden
    expect ann.send(Server.exchanges.give_up_alone(id, seen_by(ann, id), schedule_of())) fails e
      and e.kind is :forbidden
    dropped = kept(period("07-10", "07-16"), none)
    ann.send(Server.exchanges.give_up_alone(id, seen_by(ann, id), dropped))
    expect terms_of(ann, id) == Terms { status: :agreed, schedule: dropped }
  })
}

test "if one farmer accepts a count just as the other asks for another, only one succeeds" {
  play(() => {
    (ann, bo, id) = after_the_drop()
    ask_to_miss(ann, id, 1)
    accepting = Server.exchanges.accept(id, seen_by(bo, id))
    raising = Server.exchanges.ask_to_record(id, seen_by(ann, id), MissedCount {
      host: :proposer,
      milkings: 14,
    })

    simulate(only: [], () => {
      replies = tasks.map_index(2, i => if i == 0 {
        bo.post_call(accepting)
      } else {
        ann.post_call(raising)
      })

      expect replies.count(reply => reply.status() == 200) == 1
      expect replies.count(reply => reply.contains("changed_elsewhere")) == 1
      expect owes(ann, bo) == if replies[0].status() == 200 { 13 } else { 14 }
    })
  })
}

test "a helper who declines the missed milkings still holds the host to the return visit" {
  play(() => {
    (_, _, id) = usual_exchange()
    (ann, bo) = ann_and_bo_on("07-20")
    ask_to_miss(ann, id, 14)
    bo.send(Server.exchanges.decline(id, seen_by(bo, id)))
    expect terms_of(ann, id).agreed_visit(:partner)?.period == period("11-08", "11-12")
    expect give_up(ann, id, kept(period("07-10", "07-16"), none)) fails e
      and e.message == "Your partner can answer, so you have to ask them."

    (ann_later, bo_later) = ann_and_bo_on("11-13")
    expect owes(bo_later, ann_later) == 1
  })
}
