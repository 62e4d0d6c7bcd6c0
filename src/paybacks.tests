// Paying a debt back. After the drop, Ann owes Bo 14 milkings, and his farm milks three times a
// day.
import tasks
import server/scenarios { TestClient, checkpoint, kill, start, wait }
import ../share/plans { Payback, Visit }
import ../share/schedules
import ./debts
import ./dry_periods
import ./exchanges
import ./fixtures {
  add_dry, after_the_drop, agreed, agreed_payback, ann_and_bo_on, ask_for, ask_to_keep, date, day,
  edit_profile, get_approved, get_sent_back, kept, owes, own_farm, payback_of, period, plan_of,
  play, proposed, proposed_payback, say_yes, seen_by, set_account, signed_in_on, terms_of,
  usual_exchange,
}
import ./handovers
import ./matching

with scenarios

const too_long = "That payback is longer than the debt now allows."

fn ask_to_move(farmer: TestClient, id: Str, wanted: Payback) {
  ask_to_keep(farmer, id, schedules.of_payback(wanted))
}

fn at_anns(first: Str, last: Str) -> Payback {
  Payback { host: :proposer, visit: Visit { period: period(first, last), milkings_per_day: 2 } }
}

test "a debt of half a day can't be paid back until it has grown" {
  play(() => {
    _ = usual_exchange()
    (ann, bo) = ann_and_bo_on("11-13")
    add_dry(bo, "2028-07-01", "2028-08-31")
    expect proposed_payback(ann, bo, at_anns("2028-08-01", "2028-08-01")) fails e
      and e.message == "The debt is too small for a whole day of payback."
    add_dry(ann, "2028-11-01", "2028-12-31")
    _ = agreed(ann, bo, plan_of("2028-07-10", "2028-07-16", "2028-11-08"))

    (ann_later, bo_later) = ann_and_bo_on("2028-11-13")
    add_dry(bo_later, "2029-07-01", "2029-08-31")
    expect proposed_payback(ann_later, bo_later, at_anns("2029-07-10", "2029-07-11")) fails e
      and e.message == too_long
    _ = agreed_payback(ann_later, bo_later, at_anns("2029-07-10", "2029-07-10"))
    expect bo_later.send(Server.debts.mine()).is_empty()
    expect proposed_payback(ann_later, bo_later, at_anns("2029-07-20", "2029-07-20")) fails e
      and e.message == "Neither of you owes the other any milkings."
  })
}

test "either farmer can propose a payback without a match, and it counts once it's accepted" {
  play(() => {
    (ann, bo, _) = after_the_drop()
    expect ann.send(Server.matching.candidate(own_farm(bo).id)).fit is :no_dates
    (proposer, partner, host) = if each(true, false) {
      (copy ann, copy bo, plans.Side.partner)
    } else {
      (copy bo, copy ann, plans.Side.proposer)
    }

    expect proposed_payback(proposer, partner, payback_of("12-06", "12-11", host)) fails e
      and e.message == too_long
    expect proposed_payback(proposer, partner, payback_of("10-30", "11-03", host)) fails e
      and e.message.contains("dry period")
    expect proposed_payback(proposer, partner, payback_of(host: host.other())) fails e
      and e.message == "Only the farmer who owes milkings can pay them back."

    id = proposed_payback(proposer, partner, payback_of(host: host))
    expect proposed_payback(partner, proposer, payback_of(host: host.other())) fails e
      and e.message.contains("already a proposal")
    expect owes(ann, bo) == 14 and ann.send(Server.handovers.of_partner(id)) is none
    say_yes(partner, id)
    kill()
    start([])
    expect owes(bo, ann) == 1

    for (today, may_read) in [("12-10", true), ("12-11", false)] {
      (ann_then, bo_then) = ann_and_bo_on(today)
      expect owes(bo_then, ann_then) == 1
      for farmer in [ann_then, bo_then] {
        expect (farmer.send(Server.handovers.of_partner(id)) is not none) == may_read
      }
    }
  })
}

test "a debt is paid in several visits, and one that's called off is owed again" {
  play(() => {
    (ann, bo, _) = after_the_drop()
    first = agreed_payback(ann, bo, payback_of("11-15", "11-16"))
    expect owes(ann, bo) == 8
    expect proposed_payback(ann, bo, payback_of("12-01", "12-04")) fails e and e.message == too_long
    expect proposed_payback(ann, bo, payback_of("11-16", "11-18")) fails e
      and e.message == "You have another visit agreed on some of those days."
    _ = agreed_payback(ann, bo, payback_of("12-01", "12-03"))
    expect owes(bo, ann) == 1

    ask_for(bo, first, none)
    expect owes(bo, ann) == 1
    say_yes(ann, first)
    expect owes(ann, bo) == 5
  })
}

test "an agreed payback binds both farms, moves only at its length, and can be cut short" {
  play(() => {
    (ann, bo, _) = after_the_drop()
    id = agreed_payback(ann, bo, payback_of())
    kidding = Server.dry_periods.change(period("11-01", "12-31"), date("11-01"), date("12-09"))
    expect ann.send(kidding) fails e and e.message.contains("to move it or call it off")
    expect edit_profile(bo, farm => farm.department = "07") fails e
      and e.message.contains("can't change department")
    for last in ["12-16", "12-18"] {
      expect ask_to_move(bo, id, payback_of("12-13", last)) fails e
        and e.message == "A payback that's moved has to keep its length."
    }

    ask_to_move(bo, id, payback_of("12-13", "12-17"))
    if each(true, false) {
      say_yes(ann, id)
      expect terms_of(bo, id).schedule.as_payback() == payback_of("12-13", "12-17")
      expect owes(bo, ann) == 1
      return
    }

    (ann_then, bo_then) = ann_and_bo_on("12-07")
    expect ask_for(ann_then, id, none) fails e and e.message.contains("can't be called off")
    ended =
      terms_of(ann_then, id).schedule.after(:end_on(:partner, day("12-07"))) else panic("it's on")
    ask_to_keep(ann_then, id, ended)
    say_yes(bo_then, id)
    expect terms_of(bo_then, id).schedule.as_payback() == payback_of("12-06", "12-07")
    expect owes(ann_then, bo_then) == 8
  })
}

test "other dates for a payback are checked against the debt, and never change its kind" {
  play(() => {
    (ann, bo, _) = after_the_drop()
    add_dry(bo, "2028-07-01", "2028-08-31")
    next_year = plan_of("2028-07-10", "2028-07-16")
    ordinary = proposed(ann, bo, next_year)
    expect proposed_payback(ann, bo, payback_of()) fails e
      and e.message.contains("already a proposal")
    expect ask_to_move(bo, ordinary, payback_of()) fails e and e.message.contains("has one visit")
    ann.send(Server.exchanges.withdraw(ordinary, seen_by(ann, ordinary)))

    id = proposed_payback(ann, bo, payback_of())
    expect ask_for(bo, id, next_year) fails e and e.message.contains("has one visit")
    expect ask_to_keep(bo, id, kept(none, period("12-06", "12-07"))) fails e
      and e.message.contains("has one visit")
    expect ask_to_move(bo, id, payback_of("12-13", "12-18")) fails e and e.message == too_long
    ask_to_move(bo, id, payback_of("12-13", "12-14"))
    say_yes(ann, id)
    expect owes(ann, bo) == 8
  })
}

test "a payback needs both farms approved, and only its helper to know the other's parlor" {
  play(() => {
    (ann, bo, _) = after_the_drop()
    edit_profile(bo, farm => farm.can_run = [:bucket])
    expect proposed_payback(ann, bo, payback_of()) fails e and e.message.contains("isn't open")
    get_approved(bo)
    id = proposed_payback(ann, bo, payback_of())
    get_sent_back(ann)
    expect say_yes(bo, id) fails e and e.message.contains("have to be approved")
    get_approved(ann)
    say_yes(bo, id)
  })
}

test "a disabled farmer's partner is mailed, calls a payback off alone, and owes it again" {
  play(() => {
    (ann, bo, _) = after_the_drop()
    (id, bo_id) = (agreed_payback(ann, bo, payback_of()), own_farm(bo).id)
    wait(20s)
    ann_then = signed_in_on("ann", "10-01")
    since = checkpoint()
    set_account("bo", is_disabled: true)
    wait(20s)
    expect since.outgoing_calls("MAIL ann@example.com").size == 1

    ann_then.send(Server.exchanges.give_up_alone(id, seen_by(ann_then, id), none))
    expect ann_then.send(Server.debts.mine()).map(it => it.owed) == [-14]
    expect ann_then.send(Server.exchanges.propose_payback(bo_id, payback_of())) fails e
      and e.message == "That farm isn't open to exchanges."
  })
}

test "if a payback is accepted just as both farmers propose another, the debt is paid only once" {
  play(() => {
    (ann, bo, _) = after_the_drop()
    id = proposed_payback(ann, bo, payback_of())
    accepting = Server.exchanges.accept(id, seen_by(bo, id))
    hers = Server.exchanges.propose_payback(own_farm(bo).id, payback_of("11-15", "11-19"))
    his = Server.exchanges.propose_payback(
      own_farm(ann).id,
      payback_of("11-22", "11-26", :proposer),
    )
    simulate(only: [], () => {
      replies = tasks.map_index(3, i => match i {
        0 => bo.post_call(accepting)
        1 => ann.post_call(hers)
        else => bo.post_call(his)
      })

      expect replies.map(reply => reply.status()) == [200, 400, 400]
      expect owes(bo, ann) == 1
    })
  })
}
