import tasks
import server/scenarios { TestClient, checkpoint, kill, start, wait }
import ./exchanges
import ./fixtures {
  after_the_drop, ann_and_bo_on, ask_for, ask_to_keep, ask_to_miss, kept, payback_of, period,
  plan_of, play, proposed, proposed_payback, say_yes, seen_by, set_account, summer_farmer,
  until_just_before_midnight, usual_exchange, winter_farmer,
}
import ./threads

with scenarios

const too_many = "You've sent 100 requests and messages today. You can send more tomorrow."

type Nuisance = proposals | requests | messages

fn pester(farmer: TestClient, partner: TestClient, id: Str, nuisance: Nuisance) {
  match nuisance {
    :proposals => {
      proposal = proposed(farmer, partner, plan_of("08-01", "08-07", "12-01"))
      farmer.send(Server.exchanges.withdraw(proposal, seen_by(farmer, proposal)))
    }
    :requests => ask_for(farmer, id, none)
    :messages => farmer.send(Server.threads.write(id, "Hello?"))
  }
}

test "one farmer can't flood another with proposals, requests or messages" {
  set_time_limit(5m)
  (nuisance, mails) =
    each((Nuisance.proposals, 198), (Nuisance.requests, 99), (Nuisance.messages, 1))
  play(() => {
    (ann, bo, id) = usual_exchange()
    wait(20s)
    since = checkpoint()
    for _ in 0..99 { pester(ann, bo, id, nuisance) }
    for next in Nuisance.all {
      expect pester(ann, bo, id, next) fails e and e.message == too_many
    }

    wait(5m)
    expect since.outgoing_calls("MAIL bo@example.com").size == mails
  })
}

test "a farmer who has sent all that they may can still answer, and starts afresh at midnight" {
  set_time_limit(5m)
  play(() => {
    (ann, bo, id) = usual_exchange()

    // A refusal costs nothing, and of three messages that race for the last place, one gets it.
    expect proposed(ann, bo) fails e and e.message.contains("another visit")
    for _ in 0..98 { pester(ann, bo, id, :messages) }
    replies = tasks.map_index(3, i => ann.post_call(Server.threads.write(id, "Message {i}")))
    expect replies.map(reply => reply.status()).sorted() == [200, 400, 400]

    ask_for(bo, id, none)
    ann.send(Server.exchanges.decline(id, seen_by(ann, id)))
    ask_for(bo, id, plan_of("08-01", "08-07"))
    say_yes(ann, id)

    kill()
    start([])
    wait(until_just_before_midnight)
    expect pester(ann, bo, id, :messages) fails e and e.message == too_many
    wait(6m)
    pester(ann, bo, id, :messages)
  })
}

test "cutting a visit short counts toward the hundred, even alone" {
  set_time_limit(5m)
  play(() => {
    (_, _, id) = usual_exchange()
    (ann, _) = ann_and_bo_on("07-12")
    (july, stopping) = (period("07-10", "07-16"), kept(period("07-10", "07-12"), none))
    for _ in 0..99 { ask_to_keep(ann, id, kept(july, none)) }
    set_account("bo", is_disabled: true)
    ann.send(Server.exchanges.give_up_alone(id, seen_by(ann, id), kept(july, none)))
    expect ask_to_keep(ann, id, stopping) fails e and e.message == too_many
    expect ann.send(Server.exchanges.give_up_alone(id, seen_by(ann, id), stopping)) fails e
      and e.message == too_many
  })
}

test "so do proposing a payback and asking to record missed milkings" {
  set_time_limit(5m)
  play(() => {
    (ann, bo, id) = after_the_drop()
    for _ in 0..98 { ask_to_miss(ann, id, 1) }
    payback = proposed_payback(ann, bo, payback_of())
    ann.send(Server.exchanges.withdraw(payback, seen_by(ann, payback)))
    expect ask_to_miss(ann, id, 2) fails e and e.message == too_many
    expect proposed_payback(ann, bo, payback_of()) fails e and e.message == too_many
  })
}

test "in one day, a farmer can ask twenty farms, suggest other dates to each, and write to each" {
  set_time_limit(5m)
  play(() => {
    ann = winter_farmer("ann")
    for i in 0..20 {
      id = proposed(ann, summer_farmer("farmer-{i}"))
      ask_for(ann, id, plan_of("08-01", "08-07"))
      for message in ["Hello", "Is there a bed?", "Thank you"] {
        ann.send(Server.threads.write(id, message))
      }
    }

    expect ann.send(Server.exchanges.mine()).size == 20
  })
}
