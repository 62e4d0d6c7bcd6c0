import server/scenarios { TestClient, checkpoint, wait }
import ./exchanges
import ./fixtures { agreed, ask_for, plan_of, proposed, seen_by, summer_farmer, winter_farmer }
import ./main { play }
import ./threads

with scenarios

const too_many = "You've sent 100 requests and messages today. You can send more tomorrow."

type Nuisance = proposals | requests | messages

fn pester(farmer: TestClient, partner: TestClient, id: Str, nuisance: Nuisance) {
  match nuisance {
    :proposals => {
      proposal = proposed(farmer, partner, plan_of("08-01", "08-07", "12-01"))
      farmer.send(Server.exchanges.withdraw(proposal, seen_by(farmer, proposal)))
    }
    :requests => ask_for(farmer, id, none)
    :messages => farmer.send(Server.threads.write(id, "Hello?"))
  }
}

test "one farmer can't flood another with proposals, requests or messages" {
  set_time_limit(5m)
  (nuisance, mails) =
    each((Nuisance.proposals, 198), (Nuisance.requests, 99), (Nuisance.messages, 1))
  play(() => {
    (ann, bo) = (winter_farmer("ann"), summer_farmer("bo"))
    id = agreed(ann, bo)
    wait(20s)
    since = checkpoint()
    for _ in 0..99 { pester(ann, bo, id, nuisance) }
    for next in Nuisance.all {
      expect pester(ann, bo, id, next) fails e and e.message == too_many
    }

    wait(5m)
    expect since.outgoing_calls("MAIL bo@example.com").size == mails
  })
}
