import server/scenarios { kill, start }
import ./account { signed_in }
import ./farms { own_farm }
import ./fixtures { plan_of, proposed, say_yes, seen_by, summer_farmer, terms_of, winter_farmer }
import ./main { play }

with scenarios

test "a proposal is agreed once the other farmer accepts it, and nobody else can" {
  play(() => {
    (ann, bo) = (winter_farmer("ann"), summer_farmer("bo"))
    id = proposed(ann, bo)
    expect say_yes(ann, id) fails e and e.message.contains("Only your partner")
    for outsider in [summer_farmer("cy"), signed_in("admin")] {
      expect outsider.send(Server.exchanges.mine()).is_empty()
      expect terms_of(outsider, id) fails e and e.kind is :not_found
      expect outsider.send(Server.exchanges.accept(id, seen_by(bo, id))) fails e
        and e.kind is :not_found
    }

    say_yes(bo, id)
    kill()
    start([])
    expect terms_of(ann, id) == Terms { status: :agreed, plan: plan_of() }
    expect say_yes(bo, id) fails e and e.message == "There's no request to answer."
  })
}

test "two farms have one proposal at a time, until it's declined or withdrawn" {
  play(() => {
    (ann, bo) = (winter_farmer("ann"), summer_farmer("bo"))
    first = proposed(ann, bo)
    expect proposed(ann, bo) fails e and e.message.contains("already a proposal")
    expect bo.send(Server.exchanges.withdraw(first, seen_by(bo, first))) fails e
      and e.message.contains("no request")
    bo.send(Server.exchanges.decline(first, seen_by(bo, first)))

    second = proposed(ann, bo)
    on_bos_screen = seen_by(bo, second)
    ann.send(Server.exchanges.withdraw(second, seen_by(ann, second)))
    expect bo.send(Server.exchanges.accept(second, on_bos_screen)) fails e
      and e.code == "changed_elsewhere"
    expect say_yes(bo, second) fails e and e.message == "This exchange is over."
    expect bo.send(Server.exchanges.mine()).map(it => it.terms.status) == [:declined, :withdrawn]
  })
}

test "a proposal is saved once, even if the server crashes or the reply is lost" {
  play(() => {
    (ann, bo) = (winter_farmer("ann"), summer_farmer("bo"))
    proposing = Server.exchanges.propose(own_farm(bo).id, plan_of())
    same_call = ann.with_header("idempotency-key", "first-proposal")
    _ = simulate(() => same_call.post_call(proposing))
    _ = same_call.send(proposing)
    expect bo.send(Server.exchanges.mine()).size == 1
  })
}
