import test_tabs { css }
import server/scenarios { kill, start, wait }
import ./fixtures {
  add_dry, agreed, ann_and_bo, ask_for, get_sent_back, own_farm, plan_of, play, proposed, say_yes,
  schedule_of, seen_by, signed_in, summer_farmer, terms_of, usual_exchange, winter_farmer,
}

with scenarios

test "a proposal is agreed once the other farmer accepts it, and nobody else can" {
  play(() => {
    (ann, bo) = ann_and_bo()
    id = proposed(ann, bo)
    expect say_yes(ann, id) fails e and e.message.contains("Only your partner")
    for outsider in [summer_farmer("cy"), signed_in("admin")] {
      expect outsider.send(Server.exchanges.mine()).is_empty()
      expect terms_of(outsider, id) fails e and e.kind is :not_found
      expect outsider.send(Server.exchanges.accept(id, seen_by(bo, id))) fails e
        and e.kind is :not_found
    }

    say_yes(bo, id)
    kill()
    start([])
    expect terms_of(ann, id) == Terms { status: :agreed, schedule: schedule_of() }
    expect say_yes(bo, id) fails e and e.message == "There's no request to answer."
  })
}

test "two farms have one proposal at a time, until it's declined or withdrawn" {
  play(() => {
    (ann, bo) = ann_and_bo()
    first = proposed(ann, bo)
    expect proposed(ann, bo) fails e and e.message.contains("already a proposal")
    expect bo.send(Server.exchanges.withdraw(first, seen_by(bo, first))) fails e
      and e.message.contains("no request")
    bo.send(Server.exchanges.decline(first, seen_by(bo, first)))

    second = proposed(ann, bo)
    on_bos_screen = seen_by(bo, second)
    ann.send(Server.exchanges.withdraw(second, seen_by(ann, second)))
    expect bo.send(Server.exchanges.accept(second, on_bos_screen)) fails e
      and e.message == "This exchange is over."
    expect say_yes(bo, second) fails e and e.message == "This exchange is over."
    expect bo.send(Server.exchanges.mine()).map(it => it.terms.status) == [:declined, :withdrawn]
  })
}

test "a proposal is saved once, even if the server crashes or the reply is lost" {
  play(() => {
    (ann, bo) = ann_and_bo()
    proposing = Server.exchanges.propose(own_farm(bo).id, plan_of())
    same_call = ann.with_header("idempotency-key", "first-proposal")
    _ = simulate(() => same_call.post_call(proposing))
    _ = same_call.send(proposing)
    expect bo.send(Server.exchanges.mine()).size == 1
  })
}

test "a farmer who answers with other dates has to wait for the proposer" {
  play(() => {
    (ann, bo, later) = (winter_farmer("ann"), summer_farmer("bo"), plan_of(return_from: "12-01"))
    id = proposed(ann, bo)
    expect ask_for(bo, id, none) fails e and e.message.contains("nothing to call off")
    expect ask_for(bo, id, plan_of()) fails e and e.message.contains("already has")
    ask_for(bo, id, later)
    expect say_yes(bo, id) fails e and e.kind is :forbidden
    say_yes(ann, id)
    expect terms_of(bo, id).agreed_schedule() == schedules.of(later)
  })
}

test "agreed dates stand until the other farmer accepts a change" {
  play(() => {
    (ann, bo, id) = usual_exchange()
    changes: List<Plan?> = [plan_of("08-01", "08-03"), none]
    for wanted in changes {
      standing = terms_of(ann, id)
      ask_for(ann, id, wanted)
      expect terms_of(bo, id).agreed_schedule() == standing.schedule
      expect say_yes(ann, id) fails e and e.kind is :forbidden
      bo.send(Server.exchanges.decline(id, seen_by(bo, id)))
      expect terms_of(bo, id) == standing

      ask_for(bo, id, wanted)
      say_yes(ann, id)
      expect terms_of(bo, id).agreed_schedule() == wanted.map(schedules.of)
    }

    // Calling it off has freed the days.
    _ = agreed(ann, bo, plan_of("08-01", "08-03"))
  })
}

test "dates that are swapped in while a farmer is deciding aren't accepted" {
  play(() => {
    (ann, bo, id) = usual_exchange()
    expect ask_for(ann, id, plan_of("09-01", "09-07")) fails e and e.message.contains("dry period")
    ask_for(ann, id, plan_of("07-11", "07-17"))
    on_bos_screen = seen_by(bo, id)
    ask_for(ann, id, plan_of("07-01", "08-31"))
    expect bo.send(Server.exchanges.accept(id, on_bos_screen)) fails e
      and e.code == "changed_elsewhere"
  })
}

test "once a visit has begun, only the other can be moved, and neither can be called off" {
  play(() => {
    (ann, bo) = ann_and_bo()
    add_dry(bo, "03-01", "03-31")
    id = agreed(ann, bo, plan_of("03-02", "03-08"))
    ask_for(ann, id, none)
    wait(24h)
    expect say_yes(bo, id) fails e and e.message.contains("can't be called off")
    expect ask_for(bo, id, none) fails e and e.message.contains("can't be called off")
    expect ask_for(ann, id, plan_of("03-10", "03-16")) fails e and e.message.contains("has begun")
    ask_for(ann, id, plan_of("03-02", "03-08", "12-01"))
    say_yes(bo, id)
  })
}

// ## Through the page

test "each farmer sees the visits and the remainder from their own side" with test_tabs {
  play(() => {
    (ann, bo) = ann_and_bo()
    address = "/exchanges/{proposed(ann, bo)}"
    (anns, bos) = (ann.open_tab(address), bo.open_tab(address))
    expect anns.texts(css(".visit.vacation strong")) == ["Jul 10 – Jul 16, 2027"]
    expect bos.texts(css(".visit.vacation strong")) == ["Nov 8 – Nov 12, 2027"]
    expect bos.texts(css(".visit-title")) == ["You milk for ann", "Your vacation"]
    expect bos.texts(css(".visit small"))
      == ["Saturday to Friday · 7 days", "Monday to Friday · 5 days"]
    expect anns.texts(css(".sum")) == ["7 days × 2 = 14 milkings", "5 days × 3 = 15 milkings"]
    expect bos.texts(css(".sum")) == anns.texts(css(".sum")).reversed()
    expect anns.count(css(".vacation .blocks span")) == 7
    expect anns.attribute(css(".vacation .blocks"), "style") == "width: 93%;"
    expect anns.is_visible("Remainder: you give 1 milking more than bo.")
    expect bos.is_visible("Remainder: ann gives 1 milking more than you.")

    expect anns.is_visible("Waiting for bo to answer.") and not anns.is_visible("Accept")
    bos.set_network(each(:ok, :lost_reply(1)))
    bos.click("Accept")
    wait(45s)
    expect anns.is_visible("Agreed") and bos.is_visible("Agreed dates")
  })
}

test "an exchange is called off only when the other farmer accepts that" with test_tabs {
  play(() => {
    (ann, bo, id) = usual_exchange()
    address = "/exchanges/{id}"
    anns = ann.open_tab(address)
    anns.click("Ask to call it off")
    anns.click("Ask")
    bos = bo.open_tab(address)
    expect bos.is_visible("ann asks to call this exchange off") and bos.is_visible("Agreed dates")

    answer = each("Accept", "Decline", "Withdraw")
    if answer == "Withdraw" { anns.click(answer) } else { bos.click(answer) }
    if answer == "Decline" { bos.click("Decline it") }
    wait(2s)
    expect anns.texts(css(".badge")) == [if answer == "Accept" { "Called off" } else { "Agreed" }]
    expect anns.count(css(".request")) == 0
  })
}

test "a proposal that can no longer be accepted says why" with test_tabs {
  play(() => {
    (ann, bo) = ann_and_bo()
    id = proposed(ann, bo)
    _ = agreed(winter_farmer("zoe"), bo)
    tab = bo.open_tab("/exchanges/{id}")
    expect tab.has_text(css(".alert"), "You have another visit agreed")
      and not tab.is_visible("Accept")
  })
}

test "a farmer can read an exchange in French, even what the server says of it" with test_tabs {
  play(() => {
    (ann, bo) = ann_and_bo()
    id = proposed(ann, bo)
    _ = agreed(winter_farmer("zoe"), bo)
    tab = bo.open_tab("/exchanges/{id}")
    tab.click("Français")
    expect tab.is_visible("ann propose ces dates")
    expect tab.texts(css(".visit.vacation strong")) == ["8 nov. – 12 nov. 2027"]
    expect tab.texts(css(".sum")) == ["5 jours × 3 = 15 traites", "7 jours × 2 = 14 traites"]
    expect tab.has_text(css(".remainder"), "ann assure 1 traite de plus que vous.")
    expect tab.has_text(css(".alert"), "Vous avez déjà un remplacement convenu")
    tab.click("English")
    expect tab.is_visible("ann proposes these dates")
  })
}

test "an exchange stands if a farm loses its approval, and the partner is warned" with test_tabs {
  play(() => {
    (ann, bo, id) = usual_exchange()
    tab = ann.open_tab(if each(true, false) { "/" } else { "/exchanges/{id}" })
    expect tab.count(css(".alert")) == 0
    get_sent_back(bo, "Your tank is broken.")
    wait(2s)
    expect tab.has_text(css(".alert"), "isn't approved at the moment") and tab.is_visible("Agreed")
    expect not tab.received_text().contains("tank is broken")
  })
}
