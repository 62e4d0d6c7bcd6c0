import test_tabs { css }
import server/scenarios { wait }
import ./fixtures {
  add_dry, agreed, ann_and_bo, ask_for, plan_of, play, proposed, say_yes, signed_in,
}

with scenarios

test "a partner sees a farmer's notes only while their exchange is agreed" with test_tabs {
  play(() => {
    (ann, bo) = ann_and_bo()
    anns = ann.open_tab("/farm")
    anns.click("Handover notes")
    anns.type("Phone", "06 39 98 12 34")
    anns.type("Milking instructions", "The key is under the churn.")
    anns.click("Save my notes")

    id = proposed(ann, bo)
    bos = bo.open_tab("/exchanges/{id}")
    expect not bos.received_text().contains("churn")
    bos.click("Accept")
    expect bos.texts(css(".handover dd")) == ["06 39 98 12 34", "The key is under the churn."]
    expect ann.send(Server.handovers.of_partner(id)) == Handover {}
    expect signed_in("admin").send(Server.handovers.of_partner(id)) fails e and e.kind is :not_found

    ask_for(ann, id, none)
    say_yes(bo, id)
    expect bo.send(Server.handovers.of_partner(id)) is none
  })
}

test "the notes are hidden again after the last visit" {
  play(() => {
    (ann, bo) = ann_and_bo()
    add_dry(bo, "03-02", "03-02")
    add_dry(ann, "03-03", "03-03")
    reading = Server.handovers.of_partner(agreed(ann, bo, plan_of("03-02", "03-02", "03-03")))
    wait(48h)
    expect ann.send(reading) is not none
    wait(24h)
    expect ann.send(reading) is none
  })
}
