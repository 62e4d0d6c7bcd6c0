import test_tabs { css }
import server/scenarios { wait }
import ./exchanges
import ./fixtures {
  ask_for, plan_of, play, proposed, seen_by, signed_in, summer_farmer, usual_exchange,
  winter_farmer,
}

with scenarios

test "both farmers see every message and step, in order, and only this exchange's" with test_tabs {
  play(() => {
    (ann, bo, id) = usual_exchange()
    _ = proposed(ann, bo, plan_of("08-01", "08-07", "12-01"))
    ask_for(bo, id, none)
    ann.send(Server.exchanges.decline(id, seen_by(ann, id)))

    (anns, bos) = (ann.open_tab("/exchanges/{id}"), bo.open_tab("/exchanges/{id}"))
    anns.type("Your message", "We've booked the ferry!")
    anns.click("Send")
    wait(2s)
    expect anns.value("Your message") == ""
    expect bos.texts(css(".thread b")) == ["ann", "You", "You", "ann", "ann"]
    expect bos.texts(css(".thread p")) == [
      "Dates proposed: Jul 10 – Jul 16, 2027 and Nov 8 – Nov 12, 2027",
      "Request accepted",
      "Asked to call the exchange off",
      "Request declined",
      "We've booked the ferry!",
    ]
  })
}

test "nobody else can read a thread or write in it" {
  play(() => {
    id = proposed(winter_farmer("ann"), summer_farmer("bo"))
    for outsider in [summer_farmer("cy"), signed_in("admin")] {
      expect outsider.send(Server.threads.entries(id)) fails e and e.kind is :not_found
      expect outsider.send(Server.threads.write(id, "Hello")) fails e and e.kind is :not_found
    }
  })
}
