import test_tabs { css }
import server/scenarios { wait }
import ./fixtures { agreed, plan_of, play, proposed, signed_in, summer_farmer, winter_farmer }

test "only an adviser sees every exchange, and the totals of the agreed ones"
    with scenarios, test_tabs {
  play(() => {
    office = signed_in("admin").open_tab("/overview")
    expect office.is_visible("Nobody has proposed an exchange yet.")
    ann = winter_farmer("ann")
    _ = agreed(ann, summer_farmer("bo"))
    _ = proposed(ann, summer_farmer("cy"), plan_of("08-01", "08-03", "12-01"))
    wait(2s)
    expect office.texts(css(".stats dd")) == ["1", "12", "29"]
    expect office.texts(css("tbody td")) == [
      "Ferme ann Aug 1 – Aug 3, 2027 · 6 milkings",
      "Ferme cy Dec 1 – Dec 2, 2027 · 6 milkings",
      "0",
      "Proposed",
      "Ferme ann Jul 10 – Jul 16, 2027 · 14 milkings",
      "Ferme bo Nov 8 – Nov 12, 2027 · 15 milkings",
      "1",
      "Agreed",
    ]
    expect ann.send(Server.overview.exchanges()) fails e and e.kind is :forbidden
  })
}
