// Looking for a partner who can come on given days.
import test_tabs { BrowserTab, css }
import server/scenarios { TestClient }
import ./exchanges
import ./farms { own_farm }
import ./fixtures { agreed, plan_of, schedule_of, summer_farmer, winter_farmer }
import ./main { play }

with scenarios

fn planner_address(partner: TestClient, first: Str, last: Str) -> Text {
  "/partners/{own_farm(partner).id}?first={first}&last={last}"
}

fn dates_in(tab: BrowserTab) -> (Text, Text) { (tab.value("First day"), tab.value("Last day")) }

test "the planner opens on the vacation in its address, with a return visit that fits"
    with test_tabs {
  play(() => {
    (ann, bo) = (winter_farmer("ann"), summer_farmer("bo"))

    // These 62 days take 42 to pay back, which wouldn't fit after the start that suits a week.
    tab = ann.open_tab(planner_address(bo, "2027-07-01", "2027-08-31"))
    expect dates_in(tab) == ("2027-07-01", "2027-08-31")
    tab.click("Send these dates")
    expect bo.send(Server.exchanges.mine()).map(it => it.terms.plan)
      == [schedule_of("07-01", "08-31", "11-11")]
  })
}

test "the planner keeps a vacation that's no longer possible, and says so" with test_tabs {
  (first, last) = each(("2027-07-10", "2027-07-16"), ("2027-02-01", "2027-02-07"))
  play(() => {
    (ann, bo) = (winter_farmer("ann"), summer_farmer("bo"))
    _ = agreed(winter_farmer("di"), bo, plan_of("07-16", "07-20"))
    tab = ann.open_tab(planner_address(bo, first, last))
    expect dates_in(tab) == (first, last)
    expect tab.has_text(css(".vacation .alert"), "aren't possible")
      and tab.is_disabled("Send these dates")
  })
}

test "the planner suggests a week if its address has no whole vacation" with test_tabs {
  play(() => {
    (ann, bo) = (winter_farmer("ann"), summer_farmer("bo"))
    for last in ["", "2027-07-09", "soon"] {
      tab = ann.open_tab(planner_address(bo, "2027-07-10", last))
      expect dates_in(tab) == ("2027-07-28", "2027-08-03")
    }
  })
}
