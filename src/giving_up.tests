// Cutting a visit short and dropping one, through the page.
import test_tabs { css }
import server/scenarios { wait }
import ./calendar { date, period }
import ./dry_periods
import ./fixtures { agreed, ann_and_bo_on, summer_farmer, summer_plan_of, winter_farmer }
import ./main { play }

with scenarios

test "a farmer whose herd kids early gets home, once his partner agrees" with test_tabs {
  play(() => {
    address = "/exchanges/{agreed(winter_farmer("ann"), summer_farmer("bo"))}"
    (ann, bo) = ann_and_bo_on("07-12")
    bos = bo.open_tab(address)
    bos.click("Ask to cut this visit short")
    bos.type("New last day", "2027-07-13")
    bos.click("Ask")

    kidding = Server.dry_periods.change(period("07-01", "08-31"), date("07-01"), date("07-13"))
    expect bo.send(kidding) fails e and e.message.contains("doesn't fit a visit")
    ann.open_tab(address).click("Accept")
    wait(2s)
    expect bos.texts(css(".dates .visit strong"))
      == ["Jul 10 – Jul 13, 2027", "Nov 8 – Nov 10, 2027"]
    bo.send(kidding)
  })
}

test "after the first visit, the two farmers can drop the second" with test_tabs {
  play(() => {
    address = "/exchanges/{agreed(winter_farmer("ann"), summer_farmer("bo"))}"
    (ann, bo) = ann_and_bo_on("09-01")
    anns = ann.open_tab(address)
    anns.click("Ask to drop the next visit")
    anns.click("Ask")
    bos = bo.open_tab(address)
    bos.click("Accept")
    expect bos.is_visible("Remainder: you give 14 milkings more than ann.")
    expect bos.is_visible("Completed")
    ann.send(Server.dry_periods.remove(period("11-01", "12-31")))
  })
}

// The days are before, at the start of, in and at the end of each visit.
test "on any day, two farmers who agree can be free of each other by tomorrow" with test_tabs {
  set_time_limit(5m)
  (today, tomorrow) = each(
    ("07-09", "07-10"),
    ("07-10", "07-11"),
    ("07-15", "07-16"),
    ("07-16", "07-17"),
    ("11-07", "11-08"),
    ("11-08", "11-09"),
    ("11-11", "11-12"),
    ("11-12", "11-13"),
  )
  is_anns_proposal = each(true, false)
  play(() => {
    address = "/exchanges/{usual_exchange(is_anns_proposal)}"
    (ann, bo) = ann_and_bo_on(today)
    for _ in 0..2 {
      asking = ann.open_tab(address)
      button = asking.texts(css(".dates button")).first() else break
      asking.click(button)
      asking.click("Ask")
      bo.open_tab(address).click("Accept")
    }

    (ann_next_day, bo_next_day) = ann_and_bo_on(tomorrow)
    expect ann_next_day.open_tab("/").texts(css("section h2")) == ["Earlier exchanges"]
    ann_next_day.send(Server.dry_periods.remove(period("11-01", "12-31")))
    bo_next_day.send(Server.dry_periods.remove(period("07-01", "08-31")))
  })
}

// Either way, Bo milks for Ann on July 10–16, and she for him on November 8–12.
fn usual_exchange(is_anns_proposal: Bool) -> Text {
  (ann, bo) = (winter_farmer("ann"), summer_farmer("bo"))
  if is_anns_proposal { return agreed(ann, bo) }
  agreed(bo, ann, summer_plan_of("11-08", "11-12", "07-10"))
}
