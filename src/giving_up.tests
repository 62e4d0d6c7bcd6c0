// Cutting a visit short and dropping one, through the page.
import test_tabs { css }
import server/scenarios { wait }
import ./calendar { date, period }
import ./dry_periods
import ./fixtures { agreed, ann_and_bo_on, summer_farmer, winter_farmer }
import ./main { play }

with scenarios

test "a farmer whose herd kids early gets home, once his partner agrees" with test_tabs {
  play(() => {
    address = "/exchanges/{agreed(winter_farmer("ann"), summer_farmer("bo"))}"
    (ann, bo) = ann_and_bo_on("07-12")
    bos = bo.open_tab(address)
    bos.click("Ask to cut this visit short")
    bos.type("New last day", "2027-07-13")
    bos.click("Ask")

    kidding = Server.dry_periods.change(period("07-01", "08-31"), date("07-01"), date("07-13"))
    expect bo.send(kidding) fails e and e.message.contains("doesn't fit a visit")
    ann.open_tab(address).click("Accept")
    wait(2s)
    expect bos.texts(css(".dates .visit strong"))
      == ["Jul 10 – Jul 13, 2027", "Nov 8 – Nov 10, 2027"]
    bo.send(kidding)
  })
}

test "after the first visit, the two farmers can drop the second" with test_tabs {
  play(() => {
    address = "/exchanges/{agreed(winter_farmer("ann"), summer_farmer("bo"))}"
    (ann, bo) = ann_and_bo_on("09-01")
    anns = ann.open_tab(address)
    anns.click("Ask to drop the next visit")
    anns.click("Ask")
    bos = bo.open_tab(address)
    bos.click("Accept")
    expect bos.is_visible("Remainder: you give 14 milkings more than ann.")
    expect bos.is_visible("Completed")
    ann.send(Server.dry_periods.remove(period("11-01", "12-31")))
  })
}
