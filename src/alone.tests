// What a farmer can do when their partner's account is disabled.
import test_tabs { css }
import server/scenarios { checkpoint, wait }
import ./fixtures { agreed, ann_and_bo_on, summer_farmer, winter_farmer }
import ./main { play }
import ./people { set_account }

with scenarios

test "a farmer is told that their partner is disabled, and calls the exchange off alone"
    with test_tabs {
  play(() => {
    address = "/exchanges/{agreed(winter_farmer("ann"), summer_farmer("bo"))}"
    (ann, _) = ann_and_bo_on("06-01")
    wait(20s)
    since = checkpoint()
    set_account("bo", is_disabled: true)
    wait(20s)
    expect since.outgoing_calls("MAIL ann@example.com").size == 1

    tab = ann.open_tab(address)
    expect tab.has_text(css(".alert"), "account is disabled")
    expect not tab.is_visible("Suggest other dates")
    tab.click("Call it off alone")
    tab.click("Confirm")
    expect tab.is_visible("Called off")
    expect tab.texts(css(".thread b")).last() == "You"
    expect tab.texts(css(".thread p")).last() == "Called the exchange off alone"
    _ = agreed(ann, summer_farmer("cy"))
  })
}
