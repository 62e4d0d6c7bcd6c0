// An exchange has one open request at a time, so a farmer is told before they replace one.
import test_tabs { BrowserTab, css }
import server/scenarios { wait }
import ./calendar { period }
import ./fixtures {
  agreed, ann_and_bo_on, ask_to_keep, kept, owes, say_yes, summer_farmer, terms_of, winter_farmer,
}
import ./main { play }
import ./people { set_account }

with scenarios, test_tabs

const july = "Jul 10 – Jul 16, 2027"
const november = "Nov 8 – Nov 12, 2027"
const will_go = "If you go ahead, that request is replaced, and can no longer be accepted."

fn usual_exchange() -> Text { agreed(winter_farmer("ann"), summer_farmer("bo")) }

fn warnings(tab: BrowserTab) -> List<Text> { tab.texts(css("dialog .replacing")) }
fn replaced(tab: BrowserTab) -> List<Text> { tab.texts(css(".thread .replaced p")) }

fn start_to_record(tab: BrowserTab, dates: Str, milkings: Int) {
  tab.click("Record missed milkings for {dates}")
  tab.type("Milkings missed", "{milkings}")
}

test "a farmer who's told that her first count would go backs out, and both are recorded" {
  play(() => {
    id = usual_exchange()
    (ann, bo) = ann_and_bo_on("11-20")
    tab = ann.open_tab("/exchanges/{id}")
    start_to_record(tab, july, 4)
    expect warnings(tab).is_empty()
    tab.click("Ask")

    start_to_record(tab, november, 1)
    expect warnings(tab) == ["You've asked to record missed milkings (4 for {july}). {will_go}"]
    tab.click("Cancel")
    say_yes(bo, id)
    wait(2s)

    start_to_record(tab, november, 1)
    expect warnings(tab).is_empty()
    tab.click("Ask")
    say_yes(bo, id)
    wait(2s)
    expect owes(bo, ann) == 4 and replaced(tab).is_empty()
  })
}

test "if she goes ahead, both read in the thread that the first count was replaced" {
  play(() => {
    id = usual_exchange()
    (ann, bo) = ann_and_bo_on("11-20")
    tab = ann.open_tab("/exchanges/{id}")
    for (dates, milkings) in [(july, 4), (november, 1)] {
      start_to_record(tab, dates, milkings)
      tab.click("Ask")
    }

    say_yes(bo, id)
    expect owes(bo, ann) == 0
    for reader in [tab, bo.open_tab("/exchanges/{id}")] {
      expect replaced(reader) == ["Asked to record 4 missed milkings for {july}"]
      expect reader.has_text(css(".thread .replaced"), "This request was replaced")
    }
  })
}

test "whoever starts to drop a visit is told whose request to cut one short would go" {
  play(() => {
    id = usual_exchange()
    (ann, bo) = ann_and_bo_on("07-12")
    ask_to_keep(bo, id, kept(period("07-10", "07-12"), period("11-08", "11-09")))
    before = terms_of(ann, id)
    (anns, bos) = (ann.open_tab("/exchanges/{id}"), bo.open_tab("/exchanges/{id}"))
    for (tab, whose) in [(bos, "You've asked"), (anns, "bo asks")] {
      tab.click("Ask to drop the next visit")
      expect warnings(tab) == ["{whose} to cut a visit short. {will_go}"]
      tab.click("Cancel")
    }

    set_account("bo", is_disabled: true)
    wait(2s)
    anns.click("Drop the next visit alone")
    expect warnings(anns) == ["bo asks to cut a visit short. {will_go}"]
    expect terms_of(ann, id) == before
  })
}
