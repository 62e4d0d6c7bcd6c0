// An exchange has one open request at a time, so a farmer is told before they replace one.
import test_tabs { BrowserTab, css }
import server/scenarios { TestClient, wait }
import ./calendar { day, period }
import ./exchanges
import ./fixtures {
  after_the_drop, agreed, agreed_payback, ann_and_bo_on, ask_to_keep, ask_to_miss, kept, owes,
  payback_of, proposed, say_yes, seen_by, summer_farmer, terms_of, winter_farmer,
}
import ./main { play }
import ./people { set_account }

with scenarios, test_tabs

const july = "Jul 10 – Jul 16, 2027"
const november = "Nov 8 – Nov 12, 2027"
const will_go = "If you go ahead, that request is replaced, and can no longer be accepted."

fn usual_exchange() -> Text { agreed(winter_farmer("ann"), summer_farmer("bo")) }

fn warnings(tab: BrowserTab) -> List<Text> { tab.texts(css("dialog .replacing")) }
fn replaced(tab: BrowserTab) -> List<Text> { tab.texts(css(".thread .replaced p")) }

fn start_to_record(tab: BrowserTab, dates: Str, milkings: Int) {
  tab.click("Record missed milkings for {dates}")
  tab.type("Milkings missed", "{milkings}")
}

test "a farmer who's told that her first count would go backs out, and both are recorded" {
  play(() => {
    id = usual_exchange()
    (ann, bo) = ann_and_bo_on("11-20")
    tab = ann.open_tab("/exchanges/{id}")
    start_to_record(tab, july, 4)
    expect warnings(tab).is_empty()
    tab.click("Ask")

    start_to_record(tab, november, 1)
    expect warnings(tab) == ["You've asked to record missed milkings (4 for {july}). {will_go}"]
    tab.click("Cancel")
    say_yes(bo, id)
    wait(2s)

    start_to_record(tab, november, 1)
    expect warnings(tab).is_empty()
    tab.click("Ask")
    say_yes(bo, id)
    wait(2s)
    expect owes(bo, ann) == 4 and replaced(tab).is_empty()
  })
}

test "if she goes ahead, both read in the thread that the first count was replaced" {
  play(() => {
    id = usual_exchange()
    (ann, bo) = ann_and_bo_on("11-20")
    tab = ann.open_tab("/exchanges/{id}")
    for (dates, milkings) in [(july, 4), (november, 1)] {
      start_to_record(tab, dates, milkings)
      tab.click("Ask")
    }

    say_yes(bo, id)
    expect owes(bo, ann) == 0
    for reader in [tab, bo.open_tab("/exchanges/{id}")] {
      expect replaced(reader) == ["Asked to record 4 missed milkings for {july}"]
      expect reader.has_text(css(".thread .replaced"), "This request was replaced")
    }
  })
}

test "whoever starts to drop a visit is told whose request to cut one short would go" {
  play(() => {
    id = usual_exchange()
    (ann, bo) = ann_and_bo_on("07-12")
    ask_to_keep(bo, id, kept(period("07-10", "07-12"), period("11-08", "11-09")))
    before = terms_of(ann, id)
    (anns, bos) = (ann.open_tab("/exchanges/{id}"), bo.open_tab("/exchanges/{id}"))
    for (tab, whose) in [(bos, "You've asked"), (anns, "bo asks")] {
      tab.click("Ask to drop the next visit")
      expect warnings(tab) == ["{whose} to cut a visit short. {will_go}"]
      tab.click("Cancel")
    }

    set_account("bo", is_disabled: true)
    wait(2s)
    anns.click("Drop the next visit alone")
    expect warnings(anns) == ["bo asks to cut a visit short. {will_go}"]
    expect terms_of(ann, id) == before
  })
}

// ## Every request, and every way to replace it

table Asked | words: Str {
  nothing   | ""
  move      | "to change the dates"
  call_off  | "to call this exchange off"
  cut_short | "to cut a visit short"
  drop      | "to drop a visit"
  count     | "to record missed milkings (4 for Jul 10 – Jul 16, 2027)"
}

// Whichever kind of exchange it is, Ann milks for Bo at the partner's farm.
fn Asked.send(self, farmer: TestClient, id: Str, today: Str) {
  terms = terms_of(farmer, id)
  wanted = match self {
    :nothing => return
    :count => return ask_to_miss(farmer, id, 4)
    :move => terms.plan.moved(:partner, day("12-13"))
    :call_off => none
    :cut_short =>
      terms.plan.after(:end_on(terms.host_to_cut_short(day(today)) else :partner, day(today)))
    :drop => terms.plan.after(:drop(:partner))
  }

  farmer.send(Server.exchanges.ask(id, seen_by(farmer, id), wanted))
}

// Presses one of the page's controls, whatever it is, and goes ahead until the exchange changes.
// Returns what was in front of the farmer at the last press.
fn go_ahead(farmer: TestClient, id: Str) -> Text? {
  (tab, before) = (farmer.open_tab("/exchanges/{id}"), terms_of(farmer, id))
  answers = ["Accept", "Decline", "Withdraw", "Send"]
  controls = tab.texts(css("main button, main .button")).filter(it => not answers.has(it))
  if controls.is_empty() { return none }
  tab.click(controls[each(0..controls.size)])

  var read = ""
  for _ in 0..2 {
    if terms_of(farmer, id) != before { break }
    if tab.count(css("dialog")) == 0 {
      tab.type("Starts on", "2027-12-20")
      read = ""
      tab.click("Send these dates")
    } else {
      if tab.is_visible("Milkings missed") { tab.type("Milkings missed", "1") }
      read = tab.texts(css("dialog")).join("")
      tab.click(css("dialog button:last-child"))
    }
  }

  expect terms_of(farmer, id) != before
  read
}

// Checks that the farmer is told first, and both in the thread, just if `lost` goes.
fn check_told(farmer: TestClient, partner: TestClient?, id: Str, lost: Text?) {
  steps = farmer.open_tab("/exchanges/{id}").texts(css(".thread p"))
  read = go_ahead(farmer, id) else return
  expect if lost is some(request) {
    read.contains("{request}. {will_go}")
  } else {
    not read.contains(will_go)
  }

  for reader in [some(farmer), partner].filter_map(it => it) {
    expect replaced(reader.open_tab("/exchanges/{id}"))
      == (if lost is none { [] } else { [steps[steps.size - 1]] })
  }
}

test "no control replaces an open request untold, and none warns of one that isn't there" {
  set_time_limit(5m)
  (is_payback, today, asked) = each(
    (false, "06-01", Asked.nothing),
    (false, "06-01", Asked.move),
    (false, "06-01", Asked.call_off),
    (false, "07-12", Asked.nothing),
    (false, "07-12", Asked.move),
    (false, "07-12", Asked.cut_short),
    (false, "07-12", Asked.drop),
    (false, "09-01", Asked.drop),
    (false, "09-01", Asked.count),
    (false, "11-09", Asked.count),
    (false, "11-20", Asked.count),
    (true, "11-01", Asked.move),
    (true, "11-01", Asked.call_off),
    (true, "12-07", Asked.cut_short),
  )

  play(() => {
    id = if is_payback {
      (ann, bo, _) = after_the_drop()
      agreed_payback(ann, bo, payback_of())
    } else {
      usual_exchange()
    }

    (ann, bo) = ann_and_bo_on(today)
    (is_own, is_disabled) = (each(true, false), each(false, true))
    asked.send(if is_own { ann } else { bo }, id, today)
    if is_disabled { set_account("bo", is_disabled: true) }
    whose = if is_own { "You've asked" } else { "bo asks" }
    lost = if asked is :nothing { none } else { some("{whose} {asked.words}") }
    check_told(ann, if is_disabled { none } else { some(bo) }, id, lost)
  })
}

test "other dates for a proposal replace nothing, and nor does a request after one has lapsed" {
  play(() => {
    (ann, bo) = (winter_farmer("ann"), summer_farmer("bo"))
    id = proposed(ann, bo)
    if each("proposal", "lapsed") == "proposal" { return check_told(bo, ann, id, none) }
    say_yes(bo, id)
    Asked.move.send(bo, id, "03-01")
    (ann_later, bo_later) = ann_and_bo_on("11-13")
    check_told(ann_later, bo_later, id, none)
  })
}
