// An exchange has one open request at a time, so a farmer is told before they replace one.
import test_tabs { BrowserTab, css }
import server/scenarios { TestClient, wait }
import ./exchanges
import ./fixtures {
  Language, after_the_drop, agreed_payback, ann_and_bo, ann_and_bo_on, ask_to_keep, ask_to_miss,
  day, kept, owes, payback_of, period, play, proposed, say_yes, seen_by, set_account, terms_of,
  usual_exchange,
}
import ./threads { ShownEntry }

with scenarios, test_tabs

const july = "Jul 10 – Jul 16, 2027"
const november = "Nov 8 – Nov 12, 2027"
const will_go = "If you go ahead, that request is replaced, and can no longer be accepted."

fn warnings(tab: BrowserTab) -> List<Text> { tab.texts(css("dialog .replacing")) }
fn replaced(tab: BrowserTab) -> List<Text> { tab.texts(css(".thread .replaced p")) }

fn start_to_record(tab: BrowserTab, dates: Str, milkings: Int) {
  tab.click("Record missed milkings for {dates}")
  tab.type("Milkings missed", "{milkings}")
}

test "a farmer who's told that her first count would go backs out, and both are recorded" {
  play(() => {
    (_, _, id) = usual_exchange()
    (ann, bo) = ann_and_bo_on("11-20")
    tab = ann.open_tab("/exchanges/{id}")
    start_to_record(tab, july, 4)
    expect warnings(tab).is_empty()
    tab.click("Ask")

    start_to_record(tab, november, 1)
    expect warnings(tab) == ["You've asked to record missed milkings (4 for {july}). {will_go}"]
    tab.click("Cancel")
    say_yes(bo, id)
    wait(2s)

    start_to_record(tab, november, 1)
    expect warnings(tab).is_empty()
    tab.click("Ask")
    say_yes(bo, id)
    wait(2s)
    expect owes(bo, ann) == 4 and replaced(tab).is_empty()
  })
}

test "if she goes ahead, both read in the thread that the first count was replaced" {
  play(() => {
    (_, _, id) = usual_exchange()
    (ann, bo) = ann_and_bo_on("11-20")
    tab = ann.open_tab("/exchanges/{id}")
    for (dates, milkings) in [(july, 4), (november, 1)] {
      start_to_record(tab, dates, milkings)
      tab.click("Ask")
    }

    say_yes(bo, id)
    expect owes(bo, ann) == 0
    for reader in [tab, bo.open_tab("/exchanges/{id}")] {
      expect replaced(reader) == ["Asked to record 4 missed milkings for {july}"]
      expect reader.has_text(css(".thread .replaced"), "This request was replaced")
    }
  })
}

test "whoever starts to drop a visit is told whose request to cut one short would go" {
  play(() => {
    (_, _, id) = usual_exchange()
    (ann, bo) = ann_and_bo_on("07-12")
    ask_to_keep(bo, id, kept(period("07-10", "07-12"), period("11-08", "11-09")))
    before = terms_of(ann, id)
    (anns, bos) = (ann.open_tab("/exchanges/{id}"), bo.open_tab("/exchanges/{id}"))
    for (tab, whose) in [(bos, "You've asked"), (anns, "bo asks")] {
      tab.click("Ask to drop the next visit")
      expect warnings(tab) == ["{whose} to cut a visit short. {will_go}"]
      tab.click("Cancel")
    }

    set_account("bo", is_disabled: true)
    wait(2s)
    anns.click("Drop the next visit alone")
    expect warnings(anns) == ["bo asks to cut a visit short. {will_go}"]
    expect terms_of(ann, id) == before
  })
}

// ## Every request, and every way to replace it

table Asked | words: Str {
  nothing   | ""
  move      | "to change the dates"
  call_off  | "to call this exchange off"
  cut_short | "to cut a visit short"
  drop      | "to drop a visit"
  count     | "to record missed milkings (4 for Jul 10 – Jul 16, 2027)"
}

// Whichever kind of exchange it is, Ann milks for Bo at the partner's farm.
fn Asked.send(self, farmer: TestClient, id: Str, today: Str) {
  terms = terms_of(farmer, id)
  wanted = match self {
    :nothing => return
    :count => return ask_to_miss(farmer, id, 4)
    :move => terms.schedule.moved(:partner, day("12-13"))
    :call_off => none
    :cut_short =>
      terms.schedule.after(:end_on(terms.host_to_cut_short(day(today)) else :partner, day(today)))
    :drop => terms.schedule.after(:drop(:partner))
  }

  farmer.send(Server.exchanges.ask(id, seen_by(farmer, id), wanted))
}

fn thread(reader: TestClient, id: Str) -> List<ShownEntry> {
  reader.send(Server.threads.entries(id))
}

// Presses one of the page's controls, whatever it is, and goes ahead until a step is taken.
// Returns what was in front of the farmer at the last press.
fn go_ahead(farmer: TestClient, id: Str) -> Text? {
  (tab, before) = (farmer.open_tab("/exchanges/{id}"), thread(farmer, id).size)
  answers = ["Accept", "Decline", "Withdraw", "Send"]
  controls = tab.texts(css("main button, main .button")).filter(it => not answers.has(it))
  if controls.is_empty() { return none }
  tab.click(controls[each(0..controls.size)])

  var read = ""
  for _ in 0..2 {
    if thread(farmer, id).size > before { break }
    if tab.count(css("dialog")) == 0 {
      tab.type("Starts on", "2027-12-20")
      read = ""
      tab.click("Send these dates")
    } else {
      if tab.is_visible("Milkings missed") { tab.type("Milkings missed", "1") }
      read = tab.texts(css("dialog")).join("")
      tab.click(css("dialog button:last-child"))
    }
  }

  expect thread(farmer, id).size > before
  read
}

// Checks that the farmer is told first, and the thread marks the request, just if `lost` goes.
fn check_told(farmer: TestClient, id: Str, lost: Text?) {
  read = go_ahead(farmer, id) else return
  marks = thread(farmer, id).map(it => it.was_replaced)
  if lost is some(request) {
    expect read.contains("{request}. {will_go}") and marks.find(true) == marks.size - 2
    expect marks.last() == false
  } else {
    expect not read.contains(will_go) and not marks.has(true)
  }
}

test "no control replaces an open request untold, and none warns of one that isn't there" {
  set_time_limit(10m)
  (is_payback, today, asked) = each(
    (false, "06-01", Asked.nothing),
    (false, "06-01", Asked.move),
    (false, "06-01", Asked.call_off),
    (false, "07-12", Asked.nothing),
    (false, "07-12", Asked.move),
    (false, "07-12", Asked.cut_short),
    (false, "07-12", Asked.drop),
    (false, "09-01", Asked.drop),
    (false, "09-01", Asked.count),
    (false, "11-09", Asked.count),
    (false, "11-20", Asked.count),
    (true, "11-01", Asked.move),
    (true, "11-01", Asked.call_off),
    (true, "12-07", Asked.cut_short),
  )

  play(() => {
    id = if is_payback {
      (ann, bo, _) = after_the_drop()
      agreed_payback(ann, bo, payback_of())
    } else {
      usual_exchange().2
    }

    (ann, bo) = ann_and_bo_on(today)
    (is_own, is_disabled) = (each(true, false), each(false, true))
    asked.send(if is_own { ann } else { bo }, id, today)
    if is_disabled { set_account("bo", is_disabled: true) }
    whose = if is_own { "You've asked" } else { "bo asks" }
    lost = if asked is :nothing { none } else { some("{whose} {asked.words}") }
    check_told(ann, id, lost)
  })
}

test "other dates for a proposal replace nothing, and nor does a request after one has lapsed" {
  play(() => {
    (ann, bo) = ann_and_bo()
    id = proposed(ann, bo)
    if each("proposal", "lapsed") == "proposal" { return check_told(bo, id, none) }
    say_yes(bo, id)
    Asked.move.send(bo, id, "03-01")
    check_told(ann_and_bo_on("11-13").0, id, none)
  })
}

test "the thread marks just the requests that were open when they went, whatever came between" {
  play(() => {
    (_, _, id) = usual_exchange()
    (ann, bo) = ann_and_bo_on("09-01")
    Asked.move.send(ann, id, "09-01")
    bo.send(Server.threads.write(id, "I'd rather not."))
    Asked.count.send(bo, id, "09-01")
    bo.send(Server.exchanges.withdraw(id, seen_by(bo, id)))
    Asked.move.send(ann, id, "09-01")
    say_yes(bo, id)

    // The visit is now in December, so the exchange is still open until it's dropped.
    (ann_later, bo_later) = ann_and_bo_on("11-20")
    for asked in [Asked.drop, Asked.count, Asked.drop] { asked.send(ann_later, id, "11-20") }
    say_yes(bo_later, id)
    marks = thread(bo_later, id).map(it => it.was_replaced)
    expect marks.size == 12 and marks.count(it => it) == 3 and marks[2] and marks[8] and marks[9]
  })
}

test "a request that comes while a farmer is choosing isn't replaced before they're told" {
  play(() => {
    (_, _, id) = usual_exchange()
    (ann, bo) = ann_and_bo_on("07-12")
    tab = ann.open_tab("/exchanges/{id}")
    tab.click("Ask to drop the next visit")
    Asked.cut_short.send(bo, id, "07-12")
    wait(each(0s, 2s))
    tab.click("Ask")
    wait(2s)
    expect terms_of(ann, id).request?.by == :partner
    expect warnings(tab) == ["bo asks to cut a visit short. {will_go}"]
  })
}

test "a farmer backs out of other dates, or of calling off alone, and the request stays open" {
  play(() => {
    (_, _, id) = usual_exchange()
    (ann, bo) = ann_and_bo_on("06-01")
    Asked.call_off.send(bo, id, "06-01")
    before = terms_of(ann, id)
    tab = ann.open_tab("/exchanges/{id}/dates")
    expect tab.is_visible("bo asks to call this exchange off. {will_go}")
    tab.type("Starts on", "2027-12-20")
    for button in ["Send these dates", "Cancel", "Back to the exchange"] { tab.click(button) }
    set_account("bo", is_disabled: true)
    wait(2s)
    for button in ["Call it off alone", "Cancel"] { tab.click(button) }
    expect terms_of(ann, id) == before
  })
}

test "the warning and the thread's mark are in French, and fit a small phone" {
  play(() => {
    (_, _, id) = usual_exchange()
    (ann, bo) = ann_and_bo_on("11-20")
    ask_to_miss(bo, id, 4)
    tab = Language.fr.open(ann, "/exchanges/{id}")
    tab.resize(320, 640)
    tab.click("Noter des traites manquées (8 nov. – 12 nov. 2027)")
    tab.type("Traites manquées", "1")
    expect warnings(tab) == [
      "bo demande à noter des traites manquées (4 sur la période 10 juil. – 16 juil. 2027). Si vous continuez, cette demande sera remplacée et ne pourra plus être acceptée.",
    ]
    expect not tab.overflows_horizontally(css("html, dialog, .replacing"))
    tab.click("Demander")
    expect tab.has_text(css(".replaced"), "Cette demande a été remplacée et n’est plus valable.")
    expect not tab.overflows_horizontally(css("html, .thread"))
  })
}

test "the warning is in sight in a dialog that's taller than the phone" {
  play(() => {
    (_, _, id) = usual_exchange()
    (ann, bo) = ann_and_bo_on("07-12")
    Asked.move.send(bo, id, "07-12")
    tab = ann.open_tab("/exchanges/{id}")
    tab.resize(320, 640)
    tab.click(each("Ask to drop the next visit", "Ask to cut this visit short"))
    tab.focus("Ask")
    (warning, dialog) = (tab.bounding_box(css(".replacing")), tab.bounding_box(css("dialog")))
    expect warning.y >= dialog.y and not warning.overlaps(tab.bounding_box("Ask"))
  })
}
