// Choosing dates through the page.
import test_tabs { css }
import server/scenarios { wait }
import ./exchanges
import ./fixtures {
  add_dry, after_the_drop, agreed, agreed_payback, ann_and_bo, ann_and_bo_on, ask_for, ask_to_keep,
  kept, own_farm, payback_of, period, plan_of, play, say_yes, schedule_of, summer_farmer, terms_of,
  until_just_before_midnight, usual_exchange, winter_farmer,
}

with scenarios

test "a farmer picks a vacation on the calendar, and the return visit is sized" with test_tabs {
  play(() => {
    (tab, bo) = (winter_farmer("ann").open_tab("/"), summer_farmer("bo"))
    tab.click("Partners")
    tab.click("Propose dates")
    expect tab.value("First day") == "2027-07-28" and tab.value("Last day") == "2027-08-03"
    expect tab.is_visible("Possible days: Nov 1 – Dec 31, 2027")

    // July 2027 begins on a Thursday, so its calendar has three blanks.
    expect tab.count(css(".vacation .month:first-of-type > span")) == 3
    for day in ["July 10, 2027", "July 17, 2027", "November 8, 2027"] { tab.click(day) }
    expect tab.texts(css("output")) == ["Nov 8 – Nov 12, 2027"]
    expect tab.texts(css(".relief [aria-pressed=true]")) == ["8", "9", "10", "11", "12"]
    expect tab.is_visible("Remainder: bo gives 1 milking more than you.")

    tab.set_network(each(:ok, :lost_reply(1)))
    tab.click("Send these dates")
    wait(45s)
    expect tab.is_visible("You've proposed these dates")
    expect bo.send(Server.exchanges.mine()).map(it => it.terms.schedule)
      == [schedule_of("07-10", "07-17")]
    tab.click("Partners")
    expect tab.is_visible("See the proposal") and not tab.is_visible("Propose dates")
  })
}

test "the calendar offers only the free days, in the months that have them" with test_tabs {
  play(() => {
    (ann, bo) = ann_and_bo()
    add_dry(bo, "06-28", "06-29")
    _ = agreed(winter_farmer("zoe"), bo, plan_of("07-06", "08-28"))
    tab = ann.open_tab("/partners")
    tab.click("Propose dates")
    free_days = css(".vacation .day:not([disabled])")
    expect tab.texts(free_days) == ["1", "2", "3", "4", "5", "29", "30", "31"]
    expect tab.is_disabled(css(".vacation .later"))

    tab.click(css(".vacation .earlier"))
    expect tab.texts(css(".vacation .month b")) == ["June 2027", "July 2027"]
    expect tab.texts(free_days) == ["28", "29", "1", "2", "3", "4", "5"]
    expect tab.is_disabled(css(".vacation .earlier"))
  })
}

test "dates that don't fit can't be sent, and the planner says why" with test_tabs {
  play(() => {
    (_, tab) = (summer_farmer("bo"), winter_farmer("ann").open_tab("/partners"))
    tab.click("Propose dates")
    tab.type("Starts on", "2027-12-28")
    expect tab.has_text(css(".relief .alert"), "aren't possible")
      and tab.is_disabled("Send these dates")
    tab.type("Starts on", "2027-12-27")
    expect tab.is_enabled("Send these dates")
    tab.type("Last day", "2027-07-01")
    expect tab.has_text(css("form"), "the first day before the last")
      and tab.is_disabled("Send these dates")

    // A year that's only half typed counts as no date, and a mistyped one mustn't flood the page.
    tab.type("First day", "0202-07-01")
    expect tab.has_text(css("form"), "Fill in all three dates")
    tab.type("First day", "1027-07-01")
    expect tab.is_disabled("Send these dates") and tab.count(css(".blocks span")) == 2
  })
}

test "a farmer asks to move an agreed visit, and it moves when the other accepts" with test_tabs {
  play(() => {
    (ann, bo, id) = usual_exchange()
    address = "/exchanges/{id}"
    bos = bo.open_tab(address)
    bos.click("Suggest other dates")
    expect bos.texts(css(".visit-title")) == ["You milk for ann", "Your vacation"]
    bos.click("December 1, 2027")
    bos.click("Send these dates")

    anns = ann.open_tab(address)
    expect anns.is_visible("bo asks to change the dates")
    expect anns.texts(css(".request del")) == ["Nov 8 – Nov 12, 2027"]
    expect anns.texts(css(".dates .relief strong")) == ["Nov 8 – Nov 12, 2027"]
    anns.click("Accept")
    expect anns.texts(css(".dates .relief strong")) == ["Dec 1 – Dec 5, 2027"]
  })
}

test "a visit that has begun is fixed, even if an old request would have moved it" with test_tabs {
  play(() => {
    (ann, bo) = ann_and_bo()
    add_dry(bo, "03-01", "03-31")
    id = agreed(ann, bo, plan_of("03-02", "03-08"))
    ask_for(bo, id, plan_of("03-12", "03-18"))
    wait(24h)
    tab = ann.open_tab("/exchanges/{id}")
    expect tab.is_visible("Under way")
    tab.click("Suggest other dates")
    expect tab.is_disabled("First day") and tab.is_disabled("Last day")
    tab.click("December 1, 2027")
    tab.click("Send these dates")
    tab.click("Replace it")
    expect terms_of(bo, id).request?.change == :move(schedule_of("03-02", "03-08", "12-01"))

    tab.click("Withdraw")
    expect tab.is_visible("Suggest other dates") and not tab.is_visible("Ask to call it off")
  })
}

test "a return visit that has begun fixes the vacation's length" with test_tabs {
  play(() => {
    (ann, bo) = ann_and_bo()
    add_dry(ann, "03-01", "03-31")
    id = agreed(ann, bo, plan_of(return_from: "03-02"))
    wait(24h)
    tab = ann.open_tab("/exchanges/{id}/dates")
    expect tab.is_disabled("Starts on")
    for too_short_or_long in ["2027-07-12", "2027-07-20"] {
      tab.type("Last day", too_short_or_long)
      expect tab.is_disabled("Send these dates")
      expect tab.texts(css(".alert"))
        == ["One visit has begun, so give the other a length that matches it."]
      expect tab.texts(css("output")) == ["Mar 2 – Mar 6, 2027"] and tab.count(css(".balance")) == 0
    }

    tab.type("First day", "2027-07-14")
    expect tab.count(css(".alert")) == 0
      and tab.is_visible("Remainder: you give 1 milking more than bo.")
    tab.click("Send these dates")
    expect terms_of(bo, id).request?.change == :move(schedule_of("07-14", "07-20", "03-02"))
  })
}

test "a vacation that begins while the planner is open is shown as it was agreed" with test_tabs {
  play(() => {
    (ann, bo) = ann_and_bo()
    add_dry(bo, "03-01", "03-31")
    id = agreed(ann, bo, plan_of("03-02", "03-08"))
    wait(until_just_before_midnight)
    tab = ann.open_tab("/exchanges/{id}/dates")
    tab.type("Last day", "2027-03-05")
    wait(6m)
    expect tab.is_disabled("Last day") and tab.value("Last day") == "2027-03-08"
    expect tab.texts(css(".sum")) == ["7 days × 2 = 14 milkings", "5 days × 3 = 15 milkings"]
  })
}

test "other dates aren't offered once both visits have begun" with test_tabs {
  play(() => {
    (ann, bo) = ann_and_bo()
    add_dry(bo, "03-02", "03-03")
    add_dry(ann, "03-04", "03-31")
    id = agreed(ann, bo, plan_of("03-02", "03-03", "03-04"))
    wait(72h)
    tab = ann.open_tab("/exchanges/{id}")
    expect tab.is_visible("Under way") and not tab.is_visible("Suggest other dates")
  })
}

// The planner is left open over the night on which the first visit begins, the night on which it
// ends, or the one on which the second begins.
test "on any day of an exchange, the dates that the page offers to send are taken" with test_tabs {
  set_time_limit(5m)
  (vacation_is_first, request) = (each(true, false), each("none", "call off", "move both"))
  (days_passed, is_typed_early) = (each(0, 3, 4), each(true, false))
  (first, last, return_from, return_to) = if vacation_is_first {
    ("03-02", "03-04", "03-06", "03-08")
  } else {
    ("03-06", "03-08", "03-02", "03-04")
  }

  play(() => {
    (ann, bo) = ann_and_bo()
    add_dry(bo, first, last)
    add_dry(ann, return_from, return_to)
    id = agreed(ann, bo, plan_of(first, last, return_from))
    if request == "call off" { ask_for(bo, id, none) }
    if request == "move both" { ask_for(bo, id, plan_of("08-01", "08-03", "12-20")) }
    wait(until_just_before_midnight + 24h * days_passed)

    planner = ann.open_tab("/exchanges/{id}/dates")
    for (field, day) in [("Last day", first), ("Starts on", return_to)] {
      if is_typed_early and planner.is_enabled(field) { planner.type(field, "2027-{day}") }
    }

    wait(6m)
    is_offered = ann.open_tab("/exchanges/{id}").is_visible("Suggest other dates")
    expect is_offered == (days_passed < 4) and planner.is_visible("Send these dates") == is_offered
    if not is_offered { return }

    if vacation_is_first {
      planner.type("Starts on", "2027-12-01")
    } else {
      planner.type("First day", "2027-07-01")
      planner.type("Last day", "2027-07-03")
    }

    planner.click("Send these dates")
    if request != "none" { planner.click("Replace it") }
    wanted = if vacation_is_first {
      schedule_of(first, last, "12-01")
    } else {
      schedule_of("07-01", "07-03", return_from)
    }

    expect terms_of(bo, id).request?.change == :move(wanted)
  })
}

test "after a cut, the return visit moves at its new length, even if the planner was open"
    with test_tabs {
  play(() => {
    (_, _, id) = usual_exchange()
    (ann, bo) = ann_and_bo_on("07-12")
    july = period("07-10", "07-13")
    ask_to_keep(bo, id, kept(july, period("11-08", "11-10")))
    tab = bo.open_tab("/exchanges/{id}/dates")
    expect tab.value("Last day") == "2027-07-16"
    say_yes(ann, id)
    wait(2s)
    expect tab.texts(css(".visit-title, output")) == ["Your vacation", "Nov 8 – Nov 10, 2027"]

    tab.type("Starts on", "2027-12-30")
    expect tab.is_disabled("Send these dates") and tab.has_text(css(".alert"), "another start")
    tab.click("November 15, 2027")

    // The first press only tells him that the exchange has changed meanwhile.
    for _ in 0..2 { tab.click("Send these dates") }
    expect ann.open_tab("/exchanges/{id}").is_visible("bo asks to change the dates")
    say_yes(ann, id)
    expect terms_of(bo, id).agreed_schedule() == kept(july, period("11-15", "11-17"))
  })
}

test "a return visit that comes first and is cut short fixes the vacation's length" with test_tabs {
  play(() => {
    (first_ann, first_bo) = ann_and_bo()
    add_dry(first_bo, "2028-07-01", "2028-08-31")
    id = agreed(first_ann, first_bo, plan_of("2028-07-10", "2028-07-16"))
    (ann, bo) = ann_and_bo_on("11-09")
    tab = ann.open_tab("/exchanges/{id}")
    tab.click("Ask to cut this visit short")
    tab.type("New last day", "2027-11-10")
    tab.click("Ask")
    say_yes(bo, id)
    wait(2s)
    expect tab.texts(css(".dates .visit strong"))
      == ["Nov 8 – Nov 10, 2027", "Jul 10 – Jul 13, 2028"]
    expect tab.is_visible("Remainder: you give 1 milking more than bo.")

    // Five days would have balanced too.
    expect ask_for(ann, id, plan_of("2028-07-10", "2028-07-14")) fails e
      and e.message.contains("keep its length")
    tab.click("Suggest other dates")
    tab.type("Starts on", "2028-08-01")
    tab.click("Send these dates")
    say_yes(bo, id)
    expect terms_of(bo, id).agreed_schedule()
      == kept(period("2028-08-01", "2028-08-04"), period("11-08", "11-10"))
  })
}

test "the dates that were typed in each planner come back after a reload" with test_tabs {
  planner = each("both visits", "payback", "start")
  play(() => {
    (ann, bo, _) = after_the_drop()
    add_dry(bo, "2028-07-01", "2028-08-31")
    (address, typed): (Text, List<(Text, Text)>) = match planner {
      "both visits" => (
        "/partners/{own_farm(bo).id}",
        [("First day", "2028-07-02"), ("Last day", "2028-07-04"), ("Starts on", "2027-11-02")],
      )
      "payback" => (
        "/partners/{own_farm(bo).id}/payback",
        [("First day", "2027-11-02"), ("Last day", "2027-11-04")],
      )
      else =>
        ("/exchanges/{agreed_payback(ann, bo, payback_of())}/dates", [("Starts on", "2027-11-02")])
    }

    tab = ann.open_tab(address)
    for (field, value) in typed { tab.type(field, value) }
    sums = tab.texts(css(".sum, output"))
    tab.reload()
    for (field, value) in typed { expect tab.value(field) == value }
    expect tab.texts(css(".sum, output")) == sums
  })
}
