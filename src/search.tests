// Looking for a partner who can come on given days.
import test_tabs { BrowserTab, css }
import server/scenarios { TestClient, checkpoint, wait }
import ./dry_periods
import ./exchanges
import ./fixtures {
  Language, agreed, ann_and_bo, approved_farmer, date, own_farm, period, plan_of, play, proposed,
  say_yes, schedule_of, summer_farmer, summer_profile, usual_exchange, winter_farmer,
}

with scenarios

fn planner_address(partner: TestClient, first: Str, last: Str) -> Text {
  "/partners/{own_farm(partner).id}?first={first}&last={last}"
}

fn dates_in(tab: BrowserTab) -> (Text, Text) { (tab.value("First day"), tab.value("Last day")) }

test "the planner opens on the vacation in its address, with a return visit that fits"
    with test_tabs {
  play(() => {
    (ann, bo) = ann_and_bo()

    // These 62 days take 42 to pay back, which wouldn't fit after the start that suits a week.
    tab = ann.open_tab(planner_address(bo, "2027-07-01", "2027-08-31"))
    expect dates_in(tab) == ("2027-07-01", "2027-08-31")
    tab.click("Send these dates")
    expect bo.send(Server.exchanges.mine()).map(it => it.terms.schedule)
      == [schedule_of("07-01", "08-31", "11-11")]
  })
}

test "the planner keeps a vacation that's no longer possible, and says so" with test_tabs {
  (first, last) = each(("2027-07-10", "2027-07-16"), ("2027-02-01", "2027-02-07"))
  play(() => {
    (ann, bo) = ann_and_bo()
    _ = agreed(winter_farmer("di"), bo, plan_of("07-16", "07-20"))
    tab = ann.open_tab(planner_address(bo, first, last))
    expect dates_in(tab) == (first, last)
    expect tab.has_text(css(".vacation .alert"), "aren't possible")
      and tab.is_disabled("Send these dates")
  })
}

test "the planner suggests a week if its address has no whole vacation" with test_tabs {
  play(() => {
    (ann, bo) = ann_and_bo()
    for last in ["", "2027-07-09", "soon"] {
      tab = ann.open_tab(planner_address(bo, "2027-07-10", last))
      expect dates_in(tab) == ("2027-07-28", "2027-08-03")
    }
  })
}

// Returns Ann, Bo and Di. Cy is dry from June 1 to July 12.
fn four_farmers() -> (TestClient, TestClient, TestClient) {
  _ = approved_farmer("cy", summer_profile("cy"), "06-01", "07-12")
  (winter_farmer("ann"), summer_farmer("bo"), winter_farmer("di"))
}

fn search(tab: BrowserTab, first: Str, last: Str) {
  tab.type("First day", "2027-{first}")
  tab.type("Last day", "2027-{last}")
}

fn cards(tab: BrowserTab) -> List<Text> { tab.texts(css("article h3")) }
fn days_on_cards(tab: BrowserTab) -> List<Text> { tab.texts(css("article strong")) }
fn told(tab: BrowserTab) -> List<Text> { tab.texts(css("[role=search] [role=status] p")) }

fn lists_everyone(tab: BrowserTab) -> Bool {
  cards(tab) == ["Ferme bo", "Ferme cy"]
    and days_on_cards(tab) == ["Up to 62 days off", "Up to 42 days off"]
}

test "a search keeps the matches who can come, and its vacation is ready to send" with test_tabs {
  play(() => {
    (ann, bo, _) = four_farmers()
    tab = ann.open_tab("/partners")
    expect lists_everyone(tab) and told(tab).is_empty()
    search(tab, "07-10", "07-16")
    expect cards(tab) == ["Ferme bo"] and told(tab) == ["1 of 2 matches"]
    expect days_on_cards(tab) == ["Jul 10 – Jul 16, 2027"]

    tab.click("Propose dates")
    expect dates_in(tab) == ("2027-07-10", "2027-07-16")
    expect tab.texts(css(".sum")) == ["7 days × 2 = 14 milkings", "5 days × 3 = 15 milkings"]
    tab.click("Send these dates")
    expect bo.send(Server.exchanges.mine()).map(it => (it.terms.status, it.terms.schedule))
      == [(:proposed, schedule_of("07-10", "07-16", "11-29"))]
  })
}

test "a search includes both its days, which can be the same" with test_tabs {
  play(() => {
    tab = four_farmers().0.open_tab("/partners")
    search(tab, "07-01", "07-12")
    expect cards(tab) == ["Ferme bo", "Ferme cy"] and told(tab) == ["2 of 2 matches"]
    search(tab, "07-12", "07-12")
    expect cards(tab) == ["Ferme bo", "Ferme cy"]
    expect days_on_cards(tab) == ["Jul 12, 2027", "Jul 12, 2027"]
    search(tab, "07-01", "07-13")
    expect cards(tab) == ["Ferme bo"]
    search(tab, "06-30", "07-12")
    expect cards(tab) == ["Ferme cy"]
  })
}

test "a search that finds nobody says so, and one button clears it" with test_tabs {
  play(() => {
    tab = four_farmers().0.open_tab("/partners")
    other_farms = tab.texts(css("td"))
    search(tab, "09-06", "09-12")
    expect cards(tab).is_empty() and told(tab) == ["No match can come on those days."]
    expect tab.texts(css("td")) == other_farms
      and tab.count(css("tbody tr")) == 1
      and tab.has_text(css("tbody"), "Ferme di")

    tab.click("Clear the dates")
    expect dates_in(tab) == ("", "") and lists_everyone(tab) and told(tab).is_empty()
    tab.reload()
    expect dates_in(tab) == ("", "") and lists_everyone(tab)
  })
}

test "another farmer's proposal hides a match only once it's agreed" with test_tabs {
  play(() => {
    (ann, bo, di) = four_farmers()
    id = proposed(di, bo, plan_of("07-16", "07-20", "11-08"))
    tab = ann.open_tab("/partners")
    search(tab, "07-10", "07-16")
    expect cards(tab) == ["Ferme bo"]
    say_yes(bo, id)
    wait(2s)
    expect cards(tab).is_empty() and told(tab) == ["No match can come on those days."]
    search(tab, "07-10", "07-15")
    expect cards(tab) == ["Ferme bo"]
  })
}

test "dates that aren't a vacation leave the list as it was" with test_tabs {
  play(() => {
    tab = four_farmers().0.open_tab("/partners")
    for field in ["First day", "Last day"] {
      tab.type(field, "2027-07-10")
      expect lists_everyone(tab) and told(tab).is_empty()
      tab.click("Clear the dates")
    }

    search(tab, "07-16", "07-10")
    expect lists_everyone(tab) and told(tab) == ["The last day can't be before the first."]
    search(tab, "03-01", "03-07")
    expect lists_everyone(tab) and told(tab) == ["The first day has to be after today."]
    search(tab, "03-02", "03-08")
    expect cards(tab).is_empty() and told(tab) == ["No match can come on those days."]
  })
}

test "a match who couldn't be paid back is left out, and the page says why" with test_tabs {
  play(() => {
    (_, tab) = (winter_farmer("ann"), summer_farmer("bo").open_tab("/partners"))
    search(tab, "11-01", "12-12")
    expect cards(tab).is_empty()
      and told(tab) == [
        "1 match is free then, but there's no room for a return visit that long. Try fewer days.",
      ]
    search(tab, "11-01", "12-11")
    expect told(tab) == ["1 of 1 match"]
    tab.click("Propose dates")
    tab.click("Send these dates")
    expect tab.is_visible("You've proposed these dates")
  })
}

test "a farmer is told when their own visit or dry period is in the way" with test_tabs {
  play(() => {
    (ann, _) = (winter_farmer("ann"), summer_farmer("cy"))
    _ = agreed(ann, summer_farmer("bo"))
    tab = ann.open_tab("/partners")
    for (first, last, answer) in [
      ("07-14", "07-20", "Your own agreed visit is in the way: Jul 10 – Jul 16, 2027."),
      ("11-10", "11-11", "Your own agreed visit is in the way: Nov 8 – Nov 12, 2027."),
      ("10-28", "11-02", "Your own dry period is in the way: Nov 1 – Dec 31, 2027."),
      ("09-06", "09-12", "No match can come on those days."),
    ] {
      search(tab, first, last)
      expect cards(tab).is_empty() and told(tab) == [answer]
    }

    search(tab, "07-17", "07-20")
    expect cards(tab) == ["Ferme bo", "Ferme cy"] and told(tab) == ["2 of 2 matches"]
  })
}

test "a farmer searches in French" with test_tabs {
  play(() => {
    tab = Language.fr.open(four_farmers().0, "/partners")
    for (first, last, answer) in [
      ("07-01", "07-12", "2 fermes compatibles sur 2"),
      ("09-06", "09-12", "Aucune ferme compatible ne peut vous remplacer à ces dates."),
      ("07-16", "07-10", "Le dernier jour ne peut pas précéder le premier."),
      ("03-01", "03-07", "Le premier jour doit être demain au plus tôt."),
      ("07-10", "07-16", "1 ferme compatible sur 2"),
    ] {
      tab.type("Premier jour", "2027-{first}")
      tab.type("Dernier jour", "2027-{last}")
      expect told(tab) == [answer]
    }

    expect days_on_cards(tab) == ["10 juil. – 16 juil. 2027"]
    tab.click("Effacer les dates")
    expect cards(tab) == ["Ferme bo", "Ferme cy"]
  })
}

test "the farmer's own dates are named in French, on a small phone" with test_tabs {
  play(() => {
    ann = winter_farmer("ann")
    _ = agreed(ann, summer_farmer("bo"))
    tab = Language.fr.open(ann, "/partners")
    tab.resize(320, 640)
    tab.type("Premier jour", "2027-10-28")
    for (last, answer) in [
      ("11-02", "votre propre tarissement : 1 nov. – 31 déc. 2027."),
      ("11-08", "l’un de vos remplacements convenus : 8 nov. – 12 nov. 2027."),
    ] {
      tab.type("Dernier jour", "2027-{last}")
      expect told(tab) == ["Ces dates chevauchent {answer}"]
      expect not tab.overflows_horizontally(css("html, [role=search]"))
    }
  })
}

test "matches who are left out are still counted below those who are listed" with test_tabs {
  play(() => {
    (bo, _) = (summer_farmer("bo"), winter_farmer("ann"))
    _ = approved_farmer("cy", summer_profile("cy"), "11-01", "12-31")
    tab = bo.open_tab("/partners")
    search(tab, "11-01", "12-12")
    expect cards(tab) == ["Ferme cy"]
      and told(tab) == [
        "1 of 2 matches",
        "1 match is free then, but there's no room for a return visit that long. Try fewer days.",
      ]
  })
}

test "a search lasts through Back and a reload, and its match knows nothing of it" with test_tabs {
  set_time_limit(2m)
  play(() => {
    (ann, bo, _) = four_farmers()
    bos = [bo.open_tab("/"), bo.open_tab("/partners"), bo.open_tab("/partners/{own_farm(ann).id}")]
    wait(20s)
    (since, shown_to_bo) = (checkpoint(), bos.map(it => it.screen()))

    tab = ann.open_tab("/partners")
    search(tab, "07-10", "07-16")
    tab.click("Propose dates")
    tab.back()
    expect dates_in(tab) == ("2027-07-10", "2027-07-16") and cards(tab) == ["Ferme bo"]
    tab.reload()
    expect dates_in(tab) == ("2027-07-10", "2027-07-16") and cards(tab) == ["Ferme bo"]

    wait(20s)
    for page in bos { page.reload() }
    expect bos.map(it => it.screen()) == shown_to_bo
    expect since.outgoing_calls("").is_empty() and not since.was_logged("2027-07-10")
    expect not since.was_logged("audit:")  // Every mutation logs such a line.

    id = proposed(ann, bo)
    wait(20s)
    expect since.was_logged("audit:")
    expect since.outgoing_calls("MAIL bo@example.com").size == 1
    expect cards(tab) == ["Ferme bo"] and days_on_cards(tab) == ["Jul 10 – Jul 16, 2027"]
    expect not tab.is_visible("Propose dates")
    tab.click("See the proposal")
    expect tab.address() == "/exchanges/{id}"
  })
}

test "a search needs no call to the server" with test_tabs {
  play(() => {
    tab = four_farmers().0.open_tab("/partners")
    tab.set_network(:offline)
    search(tab, "07-10", "07-16")
    expect cards(tab) == ["Ferme bo"] and told(tab) == ["1 of 2 matches"]
  })
}

test "a search lasts through a change of language" with test_tabs {
  play(() => {
    tab = four_farmers().0.open_tab("/partners")
    search(tab, "07-10", "07-16")
    tab.click("Français")
    expect told(tab) == ["1 ferme compatible sur 2"]
    tab.click("Proposer des dates")
    tab.click("English")
    tab.reload()
    expect dates_in(tab) == ("2027-07-10", "2027-07-16")
  })
}

test "dates at the ends of the calendar find nobody, and can't be sent" with test_tabs {
  (first, last, answer) = each(
    ("2027-07-10", "9999-12-31", "Your own dry period is in the way: Nov 1 – Dec 31, 2027."),
    ("9999-12-31", "9999-12-31", "No match can come on those days."),
    ("0001-01-01", "9999-12-31", "The first day has to be after today."),
  )
  play(() => {
    (ann, bo) = ann_and_bo()
    tab = ann.open_tab("/partners?first={first}&last={last}")
    expect told(tab) == [answer]
    tab.visit(planner_address(bo, first, last))
    expect dates_in(tab) == (first, last) and tab.is_disabled("Send these dates")
  })
}

test "a search and its longest answer fit a small phone" with test_tabs {
  language = each(Language.en, Language.fr)
  play(() => {
    (_, bo) = ann_and_bo()
    tab = language.open(bo, "/partners")
    tab.resize(320, 640)
    tab.type(language.pick("First day", "Premier jour"), "2027-11-01")
    for last in ["2027-12-11", "2027-12-12"] {
      tab.type(language.pick("Last day", "Dernier jour"), last)
      expect not tab.overflows_horizontally(css("html, [role=search], article"))
    }

    expect told(tab).size == 1 and told(tab)[0].contains(language.pick("no room", "aussi long"))
  })
}

test "a dry period that runs into next year is in the way until its last day" with test_tabs {
  language = each(Language.en, Language.fr)
  play(() => {
    (ann, _, _) = usual_exchange()
    ann.send(Server.dry_periods.change(period("11-01", "12-31"), date("11-01"), date("2028-02-27")))
    tab = language.open(ann, "/partners")
    tab.type(language.pick("First day", "Premier jour"), "2028-02-27")
    tab.type(language.pick("Last day", "Dernier jour"), "2028-03-02")
    expect told(tab) == [
      language.pick(
        "Your own dry period is in the way: Nov 1, 2027 – Feb 27, 2028.",
        "Ces dates chevauchent votre propre tarissement : 1 nov. 2027 – 27 févr. 2028.",
      ),
    ]

    tab.visit("/partners?first=2028-02-28&last=2028-03-02&lang=en")
    expect told(tab) == ["No match can come on those days."]
  })
}
