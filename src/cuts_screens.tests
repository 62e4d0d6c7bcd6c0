// Cutting a visit short and dropping one, through the page.
import test_tabs { BrowserTab, css }
import server/scenarios { checkpoint, wait }
import ./dry_periods
import ./fixtures {
  Language, ann_and_bo_on, ask_to_keep, date, kept, period, play, say_yes, schedule_of, set_account,
  signed_in, terms_of, usual_exchange,
}

with scenarios

test "a farmer whose herd kids early gets home, once his partner agrees" with test_tabs {
  play(() => {
    (_, _, id) = usual_exchange()
    address = "/exchanges/{id}"
    (ann, bo) = ann_and_bo_on("07-12")
    bos = bo.open_tab(address)
    bos.click("Ask to cut this visit short")
    bos.type("New last day", "2027-07-13")
    bos.click("Ask")

    kidding = Server.dry_periods.change(period("07-01", "08-31"), date("07-01"), date("07-13"))
    expect bo.send(kidding) fails e and e.message.contains("doesn't fit a visit")
    ann.open_tab(address).click("Accept")
    wait(2s)
    expect bos.texts(css(".dates .visit strong"))
      == ["Jul 10 – Jul 13, 2027", "Nov 8 – Nov 10, 2027"]
    bo.send(kidding)
  })
}

test "after the first visit, the two farmers can drop the second" with test_tabs {
  play(() => {
    (_, _, id) = usual_exchange()
    address = "/exchanges/{id}"
    (ann, bo) = ann_and_bo_on("09-01")
    anns = ann.open_tab(address)
    anns.click("Ask to drop the next visit")
    anns.click("Ask")
    bos = bo.open_tab(address)
    bos.click("Accept")
    expect bos.is_visible("Remainder: you give 14 milkings more than ann.")
    expect bos.is_visible("Completed")
    ann.send(Server.dry_periods.remove(period("11-01", "12-31")))
  })
}

// The days are before, at the start of, in and at the end of each visit.
test "on any day, a farmer whose partner agrees or is disabled can be free by tomorrow"
    with test_tabs {
  set_time_limit(5m)
  (today, tomorrow) = each(
    ("07-09", "07-10"),
    ("07-10", "07-11"),
    ("07-15", "07-16"),
    ("07-16", "07-17"),
    ("11-07", "11-08"),
    ("11-08", "11-09"),
    ("11-11", "11-12"),
    ("11-12", "11-13"),
  )
  (is_anns_proposal, is_bo_disabled) = (each(true, false), each(false, true))
  play(() => {
    (_, _, id) = usual_exchange(is_anns_proposal: is_anns_proposal)
    address = "/exchanges/{id}"
    (ann, bo) = ann_and_bo_on(today)
    set_account("bo", is_bo_disabled)
    for _ in 0..2 {
      asking = ann.open_tab(address)
      button = asking.texts(css(".changes button")).first() else break
      asking.click(button)
      asking.click(css("dialog .primary, dialog .danger"))
      if not is_bo_disabled { bo.open_tab(address).click("Accept") }
    }

    set_account("bo", is_disabled: false)
    (ann_next_day, bo_next_day) = ann_and_bo_on(tomorrow)

    // Only calling it off leaves no debt.
    expect ann_next_day.open_tab("/").texts(css("section h2")).join(", ")
      == if today == "07-09" { "Earlier exchanges" } else { "Milkings owed, Earlier exchanges" }
    ann_next_day.send(Server.dry_periods.remove(period("11-01", "12-31")))
    bo_next_day.send(Server.dry_periods.remove(period("07-01", "08-31")))
  })
}

fn outcome_in(tab: BrowserTab, part: Str) -> List<Text> {
  tab.texts(css("{part} .visit strong, {part} .remainder"))
}

test "both farmers see what a cut leaves beforehand, and their totals follow" with test_tabs {
  (language, is_anns_proposal) = (each(Language.en, Language.fr), each(true, false))
  july = language.pick("Jul 10 – Jul 16, 2027", "10 juil. – 16 juil. 2027")
  november = language.pick("Nov 8 – Nov 9, 2027", "8 nov. – 9 nov. 2027")
  play(() => {
    (_, _, id) = usual_exchange(is_anns_proposal: is_anns_proposal)
    address = "/exchanges/{id}"
    (ann, bo) = ann_and_bo_on("11-09")
    anns = language.open(ann, address)
    anns.click(language.pick("Ask to cut this visit short", "Demander à écourter ce remplacement"))
    for_ann = [
      july,
      november,
      language.pick(
        "Remainder: bo gives 8 milkings more than you.",
        "Reliquat : bo assure 8 traites de plus que vous.",
      ),
    ]
    expect outcome_in(anns, "dialog") == for_ann
    wait(20s)
    since = checkpoint()
    anns.click(language.pick("Ask", "Demander"))
    expect outcome_in(anns, ".request") == for_ann
    wait(20s)
    expect since.outgoing_calls("MAIL bo@example.com").size == 1

    bos = language.open(bo, address)
    for_bo = [
      july,
      november,
      language.pick(
        "Remainder: you give 8 milkings more than ann.",
        "Reliquat : vous assurez 8 traites de plus que ann.",
      ),
    ]
    expect bos.texts(css(".request h2"))
      == [language.pick("ann asks to cut a visit short", "ann demande à écourter un remplacement")]
    expect outcome_in(bos, ".request") == for_bo
    bos.click(language.pick("Accept", "Accepter"))
    wait(2s)
    expect outcome_in(bos, ".dates") == for_bo and outcome_in(anns, ".dates") == for_ann
    expect bos.texts(css(".thread p"))[2] == language.pick(
      "Asked to cut a visit short Resulting dates: {july} and {november}",
      "Demande d’écourter un remplacement Dates résultantes : {july} et {november}",
    )

    for tab in [anns, bos] { tab.click(language.pick("My year", "Mon année")) }
    expect bos.texts(css(".stats dd")) == ["1", "6", "14", "8"]
    expect anns.texts(css(".stats dd")) == ["0", "14", "6", "8"]
    expect bos.attribute(css(".bar.vacation"), "aria-label")?.ends_with(november) == true
    expect anns.attribute(css(".bar.relief"), "aria-label")?.ends_with(november) == true
    expect signed_in("admin").open_tab("/overview").texts(css(".stats dd")) == ["1", "9", "20"]
  })
}

test "a dropped visit counts no milkings, for either farmer or for the adviser" with test_tabs {
  (language, is_anns_proposal) = (each(Language.en, Language.fr), each(true, false))
  july = language.pick("Jul 10 – Jul 16, 2027", "10 juil. – 16 juil. 2027")
  dropped = language.pick("Dropped", "Supprimé")
  play(() => {
    (_, _, id) = usual_exchange(is_anns_proposal: is_anns_proposal)
    address = "/exchanges/{id}"
    (ann, bo) = ann_and_bo_on("07-12")
    anns = language.open(ann, address)
    anns.click(
      language.pick("Ask to drop the next visit", "Demander à supprimer le prochain remplacement")
    )
    expect outcome_in(anns, "dialog") == [
      july,
      dropped,
      language.pick(
        "Remainder: bo gives 14 milkings more than you.",
        "Reliquat : bo assure 14 traites de plus que vous.",
      ),
    ]
    anns.click(language.pick("Ask", "Demander"))

    bos = language.open(bo, address)
    expect bos.texts(css(".request h2"))
      == [language.pick("ann asks to drop a visit", "ann demande à supprimer un remplacement")]
    expect bos.texts(css(".request .sum b"))
      == [language.pick("0 milkings", "0 traite"), language.pick("14 milkings", "14 traites")]
    bos.click(language.pick("Accept", "Accepter"))
    expect bos.texts(css(".changes > *"))
      == [language.pick("Ask to cut this visit short", "Demander à écourter ce remplacement")]
    expect bos.texts(css(".thread p"))[2] == language.pick(
      "Asked to drop a visit Resulting dates: {july}",
      "Demande de supprimer un remplacement Dates résultantes : {july}",
    )

    bos.click(language.pick("My year", "Mon année"))
    expect bos.texts(css(".stats dd")) == ["0", "0", "14", "14"]
    expect bos.count(css(".bar.vacation")) == 0 and bos.count(css(".bar.relief")) == 1
    office = language.open(signed_in("admin"), "/overview")
    expect office.texts(css(".stats dd")) == ["1", "7", "14"]
    expect office.texts(css("tbody td")).has("Ferme bo {dropped}")
    expect office.texts(css("tbody td"))[2] == "14"
  })
}

test "the page only sends a last day from today until before the present one" with test_tabs {
  play(() => {
    (_, _, id) = usual_exchange()
    address = "/exchanges/{id}"
    early = ann_and_bo_on("07-09").1.open_tab(address)
    expect early.texts(css(".changes > *")) == ["Suggest other dates", "Ask to call it off"]
    early.close()

    tab = ann_and_bo_on("07-12").1.open_tab(address)
    tab.click("Ask to cut this visit short")
    for last in ["07-11", "07-12", "07-15", "07-16", "07-17", "11-09"] {
      tab.type("New last day", "2027-{last}")
      is_allowed = last is "07-12" | "07-15"
      expect tab.is_enabled("Ask") == is_allowed
      expect tab.has_text(css("dialog"), "Choose today or a later day") != is_allowed
    }
  })
}

test "a cut that's answered too late can't be accepted, and the page says why" with test_tabs {
  (wanted, answered_on, reason) = each(
    (
      kept(period("07-10", "07-12"), period("11-08", "11-09")),
      "07-13",
      "The new last day has passed.",
    ),
    (kept(period("07-10", "07-16"), none), "11-08", "The visit has begun, so it can't be dropped."),
  )

  play(() => {
    (_, _, id) = usual_exchange()
    ask_to_keep(ann_and_bo_on("07-12").1, id, wanted)
    (ann, bo) = ann_and_bo_on(answered_on)
    expect say_yes(ann, id) fails e and e.message == reason
    tab = ann.open_tab("/exchanges/{id}")
    expect tab.has_text(css(".request .alert"), reason) and not tab.is_visible("Accept")
    expect terms_of(ann, id).agreed_schedule() == schedule_of()

    // A new request takes its place.
    tab.click("Ask to cut this visit short")
    tab.click("Ask")
    expect tab.is_visible("You've asked to cut a visit short")
    say_yes(bo, id)
  })
}
