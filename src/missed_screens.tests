// Missed milkings on the page. Bo milks 14 times for Ann in July, and she 15 times for him in
// November.
import test_tabs { css }
import server/scenarios { wait }
import ./exchanges
import ./fixtures {
  Language, add_dry, after_the_drop, agreed_payback, ann_and_bo_on, ask_for, ask_to_miss, owes,
  payback_of, plan_of, play, proposed_payback, say_yes, seen_by, signed_in, usual_exchange,
}

with scenarios, test_tabs

// The usual exchange, once both have agreed on July 17 that 4 of July's milkings were missed.
fn with_four_missed() -> Text {
  (_, _, id) = usual_exchange()
  (ann, bo) = ann_and_bo_on("07-17")
  ask_to_miss(ann, id, 4)
  say_yes(bo, id)
  id
}

test "missed milkings are asked for, accepted, shown with their visit and left out of the figures" {
  language = each(Language.en, Language.fr)
  july = language.pick("Jul 10 – Jul 16, 2027", "10 juil. – 16 juil. 2027")
  november = language.pick("Nov 8 – Nov 12, 2027", "8 nov. – 12 nov. 2027")
  record = language.pick("Record missed milkings for {july}", "Noter des traites manquées ({july})")
  (field, ask) =
    (language.pick("Milkings missed", "Traites manquées"), language.pick("Ask", "Demander"))
  four = language.pick("4 milkings missed", "4 traites manquées")
  five_more = language.pick(
    "Remainder: you give 5 milkings more than bo.",
    "Reliquat : vous assurez 5 traites de plus que bo.",
  )

  play(() => {
    (_, _, id) = usual_exchange()
    address = "/exchanges/{id}"
    expect not language.open(ann_and_bo_on("07-16").0, address).is_visible(record)
    (ann, bo) = ann_and_bo_on("07-17")
    anns = language.open(ann, address)
    anns.click(record)
    for refused in ["15", "0", "-1"] {
      anns.type(field, refused)
      expect anns.is_disabled(ask)
        and anns.has_text(css("dialog .danger"), language.pick("from 0 to 14", "de 0 à 14"))
    }

    anns.type(field, "4")
    expect anns.texts(css("dialog .remainder")) == [five_more]
    anns.click(ask)
    expect anns.texts(css(".request .missed, .request .remainder")) == [four, five_more]
    expect anns.count(css(".dates .missed")) == 0

    bos = language.open(bo, address)
    expect bos.texts(css(".request h2, .recount")) == [
      language.pick(
        "ann asks to record missed milkings",
        "ann demande à noter des traites manquées",
      ),
      language.pick(
        "Missed milkings for {july}: 4, in place of 0.",
        "Traites manquées ({july}) : 4, au lieu de 0.",
      ),
    ]
    bos.click(language.pick("Accept", "Accepter"))
    expect bos.texts(css(".thread p"))[2] == language.pick(
      "Asked to record 4 missed milkings for {july}",
      "Demande de noter 4 traites manquées : {july}",
    )

    wait(2s)
    expect anns.texts(css(".dates strong, .dates .missed, .remainder"))
      == [july, four, november, five_more]
    expect anns.texts(css(".sum"))[0]
      == language.pick("7 days × 2 − 4 = 10 milkings", "7 jours × 2 − 4 = 10 traites")
    anns.click(language.pick("My year", "Mon année"))
    expect anns.texts(css(".stats dd")) == ["0", "10", "15", "5"]
    expect anns.texts(css(".summary > small:not(.muted), .tile .missed")) == [five_more, four]
    expect language.open(bo, "/").texts(css(".stats dd")) == ["5", "15", "10", "5"]

    office = language.open(signed_in("admin"), "/overview")
    expect office.texts(css(".stats dd")) == ["1", "12", "25"]
    cells = office.texts(css("tbody td"))
    expect cells[0] == "Ferme ann {july} · {language.pick("10 milkings", "10 traites")} · {four}"
    expect cells[2] == "5"
  })
}

test "a correction waits for an answer, while the exchange stays completed and its notes hidden" {
  play(() => {
    address = "/exchanges/{with_four_missed()}"
    (ann, bo) = ann_and_bo_on("11-13")
    add_dry(bo, "2028-07-01", "2028-08-31")
    planner = ann.open_tab("/")
    expect planner.texts(css(".debt b")) == ["bo owes you 5 milkings."]
    planner.click("Propose a payback")
    expect planner.has_text(css(".planner"), "up to 2 days")
    planner.close()

    (ann_later, bo_later) = ann_and_bo_on("11-20")
    bos = bo_later.open_tab(address)
    bos.click("Record missed milkings for Jul 10 – Jul 16, 2027")
    bos.type("Milkings missed", "2")
    bos.click("Ask")
    expect bos.texts(css(".badge")) == ["Completed"]
      and bos.has_text(css(".handover"), "not yet over")
    bos.click("My year")
    expect bos.texts(css("section h2")) == ["Milkings owed", "Earlier exchanges"]
    expect bos.is_visible("You've asked to record missed milkings →")

    anns = ann_later.open_tab("/")
    expect anns.texts(css("section h2")) == ["Waiting for your answer", "Milkings owed"]
    anns.click(css(".attention"))
    expect anns.texts(css(".request button, .request a")) == ["Accept", "Decline"]
    anns.click("Accept")
    expect anns.texts(css(".badge")) == ["Completed"]
      and anns.has_text(css(".handover"), "not yet over")
    anns.click("My year")
    expect anns.texts(css("section h2, .debt b"))
      == ["Milkings owed", "bo owes you 3 milkings.", "Earlier exchanges"]
  })
}

test "any other request still lapses when its exchange is over" {
  play(() => {
    id = with_four_missed()
    ask_for(signed_in("bo"), id, plan_of(return_from: "12-01"))
    (ann, _) = ann_and_bo_on("11-13")
    tab = ann.open_tab("/")
    expect tab.texts(css("section h2")) == ["Milkings owed", "Earlier exchanges"]
    tab.click(css(".tile"))
    expect tab.count(css(".request")) == 0
    expect say_yes(ann, id) fails e and e.message == "This exchange is over."
  })
}

test "moving or dropping the other visit shows a remainder without the missed milkings" {
  play(() => {
    id = with_four_missed()
    tab = signed_in("ann").open_tab("/exchanges/{id}")
    tab.click("Ask to drop the next visit")
    expect tab.texts(css("dialog .remainder")) == ["Remainder: bo gives 10 milkings more than you."]
    tab.click("Cancel")
    tab.click("Suggest other dates")
    tab.type("Starts on", "2027-12-01")
    expect tab.texts(css("output, .remainder"))
      == ["Dec 1 – Dec 5, 2027", "Remainder: you give 5 milkings more than bo."]
    tab.click("Send these dates")
    expect tab.texts(css(".request .remainder")) == ["Remainder: you give 5 milkings more than bo."]
  })
}

test "a payback that a smaller debt no longer allows says why, and starts again from three days" {
  play(() => {
    (ann, bo, july) = after_the_drop()
    id = proposed_payback(bo, ann, payback_of(host: :proposer))
    ask_to_miss(ann, july, 6)
    say_yes(bo, july)
    tab = ann.open_tab("/exchanges/{id}")
    expect tab.texts(css(".debt b, .request .alert")) == [
      "You owe bo 8 milkings.",
      "This can't be accepted now. That payback is longer than the debt now allows.",
    ]
    expect not tab.is_visible("Accept")
    tab.click("Suggest other dates")
    expect tab.texts(css(".sum")) == ["3 days × 3 = 9 milkings"]
    tab.type("First day", "2027-12-06")
    tab.type("Last day", "2027-12-08")
    tab.click("Send these dates")
    say_yes(bo, id)
    expect owes(bo, ann) == 1
  })
}

test "a payback whose helper never came is owed again in full" {
  play(() => {
    (ann, bo, _) = after_the_drop()
    address = "/exchanges/{agreed_payback(ann, bo, payback_of())}"
    (ann_later, bo_later) = ann_and_bo_on("12-11")
    bos = bo_later.open_tab(address)
    bos.click("Record missed milkings for Dec 6 – Dec 10, 2027")
    bos.type("Milkings missed", "15")
    expect bos.texts(css("dialog .remainder")) == ["After this, ann would owe you 14 milkings."]
    bos.click("Ask")
    anns = ann_later.open_tab(address)
    expect anns.texts(css(".request .remainder")) == ["After this, you would owe bo 14 milkings."]
    anns.click("Accept")
    expect anns.texts(css(".debt b, .sum"))
      == ["You owe bo 14 milkings.", "5 days × 3 − 15 = 0 milkings"]
  })
}

test "a count's card has no other dates, and a request that replaces it can be declined" {
  play(() => {
    (_, _, id) = usual_exchange()
    (ann, bo) = ann_and_bo_on("07-20")
    ask_to_miss(ann, id, 4)
    bos = bo.open_tab("/exchanges/{id}")
    expect bos.texts(css(".request button, .request a")) == ["Accept", "Decline"]
    expect bos.texts(css(".dates a")) == ["Suggest other dates"]
    bos.click("Ask to drop the next visit")
    expect bos.has_text(css("dialog .replacing"), "ann asks to record missed milkings (4 for Jul")
    bos.click("Ask")

    ann.send(Server.exchanges.decline(id, seen_by(ann, id)))
    wait(2s)
    expect bos.count(css(".request")) == 0
    expect bos.texts(css(".thread .replaced p"))
      == ["Asked to record 4 missed milkings for Jul 10 – Jul 16, 2027"]
    expect bos.texts(css(".remainder")) == ["Remainder: ann gives 1 milking more than you."]
  })
}
