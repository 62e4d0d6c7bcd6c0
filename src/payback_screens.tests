// A payback on the page. After the drop, Ann owes Bo 14 milkings.
import test_tabs { css }
import server/scenarios { wait }
import ./debts
import ./dry_periods
import ./fixtures {
  Language, after_the_drop, agreed_payback, ann_and_bo_on, edit_profile, get_approved,
  get_sent_back, owes, own_farm, payback_of, period, play, proposed_payback, say_yes, set_account,
  signed_in, summer_farmer, usual_exchange,
}

with scenarios, test_tabs

test "both farmers see what debt a payback would leave, in place of a remainder" {
  language = each(Language.en, Language.fr)
  december = language.pick("Dec 6 – Dec 10, 2027", "6 déc. – 10 déc. 2027")
  hers =
    language.pick("After this, bo would owe you 1 milking.", "Ensuite, bo vous devrait 1 traite.")
  his = language.pick(
    "After this, you would owe ann 1 milking.",
    "Ensuite, vous devriez 1 traite à ann.",
  )
  play(() => {
    (ann, bo, _) = after_the_drop()
    anns = language.open(ann, "/exchanges/{proposed_payback(ann, bo, payback_of())}")
    expect anns.texts(css(".request h2, .request .visit-title, .request strong, .remainder")) == [
      language.pick("You've proposed this payback", "Vous avez proposé ce rattrapage"),
      language.pick("You milk for bo", "Vous remplacez bo"),
      december,
      hers,
    ]
    expect anns.texts(css(".sum"))
      == [language.pick("5 days × 3 = 15 milkings", "5 jours × 3 = 15 traites")]
    expect anns.texts(css(".thread p"))
      == [language.pick("Payback proposed: {december}", "Rattrapage proposé : {december}")]

    bos = language.open(bo, "/")
    expect bos.texts(css(".attention .summary > small:not(.muted)")) == [his]
    bos.click(css(".attention"))
    expect bos.texts(css(".remainder")) == [his]
    expect bos.texts(css(".debt b"))
      == [language.pick("ann owes you 14 milkings.", "ann vous doit 14 traites.")]
    bos.click(language.pick("Accept", "Accepter"))
    expect bos.texts(css(".badge, .debt b, .dates .visit strong, .remainder")) == [
      language.pick("Agreed", "Convenu"),
      language.pick("Payback", "Rattrapage"),
      language.pick("You owe ann 1 milking.", "Vous devez 1 traite à ann."),
      december,
      language.pick(
        "A payback, with no return visit.",
        "Un rattrapage, sans remplacement en retour.",
      ),
    ]
  })
}

test "cutting a payback short shows both farmers what would be owed again" {
  play(() => {
    (ann, bo, _) = after_the_drop()
    address = "/exchanges/{agreed_payback(ann, bo, payback_of())}"
    (ann_then, bo_then) = ann_and_bo_on("12-07")
    anns = ann_then.open_tab(address)
    expect anns.texts(css(".changes button, .changes a")) == ["Ask to cut this visit short"]
    anns.click("Ask to cut this visit short")
    expect anns.texts(css("dialog .sum b, dialog .remainder"))
      == ["6 milkings", "After this, you would owe bo 8 milkings."]
    anns.click("Ask")

    bos = bo_then.open_tab(address)
    expect bos.texts(css(".request .remainder")) == ["After this, ann would owe you 8 milkings."]
    bos.click("Accept")
    expect bos.texts(css(".debt b, .dates .sum b")) == ["ann owes you 8 milkings.", "6 milkings"]
  })
}

test "so does calling it off, together or alone" {
  play(() => {
    (ann, bo, _) = after_the_drop()
    address = "/exchanges/{agreed_payback(ann, bo, payback_of())}"
    anns = ann.open_tab(address)
    anns.click("Ask to call it off")
    expect anns.has_text(css("dialog"), "After this, you would owe bo 14 milkings.")
    anns.click("Ask")
    bos = bo.open_tab(address)
    expect bos.has_text(css(".request"), "After this, ann would owe you 14 milkings.")
    bos.close()

    set_account("bo", is_disabled: true)
    wait(2s)
    anns.click("Call it off alone")
    expect anns.has_text(css("dialog"), "After this, you would owe bo 14 milkings.")
    anns.click("Confirm")
    expect anns.texts(css(".debt b, .dates h2"))
      == ["You owe bo 14 milkings.", "This visit won't take place"]
  })
}

test "either farmer proposes a payback from My year, on the days that are offered" {
  (language, is_ann) = (each(Language.en, Language.fr), each(true, false))
  (first, last) =
    (language.pick("First day", "Premier jour"), language.pick("Last day", "Dernier jour"))
  send = language.pick("Send these dates", "Envoyer ces dates")
  play(() => {
    (ann, bo, _) = after_the_drop()
    tab = language.open(if is_ann { ann } else { bo }, "/")
    tab.click(language.pick("Propose a payback", "Proposer un rattrapage"))
    expect tab.has_text(css(".planner"), language.pick("up to 5 days", "5 jours au plus"))
    expect tab.has_text(
      css(".planner"),
      language.pick("Nov 1 – Dec 31, 2027", "1 nov. – 31 déc. 2027"),
    )
    expect tab.count(css(if is_ann { ".card.relief" } else { ".card.vacation" })) == 1
    expect tab.texts(css(".sum b")) == [language.pick("15 milkings", "15 traites")]

    for (from, to, why) in [
      ("2027-12-06", "2027-12-11", language.pick("longer than the debt", "plus long que")),
      ("2027-10-30", "2027-11-03", language.pick("aren't possible", "ne sont pas possibles")),
    ] {
      tab.type(first, from)
      tab.type(last, to)
      expect tab.is_disabled(send) and tab.has_text(css(".alert"), why)
    }

    tab.click(language.pick("November 15, 2027", "15 novembre 2027"))
    tab.click(language.pick("November 16, 2027", "16 novembre 2027"))
    left = if is_ann {
      language.pick(
        "After this, you would owe bo 8 milkings.",
        "Ensuite, vous devriez 8 traites à bo.",
      )
    } else {
      language.pick(
        "After this, ann would owe you 8 milkings.",
        "Ensuite, ann vous devrait 8 traites.",
      )
    }

    expect tab.texts(css(".remainder")) == [left]
    tab.click(send)
    expect tab.texts(css(".request .remainder")) == [left]
    say_yes(if is_ann { bo } else { ann }, tab.address().split('/').list()[2].cut('?').0)
    expect owes(ann, bo) == 8
  })
}

test "the page says why a payback has no possible days" {
  (reason, hers, his) = each(
    ("paid", "too small for a whole day", "too small for a whole day"),
    ("proposed", "already a proposal", "already a proposal"),
    ("sent back", "have to be approved", "have to be approved"),
    ("parlor", "isn't one that you can run", "can't run your kind of parlor"),
    ("in milk", "on which your herd is dry", "on which their herd is dry"),
  )

  play(() => {
    (ann, bo, _) = after_the_drop()
    match reason {
      "paid" => _ = agreed_payback(ann, bo, payback_of())
      "proposed" => _ = proposed_payback(ann, bo, payback_of())
      "sent back" => get_sent_back(bo)
      "parlor" => {
        edit_profile(ann, farm => farm.can_run = [:parallel])
        get_approved(ann)
      }
      else => ann.send(Server.dry_periods.remove(period("11-01", "12-31")))
    }

    for (farmer, why) in [(ann, hers), (bo, his)] {
      tab = farmer.open_tab("/")
      tab.click("Propose a payback")
      expect tab.has_text(css(".empty, .alert"), why) and tab.count(css(".planner")) == 0
    }
  })
}

test "only a partner is offered a payback, and not until something is owed" {
  play(() => {
    (ann, bo, _) = usual_exchange()
    cy = summer_farmer("cy")
    ann_id = own_farm(ann).id
    expect bo.open_tab("/partners/{ann_id}/payback").texts(css(".empty"))
      == ["Neither of you owes the other any milkings."]
    for farmer in [ann, cy] {
      expect farmer.send(Server.debts.payback_offer(ann_id)) fails e and e.kind is :not_found
    }
  })
}

test "other dates can change a payback's length until it's agreed, and then only its start" {
  play(() => {
    (ann, bo, _) = after_the_drop()
    edit_profile(bo, farm => farm.can_run = [:bucket])  // He doesn't have to milk for her.
    get_approved(bo)
    id = proposed_payback(bo, ann, payback_of(host: :proposer))
    anns = ann.open_tab("/exchanges/{id}")
    anns.click("Suggest other dates")
    expect anns.value("First day") == "2027-12-06" and anns.value("Last day") == "2027-12-10"
    anns.type("Last day", "2027-12-09")
    anns.click("Send these dates")
    say_yes(bo, id)
    expect owes(ann, bo) == 2

    bos = bo.open_tab("/exchanges/{id}")
    bos.click("Suggest other dates")
    expect bos.is_visible("A payback that's moved has to keep its length.")
    bos.type("Starts on", "2027-12-29")
    expect bos.is_disabled("Send these dates")
    bos.type("Starts on", "2027-12-13")
    bos.click("Send these dates")
    expect bos.texts(css(".request strong, .request del, .request .remainder")) == [
      "Dec 13 – Dec 16, 2027",
      "Dec 6 – Dec 9, 2027",
      "After this, ann would owe you 2 milkings.",
    ]
  })
}

test "a payback is marked in the calendar, the totals and the adviser's list" {
  (language, is_anns_proposal) = (each(Language.en, Language.fr), each(true, false))
  december = language.pick("Dec 6 – Dec 10, 2027", "6 déc. – 10 déc. 2027")
  (one, five, fifteen) = (
    language.pick("Paybacks: 1 of these", "dont 1 en rattrapage"),
    language.pick("Paybacks: 5 of these", "dont 5 en rattrapage"),
    language.pick("Paybacks: 15 of these", "dont 15 en rattrapage"),
  )

  play(() => {
    (ann, bo, _) = after_the_drop()
    _ = if is_anns_proposal {
      agreed_payback(ann, bo, payback_of())
    } else {
      agreed_payback(bo, ann, payback_of(host: :proposer))
    }

    (anns, bos) = (language.open(ann, "/"), language.open(bo, "/"))
    expect bos.texts(css(".stats dd")) == ["5", five, "15", fifteen, "14", "1"]
    expect anns.texts(css(".stats dd")) == ["0", "14", "15", fifteen, "1"]
    expect bos.attribute(css(".bar.vacation.payback"), "aria-label")
      == "{language.pick("Payback · Your vacation", "Rattrapage · Vos vacances")} · {december}"
    expect anns.attribute(css(".bar.relief.payback"), "aria-label")
      == "{language.pick("Payback · You milk for them", "Rattrapage · Vous remplacez")} · {december}"
    expect anns.texts(css(".legend span")).last() == language.pick("Payback", "Rattrapage")

    office = language.open(signed_in("admin"), "/overview")
    expect office.texts(css(".stats dd")) == ["2", one, "12", five, "29", fifteen]
    expect office.texts(css("tbody td"))[..4] == [
      "Ferme bo {december} · {language.pick("15 milkings", "15 traites")}",
      language.pick(
        "Ferme ann A payback, with no return visit.",
        "Ferme ann Un rattrapage, sans remplacement en retour.",
      ),
      "",
      language.pick("Agreed", "Convenu"),
    ]
  })
}

test "an agreed payback can be moved to the last days of a dry period, and no later" {
  play(() => {
    (ann, bo, _) = after_the_drop()
    id = agreed_payback(ann, bo, payback_of())
    anns = ann.open_tab("/exchanges/{id}")
    anns.click("Suggest other dates")
    anns.type("Starts on", "2027-12-28")
    expect anns.texts(css("output, .planner .alert"))
      == ["Dec 28, 2027 – Jan 1, 2028", "Some of these days aren't possible. Choose another start."]
    expect anns.is_disabled("Send these dates")
    anns.type("Starts on", "2027-12-27")
    anns.click("Send these dates")
    expect bo.open_tab("/exchanges/{id}").texts(css(".request h2, .request .remainder"))
      == ["ann asks to change the dates", "After this, you would owe ann 1 milking."]
  })
}
