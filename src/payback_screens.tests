// A payback on the page. After the drop, Ann owes Bo 14 milkings.
import test_tabs { css }
import server/scenarios { wait }
import ./fixtures { after_the_drop, agreed_payback, ann_and_bo_on, payback_of, proposed_payback }
import ./languages { Language }
import ./main { play }
import ./people { set_account }

with scenarios, test_tabs

test "both farmers see what debt a payback would leave, in place of a remainder" {
  language = each(Language.en, Language.fr)
  december = language.pick("Dec 6 – Dec 10, 2027", "6 déc. – 10 déc. 2027")
  hers =
    language.pick("After this, bo would owe you 1 milking.", "Ensuite, bo vous devrait 1 traite.")
  his = language.pick(
    "After this, you would owe ann 1 milking.",
    "Ensuite, vous devriez 1 traite à ann.",
  )
  play(() => {
    (ann, bo, _) = after_the_drop()
    anns = language.open(ann, "/exchanges/{proposed_payback(ann, bo, payback_of())}")
    expect anns.texts(css(".request h2, .request .visit-title, .request strong, .remainder")) == [
      language.pick("You've proposed this payback", "Vous avez proposé ce rattrapage"),
      language.pick("You milk for bo", "Vous remplacez bo"),
      december,
      hers,
    ]
    expect anns.texts(css(".sum"))
      == [language.pick("5 days × 3 = 15 milkings", "5 jours × 3 = 15 traites")]
    expect anns.texts(css(".thread p"))
      == [language.pick("Payback proposed: {december}", "Rattrapage proposé : {december}")]

    bos = language.open(bo, "/")
    expect bos.texts(css(".attention .summary > small:not(.muted)")) == [his]
    bos.click(css(".attention"))
    expect bos.texts(css(".remainder")) == [his]
    expect bos.texts(css(".debt b"))
      == [language.pick("ann owes you 14 milkings.", "ann vous doit 14 traites.")]
    bos.click(language.pick("Accept", "Accepter"))
    expect bos.texts(css(".badge, .debt b, .dates .visit strong, .remainder")) == [
      language.pick("Agreed", "Convenu"),
      language.pick("Payback", "Rattrapage"),
      language.pick("You owe ann 1 milking.", "Vous devez 1 traite à ann."),
      december,
      language.pick(
        "A payback, with no return visit.",
        "Un rattrapage, sans remplacement en retour.",
      ),
    ]
  })
}

test "cutting a payback short shows both farmers what would be owed again" {
  play(() => {
    (ann, bo, _) = after_the_drop()
    address = "/exchanges/{agreed_payback(ann, bo, payback_of())}"
    (ann_then, bo_then) = ann_and_bo_on("12-07")
    anns = ann_then.open_tab(address)
    expect anns.texts(css(".changes button, .changes a")) == ["Ask to cut this visit short"]
    anns.click("Ask to cut this visit short")
    expect anns.texts(css("dialog .sum b, dialog .remainder"))
      == ["6 milkings", "After this, you would owe bo 8 milkings."]
    anns.click("Ask")

    bos = bo_then.open_tab(address)
    expect bos.texts(css(".request .remainder")) == ["After this, ann would owe you 8 milkings."]
    bos.click("Accept")
    expect bos.texts(css(".debt b, .dates .sum b")) == ["ann owes you 8 milkings.", "6 milkings"]
  })
}

test "so does calling it off, together or alone" {
  play(() => {
    (ann, bo, _) = after_the_drop()
    address = "/exchanges/{agreed_payback(ann, bo, payback_of())}"
    anns = ann.open_tab(address)
    anns.click("Ask to call it off")
    expect anns.has_text(css("dialog"), "After this, you would owe bo 14 milkings.")
    anns.click("Ask")
    bos = bo.open_tab(address)
    expect bos.has_text(css(".request"), "After this, ann would owe you 14 milkings.")
    bos.close()

    set_account("bo", is_disabled: true)
    wait(2s)
    anns.click("Call it off alone")
    expect anns.has_text(css("dialog"), "After this, you would owe bo 14 milkings.")
    anns.click("Confirm")
    expect anns.texts(css(".debt b, .dates h2"))
      == ["You owe bo 14 milkings.", "This visit won't take place"]
  })
}
