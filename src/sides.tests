// Whose visit is whose, the remainder and the totals, as each farmer reads them in each language.
import test_tabs { BrowserTab, css }
import server/scenarios { wait }
import ../share/plans { Visit }
import ../share/profile { Profile }
import ./fixtures {
  Language, agreed, approved_farmer, ask_for, day, period, plan_of, play, signed_in, summer_farmer,
  summer_profile, usual_exchange,
}

with scenarios

// The title and the dates of each visit in a part of the screen.
fn visits_in(tab: BrowserTab, part: Str) -> List<Text> {
  tab.texts(css("{part} .visit-title, {part} .visit strong"))
}

// What the reader gets, what they give, and the remainder.
fn balance_in(tab: BrowserTab, part: Str) -> List<Text> {
  tab.texts(css("{part} .milkings.vacation > span"))
    + tab.texts(css("{part} .milkings.relief > span"))
    + tab.texts(css("{part} .remainder"))
}

fn tile_remainders(tab: BrowserTab) -> List<Text> { tab.texts(css(".summary > small:not(.muted)")) }

test "an exchange reads the same to a farmer, whichever of them proposed it" with test_tabs {
  (language, is_anns_proposal) = (each(Language.en, Language.fr), each(true, false))
  july = language.pick("Jul 10 – Jul 16, 2027", "10 juil. – 16 juil. 2027")
  november = language.pick("Nov 8 – Nov 12, 2027", "8 nov. – 12 nov. 2027")
  vacation = language.pick("Your vacation", "Vos vacances")
  fourteen = language.pick("7 days × 2 = 14 milkings", "7 jours × 2 = 14 traites")
  fifteen = language.pick("5 days × 3 = 15 milkings", "5 jours × 3 = 15 traites")
  play(() => {
    (ann, bo, _) = usual_exchange(is_anns_proposal: is_anns_proposal)

    anns = language.open(ann, "/")
    for_bo = language.pick("You milk for bo", "Vous remplacez bo")
    gives_more = language.pick(
      "Remainder: you give 1 milking more than bo.",
      "Reliquat : vous assurez 1 traite de plus que bo.",
    )
    expect visits_in(anns, ".tile") == [vacation, july, for_bo, november]
    expect tile_remainders(anns) == [gives_more]
    anns.click(css(".tile"))
    expect visits_in(anns, ".dates") == [vacation, july, for_bo, november]
    expect balance_in(anns, ".dates") == [
      language.pick("bo milks for you", "bo vous remplace"),
      fourteen,
      for_bo,
      fifteen,
      gives_more,
    ]

    bos = language.open(bo, "/")
    for_ann = language.pick("You milk for ann", "Vous remplacez ann")
    gets_more = language.pick(
      "Remainder: ann gives 1 milking more than you.",
      "Reliquat : ann assure 1 traite de plus que vous.",
    )
    expect visits_in(bos, ".tile") == [for_ann, july, vacation, november]
    expect tile_remainders(bos) == [gets_more]
    bos.click(css(".tile"))
    expect visits_in(bos, ".dates") == [for_ann, july, vacation, november]
    expect balance_in(bos, ".dates") == [
      language.pick("ann milks for you", "ann vous remplace"),
      fifteen,
      for_ann,
      fourteen,
      gets_more,
    ]
    expect bos.texts(css(".thread p"))[0] == language.pick(
      "Dates proposed: {july} and {november}",
      "Dates proposées : {july} et {november}",
    )
  })
}

test "a request to move has its own remainder, which counts once it's accepted" with test_tabs {
  language = each(Language.en, Language.fr)
  august = language.pick("Aug 1 – Aug 5, 2027", "1 août – 5 août 2027")
  december = language.pick("Dec 1 – Dec 3, 2027", "1 déc. – 3 déc. 2027")
  play(() => {
    (ann, bo, id) = usual_exchange()                     // 14 milkings for 15
    ask_for(bo, id, plan_of("08-01", "08-05", "12-01"))  // 10 for 9

    anns = language.open(ann, "/exchanges/{id}")
    expect anns.texts(css(".request h2"))
      == [language.pick("bo asks to change the dates", "bo demande à changer les dates")]
    expect anns.texts(css(".request .vacation strong")) == [august]
    expect anns.texts(css(".request .vacation del")) == anns.texts(css(".dates .vacation strong"))
    expect anns.has_text(css(".request .remainder"), language.pick("bo gives 1 ", "bo assure 1 "))
    expect anns.has_text(css(".dates .remainder"), language.pick("you give 1 ", "vous assurez 1 "))

    bos = language.open(bo, "/exchanges/{id}")
    expect bos.texts(css(".request h2")) == [
      language.pick("You've asked to change the dates", "Vous avez demandé à changer les dates"),
    ]
    expect bos.texts(css(".request .vacation strong")) == [december]
    expect bos.has_text(css(".request .remainder"), language.pick("you give 1 ", "vous assurez 1 "))
    expect bos.has_text(css(".dates .remainder"), language.pick("ann gives 1 ", "ann assure 1 "))

    bos.click(language.pick("My year", "Mon année"))
    expect bos.texts(css(".stats dd")) == ["5", "15", "14", "1"]
    expect bos.texts(css(".tile .vacation strong")) == anns.texts(css(".dates .relief strong"))
    expect bos.has_text(css(".tile"), language.pick("ann gives 1 ", "ann assure 1 "))
    anns.click(language.pick("Accept", "Accepter"))
    wait(2s)
    expect bos.texts(css(".stats dd")) == ["3", "9", "10", "1"]
    expect bos.texts(css(".tile .vacation strong")) == [december]
  })
}

fn totals_on(tab: BrowserTab) -> Text { tab.texts(css(".stats dt, .stats dd")).join(" ") }

test "the totals add up both sides of a farmer's exchanges, and remainders cancel" with test_tabs {
  language = each(Language.en, Language.fr)
  play(() => {
    (ann, bo, _) = usual_exchange(is_anns_proposal: false)  // Ann gets 14, and Bo 15.
    cy = summer_farmer("cy")
    di = approved_farmer(
      "di",
      Profile { ..summer_profile("di"), milkings_per_day: 1 },
      "04-01",
      "04-30",
    )
    _ = agreed(ann, cy, plan_of("08-01", "08-05", "12-01"))  // Ann gets 10, and Cy 9.

    // Di gets 1, and Cy 3.
    _ = agreed(
      di,
      cy,
      plans.sized(Visit { period: period("08-20", "08-20"), milkings_per_day: 1 }, day("04-10"), 3),
    )

    expect totals_on(language.open(ann, "/")) == language.pick(
      "Days off to come 12 Milkings you get 24 Milkings you give 24 Remainder 0",
      "Jours de congé à venir 12 Traites reçues 24 Traites données 24 Reliquat 0",
    )

    cys = language.open(cy, "/")
    expect totals_on(cys) == language.pick(
      "Days off to come 4 Milkings you get 12 Milkings you give 11 Extra milkings you get 1",
      "Jours de congé à venir 4 Traites reçues 12 Traites données 11 Traites reçues en plus 1",
    )
    expect cys.texts(css(".tile h3")) == ["Ferme di", "Ferme ann"]
    expect tile_remainders(cys)[0] == language.pick(
      "Remainder: di gives 2 milkings more than you.",
      "Reliquat : di assure 2 traites de plus que vous.",
    )

    dis = language.open(di, "/")
    expect totals_on(dis) == language.pick(
      "Days off to come 1 Milkings you get 1 Milkings you give 3 Extra milkings you give 2",
      "Jours de congé à venir 1 Traites reçues 1 Traites données 3 Traites données en plus 2",
    )
    expect tile_remainders(dis)[0] == language.pick(
      "Remainder: you give 2 milkings more than cy.",
      "Reliquat : vous assurez 2 traites de plus que cy.",
    )

    office = language.open(signed_in("admin"), "/overview")
    expect totals_on(office) == language.pick(
      "Agreed exchanges 3 Days of vacation 22 Milkings traded 52",
      "Échanges convenus 3 Jours de vacances 22 Traites échangées 52",
    )
    expect office.texts(css("tbody td:nth-child(3)")) == ["2", "1", "1"]
  })
}

test "the planner shows each farmer their own side, as the dates change" with test_tabs {
  language = each(Language.en, Language.fr)
  last_day = language.pick("Last day", "Dernier jour")
  vacation = language.pick("Your vacation", "Vos vacances")
  play(() => {
    (ann, bo, id) = usual_exchange(is_anns_proposal: false)
    address = "/exchanges/{id}/dates"
    (anns, bos) = (language.open(ann, address), language.open(bo, address))
    expect bos.texts(css(".visit-title"))
      == [vacation, language.pick("You milk for ann", "Vous remplacez ann")]
    expect anns.texts(css(".visit-title"))
      == [language.pick("You milk for bo", "Vous remplacez bo"), vacation]
    expect anns.texts(css(".vacation small.muted")) == [
      language.pick(
        "Possible days: Jul 1 – Aug 31, 2027",
        "Jours possibles : 1 juil. – 31 août 2027",
      ),
    ]
    expect bos.texts(css(".relief small.muted")) == anns.texts(css(".vacation small.muted"))

    for tab in [anns, bos] { tab.type(last_day, "2027-11-10") }
    eight = language.pick("4 days × 2 = 8 milkings", "4 jours × 2 = 8 traites")
    nine = language.pick("3 days × 3 = 9 milkings", "3 jours × 3 = 9 traites")
    expect anns.texts(css(".sum")) == [eight, nine] and bos.texts(css(".sum")) == [nine, eight]
    expect anns.has_text(css(".remainder"), language.pick("you give 1 ", "vous assurez 1 "))
    expect bos.has_text(css(".remainder"), language.pick("ann gives 1 ", "ann assure 1 "))

    for tab in [anns, bos] {
      tab.type(last_day, "2027-11-09")
      expect tab.texts(css(".remainder")) == [
        language.pick("An even trade, with no remainder.", "Un échange équilibré, sans reliquat."),
      ]
    }
  })
}
