import test_tabs { css }
import server/scenarios { TestClient, wait }
import ../share/profile { Profile }
import ./exchanges
import ./fixtures {
  add_dry, agreed, ann_and_bo, approved_farmer, edit_profile, get_approved, get_sent_back, own_farm,
  period, plan_of, play, proposed, registered, summer_farmer, summer_profile, usual_exchange,
  winter_farmer,
}

with scenarios

fn openings_with(farmer: TestClient, other: TestClient) -> Openings {
  :good(found) =
    farmer.send(Server.matching.candidate(own_farm(other).id)).fit else panic("they don't match")
  found
}

test "each approved farm is listed, nearest first, with what stands in the way" {
  play(() => {
    (ann, _, _) = (winter_farmer("ann"), summer_farmer("bo"), winter_farmer("zoe"))
    _ = approved_farmer("cy", Profile { ..summer_profile("cy"), parlor: :rotary }, "07-01", "08-31")
    _ = approved_farmer(
      "di",
      Profile { ..summer_profile("di"), can_run: [:bucket] },
      "07-01",
      "08-31",
    )
    get_sent_back(summer_farmer("ed"))
    newcomer = registered("flo")
    expect newcomer.send(Server.matching.candidates()).is_empty()
    expect openings_with(newcomer, ann) fails e and e.kind is :forbidden
    expect openings_with(ann, newcomer) fails e and e.kind is :not_found

    found = ann.send(Server.matching.candidates())
    expect found.map(it => "{it.farm.farmer} {it.km}") == ["zoe 0", "bo 70", "cy 70", "di 70"]
    expect found.map(it => it.fit) is [:no_dates, :good(_), :cannot_run_theirs, :cannot_run_yours]
  })
}

test "two farms aren't a pair if only one can cover for the other" {
  play(() => {
    (ann, bo) =
      (winter_farmer("ann"), approved_farmer("bo", summer_profile("bo"), "10-01", "12-31"))
    for farmer in [ann, bo] {
      expect farmer.send(Server.matching.candidates())[0].fit is :no_dates
    }
  })
}

test "a vacation is no longer than its farmer can pay back" {
  play(() => {
    (ann, bo) = ann_and_bo()
    expect openings_with(ann, bo).longest_vacation() == 62

    // Bo has 62 days to give 124 milkings. That pays for 41 of his own days, and not for 42.
    expect openings_with(bo, ann).longest_vacation() == 41
  })
}

test "the longest vacation can be agreed, and one that's a day longer can't" {
  play(() => {
    (ann, bo) =
      (winter_farmer("ann"), approved_farmer("bo", summer_profile("bo"), "07-01", "12-28"))

    // Ann can only help from December 29 to 31. Those 9 milkings pay for 10, and not for 12.
    expect openings_with(ann, bo).longest_vacation() == 5
    expect proposed(ann, bo, plan_of("07-01", "07-06", "12-28")) fails e
      and e.message.contains("partner's herd is dry")
    expect proposed(ann, bo, plan_of("07-01", "07-06", "12-29")) fails e
      and e.message.contains("your own dry period")
    _ = agreed(ann, bo, plan_of("07-01", "07-05", "12-29"))
    expect ann.send(Server.matching.candidates())[0].fit is :no_dates
  })
}

test "agreed days are offered only to the exchange that has them" {
  play(() => {
    (ann, bo, id) = usual_exchange()
    zoe = winter_farmer("zoe")
    around_it: List<Period> = [period("07-01", "07-09"), period("07-17", "08-31")]
    expect openings_with(zoe, bo).at_proposer.windows == around_it
    expect openings_with(bo, zoe).at_partner.windows == around_it
    expect ann.send(Server.matching.room_to_move(id)).at_proposer.windows
      == [period("07-01", "08-31")]
  })
}

test "every suggestion can be agreed, until the two farms have no days left" {
  play(() => {
    (ann, bo) =
      (winter_farmer("ann"), approved_farmer("bo", summer_profile("bo"), "02-01", "03-25"))
    while ann.send(Server.matching.candidates())[0].fit is :good(free) {
      _ = agreed(ann, bo, free.suggestion() else panic("a match has a suggestion"))
    }

    expect ann.send(Server.exchanges.mine())
        .sum(it => it.terms.schedule.at_proposer?.period.days() else 0)
      == 24
  })
}

test "a visit that has been made keeps its count when the other is moved" {
  play(() => {
    (ann, bo) = ann_and_bo()
    add_dry(bo, "03-01", "03-31")
    id = agreed(ann, bo, plan_of("03-02", "03-02"))
    wait(48h)
    edit_profile(ann, farm => farm.milkings_per_day = 1)
    get_approved(ann)
    expect bo.send(Server.matching.room_to_move(id)).at_proposer
      == Opening { windows: [period("03-02", "03-02")], milkings_per_day: 2 }
  })
}

test "an open exchange doesn't show a farm's free days unless both farms are approved" {
  play(() => {
    (ann, bo) = ann_and_bo()
    id = if each(true, false) { proposed(ann, bo) } else { agreed(ann, bo) }
    get_sent_back(ann)
    expect ann.send(Server.matching.room_to_move(id)) fails e
      and e.message == "An adviser has to approve your farm first."
    expect bo.send(Server.matching.room_to_move(id)) fails e
      and e.message == "That farm isn't open to exchanges."
  })
}

test "no other dates are offered for a proposal once a farmer can't run the parlor" with test_tabs {
  play(() => {
    (ann, bo) = ann_and_bo()
    address = "/exchanges/{proposed(ann, bo)}/dates"
    edit_profile(bo, farm => farm.parlor = :rotary)
    get_approved(bo)
    expect ann.open_tab(address).texts(css("h1"))
      == ["Your partner's parlor isn't one that you can run."]
    expect bo.open_tab(address).texts(css("h1")) == ["Your partner can't run your kind of parlor."]
  })
}

test "the page shows each match, and says why the other farms aren't" with test_tabs {
  play(() => {
    (ann, waiting) = (winter_farmer("ann"), registered("flo").open_tab("/partners"))
    expect waiting.has_text(css(".empty"), "once an adviser has approved")
    expect ann.open_tab("/partners").has_text(css(".empty"), "No farm matches yours yet.")

    _ = summer_farmer("cy")
    _ = approved_farmer(
      "di",
      Profile { ..summer_profile("di"), department: "36", parlor: :rotary },
      "11-01",
      "12-31",
    )
    tab = summer_farmer("bo").open_tab("/partners")
    expect tab.texts(css("article small")) == ["ann · Melle, Deux-Sèvres · About 70 km"]
    expect tab.texts(css("article .badge")) == ["120 goats", "2 milkings a day", "Parallel parlor"]
    expect tab.texts(css("article strong")) == ["Up to 41 days off"]
    expect tab.attribute(css(".strip:not(:last-child) .bar"), "aria-label")
      == "Herd dry · Jul 1 – Aug 31, 2027"
    expect tab.attribute(css(".strip:last-child .bar"), "aria-label")
      == "Herd dry · Nov 1 – Dec 31, 2027"
    expect tab.texts(css("td:nth-child(3)"))
      == ["No dates suit you both", "You can't run their parlor"]
    expect tab.texts(css("td:nth-child(4)")) == ["Same department", "About 110 km"]
  })
}

test "a match's dry dates can be read with the keyboard" with test_tabs {
  play(() => {
    (_, tab) = (summer_farmer("bo"), winter_farmer("ann").open_tab("/partners"))
    tab.press_in("Propose dates", "shift+tab")
    wait(1s)
    expect tab.texts(css("[role=tooltip]")) == ["Herd dry · Jul 1 – Aug 31, 2027"]
  })
}
