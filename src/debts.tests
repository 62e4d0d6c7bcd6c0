import test_tabs { css }
import server/scenarios
import ./fixtures {
  Language, add_dry, after_the_drop, agreed, ann_and_bo_on, ask_for, owes, own_farm, plan_of, play,
  proposed, say_yes, signed_in, summer_farmer, summer_plan_of, usual_exchange, winter_farmer,
}

with scenarios

test "an exchange counts once it's over, and remainders add up, whoever proposed" {
  play(() => {
    _ = usual_exchange()
    (ann_on_last_day, _) = ann_and_bo_on("11-12")
    expect ann_on_last_day.send(Server.debts.mine()).is_empty()

    (ann, bo) = ann_and_bo_on("11-13")
    expect owes(bo, ann) == 1
    add_dry(ann, "2028-11-01", "2028-12-31")
    add_dry(bo, "2028-07-01", "2028-08-31")
    _ = if each(true, false) {
      agreed(ann, bo, plan_of("2028-07-10", "2028-07-16", "2028-11-08"))
    } else {
      agreed(bo, ann, summer_plan_of("2028-11-08", "2028-11-12", "2028-07-10"))
    }

    expect owes(bo, ann) == 1
    (ann_next_year, bo_next_year) = ann_and_bo_on("2028-11-13")
    expect owes(bo_next_year, ann_next_year) == 2
  })
}

test "each pair has a debt of its own, and one that comes to zero isn't listed" {
  play(() => {
    (ann, bo, cy, di) =
      (winter_farmer("ann"), summer_farmer("bo"), summer_farmer("cy"), summer_farmer("di"))
    _ = agreed(ann, bo)                                      // 14 milkings for 15
    _ = agreed(ann, bo, plan_of("08-01", "08-05", "12-01"))  // 10 for 9
    _ = agreed(ann, cy, plan_of("08-10", "08-14", "12-10"))  // 10 for 9
    called_off = agreed(ann, di, plan_of("08-20", "08-23", "12-20"))
    ask_for(di, called_off, none)
    say_yes(ann, called_off)
    _ = proposed(ann, di, plan_of("08-20", "08-23", "12-20"))

    _ = ann_and_bo_on("12-31")
    for (name, listed) in [("ann", "cy -1"), ("bo", ""), ("cy", "ann 1"), ("di", "")] {
      all = signed_in(name).send(Server.debts.mine())
      expect all.map(it => "{it.partner.farmer} {it.owed}").join(", ") == listed
    }
  })
}

test "My year and the planners say who owes whom, and the return visit is sized as ever"
    with test_tabs {
  language = each(Language.en, Language.fr)
  she_owes = language.pick("You owe bo 14 milkings.", "Vous devez 14 traites à bo.")
  he_is_owed = language.pick("ann owes you 14 milkings.", "ann vous doit 14 traites.")
  play(() => {
    (ann, bo, _) = after_the_drop()
    expect language.open(ann, "/").texts(css(".debt b")) == [she_owes]
    expect language.open(bo, "/").texts(css(".debt b")) == [he_is_owed]
    expect language.open(bo, "/partners/{own_farm(ann).id}").texts(css(".debt b")) == [he_is_owed]

    add_dry(bo, "2028-07-01", "2028-08-31")
    planner = language.open(ann, "/partners/{own_farm(bo).id}")
    expect planner.texts(css(".debt b")) == [she_owes]
    expect planner.texts(css(".sum b"))
      == [language.pick("14 milkings", "14 traites"), language.pick("15 milkings", "15 traites")]
    id = agreed(ann, bo, plan_of("2028-07-10", "2028-07-16"))
    expect language.open(bo, "/exchanges/{id}/dates").texts(css(".debt b")) == [he_is_owed]

    cy = winter_farmer("cy")
    for path in ["/", "/partners/{own_farm(ann).id}", "/partners/{own_farm(bo).id}"] {
      expect language.open(cy, path).count(css(".debt")) == 0
    }
  })
}
