import tasks
import test_tabs { css }
import server/scenarios { TestClient, move_clock, wait }
import ../share/plans { Side }
import ./dry_periods
import ./exchanges
import ./farms
import ./fixtures {
  Language, add_dry, agreed, ann_and_bo, ann_and_bo_on, ask_for, date, day, edit_profile,
  get_sent_back, give_up, kept, own_farm, period, plan_of, play, proposed, say_yes, seen_by,
  set_account, signed_in_on, summer_farmer, summer_plan_of, terms_of, usual_exchange, winter_farmer,
}

with scenarios

const spoils_a_visit = "doesn't fit a visit that you've agreed to"

test "a farm can be edited only in ways that keep its agreed visits possible" {
  play(() => {
    (ann, bo, _) = usual_exchange()
    winter = period("11-01", "12-31")
    ending_early = Server.dry_periods.change(winter, date("11-01"), date("11-11"))
    expect ann.send(ending_early) fails e and e.message.contains(spoils_a_visit)
    expect ann.send(Server.dry_periods.remove(winter)) fails e
      and e.message.contains(spoils_a_visit)
    expect add_dry(bo, "11-12", "11-30") fails e and e.message.contains(spoils_a_visit)
    expect edit_profile(ann, farm => farm.can_run = [:parallel]) fails e
      and e.message.contains(spoils_a_visit)
    expect edit_profile(bo, farm => farm.parlor = :rotary) fails e
      and e.message.contains(spoils_a_visit)
    expect edit_profile(bo, farm => farm.milkings_per_day = 2) fails e
      and e.message.contains(spoils_a_visit)
    expect own_farm(ann).dry_periods == [winter]

    ann.send(Server.dry_periods.change(winter, date("11-08"), date("11-12")))
    edit_profile(bo, farm => farm.parlor = :parallel)
  })
}

test "a visit binds a farm through its last day, and no longer" {
  play(() => {
    (ann, bo) = ann_and_bo()
    add_dry(bo, "03-01", "03-31")
    _ = agreed(ann, bo, plan_of("03-02", "03-02"))
    removing = Server.dry_periods.remove(period("03-01", "03-31"))
    wait(24h)
    expect bo.send(removing) fails e and e.message.contains(spoils_a_visit)
    wait(24h)
    bo.send(removing)
  })
}

test "if one farmer accepts just as the other removes their dry period, only one succeeds" {
  play(() => {
    (ann, bo) = ann_and_bo()
    id = proposed(ann, bo)
    accepting = Server.exchanges.accept(id, seen_by(bo, id))
    removing = Server.dry_periods.remove(period("11-01", "12-31"))
    simulate(only: [], () => {
      replies = tasks.map_index(2, i => if i == 0 {
        bo.post_call(accepting)
      } else {
        ann.post_call(removing)
      })

      expect replies.map(reply => reply.status()).sorted() == [200, 400]
    })
  })
}

test "a farmer whose visit is under way is told to cut it short, and not to call it off" {
  play(() => {
    _ = usual_exchange()
    (_, bo) = ann_and_bo_on("07-12")
    kidding = Server.dry_periods.change(period("07-01", "08-31"), date("07-01"), date("07-13"))
    expect bo.send(kidding) fails e
      and e.message == "That change {spoils_a_visit}. First ask your partner to cut it short."
  })
}

test "a farm stays in its department until every agreed visit to it has ended" {
  (name, last_day, day_after) = each(("ann", "07-16", "07-17"), ("bo", "11-12", "11-13"))
  play(() => {
    _ = usual_exchange()
    for today in ["06-01", last_day] {
      farmer = signed_in_on(name, today)
      expect edit_profile(farmer, farm => farm.department = "07") fails e
        and e.message == "A farm can't change department until every agreed visit to it has ended."
      edit_profile(farmer, farm => farm.goats += 30)
    }

    farmer = signed_in_on(name, day_after)
    edit_profile(farmer, farm => farm.department = "07")
    expect own_farm(farmer).profile.department == "07"
    expect farmer.send(Server.farms.mine())?.review == :waiting
  })
}

test "a farm can move once the visit to it is called off, dropped or cut short" {
  play(() => {
    (_, _, id) = usual_exchange()
    (today, wanted, name, moving_day) = each(
      ("06-01", none, "ann", "06-01"),
      ("09-01", some(kept(period("07-10", "07-16"), none)), "bo", "09-01"),
      ("07-12", some(kept(period("07-10", "07-12"), period("11-08", "11-09"))), "ann", "07-13"),
    )

    (ann, bo) = ann_and_bo_on(today)
    ann.send(Server.exchanges.ask(id, seen_by(ann, id), wanted))
    say_yes(bo, id)
    farmer = signed_in_on(name, moving_day)
    edit_profile(farmer, farm => farm.department = "07")
    expect own_farm(farmer).profile.department == "07"
  })
}

test "a farm stays in its department until its open proposal is settled, made or received" {
  play(() => {
    _ = usual_exchange()
    (ann, _) = ann_and_bo_on("07-17")
    cy = summer_farmer("cy")
    id = proposed(cy, ann, summer_plan_of("12-20", "12-21", "08-20"))
    for farmer in [copy ann, copy cy] {
      expect edit_profile(farmer, farm => farm.department = "07") fails e
        and e.message
          == "A farm can't change department while it has an open proposal. Settle that one first."
      edit_profile(farmer, farm => farm.goats += 30)
    }

    ann.send(Server.exchanges.decline(id, seen_by(ann, id)))
    for farmer in [ann, cy] {
      edit_profile(farmer, farm => farm.department = "07")
      expect own_farm(farmer).profile.department == "07"
    }
  })
}

// Each of these spoils one visit of the usual exchange, until that has ended.
table Change             | farmer: Str | host: Side {
  early_kids_in_july     | "bo"        | :proposer
  no_summer_rest         | "bo"        | :proposer
  early_kids_in_november | "ann"       | :partner
  forgotten_parlor       | "ann"       | :partner
}

// Returns the refusal, if there's one.
fn refusal_of(change: Change, farmer: TestClient) -> Text? {
  (summer, winter) = (period("07-01", "08-31"), period("11-01", "12-31"))
  {
    match change {
      :early_kids_in_july =>
        farmer.send(Server.dry_periods.change(summer, date("07-01"), date("07-13")))
      :no_summer_rest => farmer.send(Server.dry_periods.remove(summer))
      :early_kids_in_november =>
        farmer.send(Server.dry_periods.change(winter, date("11-01"), date("11-09")))
      :forgotten_parlor => edit_profile(farmer, farm => farm.can_run = [:parallel])
    }
  } catch e {
    return e.message
  }

  none
}

test "whichever way out a refused edit suggests can be taken, and the edit is then saved" {
  set_time_limit(5m)
  (change, today) = each(
    (Change.early_kids_in_july, "06-01"),
    (Change.early_kids_in_july, "07-12"),
    (Change.no_summer_rest, "06-01"),
    (Change.no_summer_rest, "07-12"),
    (Change.no_summer_rest, "07-16"),
    (Change.early_kids_in_november, "06-01"),
    (Change.early_kids_in_november, "07-12"),
    (Change.early_kids_in_november, "09-01"),
    (Change.early_kids_in_november, "11-09"),
    (Change.forgotten_parlor, "06-01"),
    (Change.forgotten_parlor, "09-01"),
    (Change.forgotten_parlor, "11-09"),
    (Change.forgotten_parlor, "11-12"),
  )

  play(() => {
    (_, _, id) = usual_exchange()
    (ann, bo) = ann_and_bo_on(today)
    (farmer, partner) = if change.farmer == "ann" { (ann, bo) } else { (bo, ann) }
    standing = each("approved", "sent back", "disabled")
    if standing == "sent back" { get_sent_back(partner) }
    if standing == "disabled" {
      set_account(if change.farmer == "ann" { "bo" } else { "ann" }, true)
    }

    refusal = refusal_of(change, farmer) else panic("the change spoils a visit")
    ways = ["move it", "call it off", "drop it", "cut it short"].filter(
      way => refusal.lower_ascii().contains(way)
    )
    if not ways.is_empty() {
      plan = terms_of(farmer, id).plan
      wanted = match ways[each(0..ways.size)] {
        "move it" =>
          plan.moved(change.host, day(if change.host is :proposer { "07-01" } else { "11-01" }))
        "drop it" => plan.after(:drop(change.host))
        "cut it short" => plan.after(:end_on(change.host, day(today)))
        else => none
      }

      if refusal.contains("alone") {
        farmer.send(Server.exchanges.give_up_alone(id, seen_by(farmer, id), wanted))
      } else {
        farmer.send(Server.exchanges.ask(id, seen_by(farmer, id), wanted))
        say_yes(partner, id)
      }
    }

    if refusal.contains("has ended") { move_clock(24h) }
    expect refusal_of(change, farmer) is none
  })
}

test "a refused edit suggests a move only if there's room for one" {
  (today, change, advice) = each(
    ("06-01", Change.early_kids_in_july, "First ask your partner to move it or call it off."),
    ("06-01", Change.no_summer_rest, "First ask your partner to call it off."),
    ("09-01", Change.early_kids_in_november, "First ask your partner to move it or drop it."),
    ("09-01", Change.forgotten_parlor, "First ask your partner to drop it."),
    ("11-12", Change.forgotten_parlor, "Try again tomorrow, once it has ended."),
  )

  play(() => {
    _ = usual_exchange()
    expect refusal_of(change, signed_in_on(change.farmer, today))
      == "That change {spoils_a_visit}. {advice}"
  })
}

// ## When a dry period shifts

const three_steps = "To keep it, save the old and new dry days together as one period, ask your "
  + "partner to move the visit to the new days, and then take the old days off."

// Returns what the farmer is told to do, or none if the change is saved.
fn advice_for(farmer: TestClient, dry: Period, first: Str, last: Str) -> Text? {
  farmer.send(Server.dry_periods.change(dry, date(first), date(last))) catch e {
    return e.message.replace("That change {spoils_a_visit}. ", "")
  }

  none
}

test "if only the new dry days have room, three steps keep the visit" {
  play(() => {
    (ann, bo, id) = usual_exchange()
    summer = period("07-01", "08-31")
    expect advice_for(bo, summer, "09-01", "10-31")
      == "{three_steps} Or ask your partner to call it off."
    expect advice_for(bo, summer, "07-01", "10-31") is none
    ask_for(bo, id, plan_of("09-10", "09-16"))
    say_yes(ann, id)
    expect advice_for(bo, period("07-01", "10-31"), "09-01", "10-31") is none
  })
}

test "a simple move is suggested if it would do, and none if the new days are too few" {
  play(() => {
    (ann, bo, id) = usual_exchange()
    summer = period("07-01", "08-31")
    expect advice_for(bo, summer, "09-01", "09-05") == "First ask your partner to call it off."
    expect advice_for(bo, summer, "07-12", "09-10")
      == "First ask your partner to move it or call it off."
    ask_for(bo, id, plan_of("08-10", "08-16"))
    say_yes(ann, id)
    expect advice_for(bo, summer, "07-12", "09-10") is none
  })
}

test "the three steps also keep a visit once the other has begun" {
  play(() => {
    (_, _, id) = usual_exchange()
    ((ann, bo), winter) = (ann_and_bo_on("08-01"), period("11-01", "12-31"))
    expect advice_for(ann, winter, "12-29", "2028-02-27")
      == "{three_steps} Or ask your partner to drop it."
    expect advice_for(ann, winter, "11-01", "2028-02-27") is none
    ask_for(ann, id, plan_of(return_from: "12-29"))
    say_yes(bo, id)
    expect advice_for(ann, period("11-01", "2028-02-27"), "12-29", "2028-02-27") is none
  })
}

test "the three steps aren't suggested if the old and new dry days can't be saved together" {
  play(() => {
    (ann, bo, summer) = (winter_farmer("ann"), summer_farmer("bo"), period("07-01", "08-31"))
    add_dry(ann, "04-01", "04-30")
    _ = agreed(ann, bo, plan_of(return_from: "04-05"))
    no_move = "First ask your partner to call it off."

    // Together, these would last 366 days and 367.
    expect advice_for(bo, summer, "08-30", "2028-06-30")?.starts_with(three_steps) == true
    expect advice_for(bo, summer, "08-30", "2028-07-01") == no_move

    // His herd would be dry during his own vacation.
    expect advice_for(bo, summer, "04-09", "06-30") == no_move

    // There's room for a twelfth period, and not for a thirteenth.
    for month in 1..=10 {
      add_dry(bo, "2028-{month.zero_pad(2)}-01", "2028-{month.zero_pad(2)}-02")
    }

    expect advice_for(bo, summer, "09-02", "10-31")?.contains("by adding a second period") == true
    add_dry(bo, "2028-11-01", "2028-11-02")
    expect advice_for(bo, summer, "09-02", "10-31") == no_move
  })
}

test "a farmer takes the three steps on a small phone, in French" with test_tabs {
  play(() => {
    (ann, bo, id) = usual_exchange()
    tab = Language.fr.open(bo, "/farm")
    tab.resize(320, 640)
    for button in ["Tarissements", "Modifier"] { tab.click(button) }
    tab.type("Premier jour", "2027-09-01")
    tab.type("Dernier jour", "2027-10-31")
    tab.click("Enregistrer")
    expect tab.has_text(css("dialog"), "les anciens et les nouveaux jours en un seul tarissement")
    expect not tab.overflows_horizontally(css("html, dialog"))
    tab.type("Premier jour", "2027-07-01")
    tab.click("Enregistrer")

    tab.visit("/exchanges/{id}/dates")
    tab.type("Premier jour", "2027-09-10")
    tab.type("Dernier jour", "2027-09-16")
    tab.click("Envoyer ces dates")
    say_yes(ann, id)

    tab.visit("/farm?tab=dry")
    tab.click("Modifier")
    tab.type("Premier jour", "2027-09-01")
    tab.click("Enregistrer")
    expect own_farm(bo).dry_periods == [period("09-01", "10-31")]
  })
}

// ## When a dry period is removed, or the farm's details change

fn advice_on_removing(farmer: TestClient, dry: Period) -> Text? {
  farmer.send(Server.dry_periods.remove(dry)) catch e {
    return e.message.replace("That change {spoils_a_visit}. ", "")
  }

  none
}

test "no move is suggested for other milkings per day" {
  play(() => {
    (ann, _, _) = usual_exchange()
    expect edit_profile(ann, farm => farm.milkings_per_day = 3) fails e
      and e.message == "That change {spoils_a_visit}. First ask your partner to call it off."
  })
}

test "a move to another dry period is suggested only if the whole visit fits in it" {
  play(() => {
    (ann, bo, id) = usual_exchange()
    summer = period("07-01", "08-31")
    add_dry(bo, "09-10", "09-15")
    expect advice_on_removing(bo, summer) == "First ask your partner to call it off."
    expect advice_for(bo, period("09-10", "09-15"), "09-10", "09-16") is none
    expect advice_on_removing(bo, summer) == "First ask your partner to move it or call it off."
    ask_for(bo, id, plan_of("09-10", "09-16"))
    say_yes(ann, id)
    expect advice_on_removing(bo, summer) is none
  })
}

test "an edit that spoils two exchanges is advised on one at a time, the oldest first" {
  play(() => {
    (_, bo, with_ann) = usual_exchange()
    summer = period("07-01", "08-31")
    _ = agreed(winter_farmer("cy"), bo, plan_of("08-10", "08-16", "12-06"))
    add_dry(bo, "09-10", "09-16")
    set_account("ann", is_disabled: true)
    expect advice_on_removing(bo, summer) == "Call it off first, which you can do alone."
    give_up(bo, with_ann, none)
    expect advice_on_removing(bo, summer) == "First ask your partner to move it or call it off."
  })
}
