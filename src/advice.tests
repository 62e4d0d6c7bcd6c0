// What a refused edit tells a farmer to do. advice_model.tests tries it on drawn calendars too.
import test_tabs { css }
import server/scenarios { TestClient, move_clock }
import ../share/plans { Side }
import ./dry_periods
import ./exchanges
import ./fixtures {
  Language, add_dry, agreed, ann_and_bo_on, ask_for, date, day, edit_profile, get_sent_back,
  give_up, own_farm, period, plan_of, play, say_yes, seen_by, set_account, signed_in_on,
  summer_farmer, terms_of, usual_exchange, winter_farmer, without_french,
}

with scenarios

const spoils_a_visit = "doesn't fit a visit that you've agreed to"

test "all fifteen pieces of advice have French" {
  moves: List<Move?> = [none] + Move.all.map(it => some(it))
  var ways: List<WayOut> = [:cut_short, :cut_short_and_wait, :wait]
  for move in moves { ways += [:call_off(move), :drop(move)] }
  said = ways.flat_map(way => [explain(way, false).message, explain(way, true).message])
  expect Set.of(said).size == 15 and without_french(said) == Set()
}

// Each of these spoils one visit of the usual exchange, until that has ended.
table Change             | farmer: Str | host: Side {
  early_kids_in_july     | "bo"        | :proposer
  no_summer_rest         | "bo"        | :proposer
  early_kids_in_november | "ann"       | :partner
  forgotten_parlor       | "ann"       | :partner
}

// Returns the refusal, if there's one.
fn refusal_of(change: Change, farmer: TestClient) -> Text? {
  (summer, winter) = (period("07-01", "08-31"), period("11-01", "12-31"))
  {
    match change {
      :early_kids_in_july =>
        farmer.send(Server.dry_periods.change(summer, date("07-01"), date("07-13")))
      :no_summer_rest => farmer.send(Server.dry_periods.remove(summer))
      :early_kids_in_november =>
        farmer.send(Server.dry_periods.change(winter, date("11-01"), date("11-09")))
      :forgotten_parlor => edit_profile(farmer, farm => farm.can_run = [:parallel])
    }
  } catch e {
    return e.message
  }

  none
}

test "whichever way out a refused edit suggests can be taken, and the edit is then saved" {
  set_time_limit(5m)
  (change, today) = each(
    (Change.early_kids_in_july, "06-01"),
    (Change.early_kids_in_july, "07-12"),
    (Change.no_summer_rest, "06-01"),
    (Change.no_summer_rest, "07-12"),
    (Change.no_summer_rest, "07-16"),
    (Change.early_kids_in_november, "06-01"),
    (Change.early_kids_in_november, "07-12"),
    (Change.early_kids_in_november, "09-01"),
    (Change.early_kids_in_november, "11-09"),
    (Change.forgotten_parlor, "06-01"),
    (Change.forgotten_parlor, "09-01"),
    (Change.forgotten_parlor, "11-09"),
    (Change.forgotten_parlor, "11-12"),
  )

  play(() => {
    (_, _, id) = usual_exchange()
    (ann, bo) = ann_and_bo_on(today)
    (farmer, partner) = if change.farmer == "ann" { (ann, bo) } else { (bo, ann) }
    standing = each("approved", "sent back", "disabled")
    if standing == "sent back" { get_sent_back(partner) }
    if standing == "disabled" {
      set_account(if change.farmer == "ann" { "bo" } else { "ann" }, true)
    }

    refusal = refusal_of(change, farmer) else panic("the change spoils a visit")
    ways = ["move it", "call it off", "drop it", "cut it short"].filter(
      way => refusal.lower_ascii().contains(way)
    )
    if not ways.is_empty() {
      schedule = terms_of(farmer, id).schedule
      wanted = match ways[each(0..ways.size)] {
        "move it" =>
          schedule.moved(change.host, day(if change.host is :proposer { "07-01" } else { "11-01" }))
        "drop it" => schedule.after(:drop(change.host))
        "cut it short" => schedule.after(:end_on(change.host, day(today)))
        else => none
      }

      if refusal.contains("alone") {
        farmer.send(Server.exchanges.give_up_alone(id, seen_by(farmer, id), wanted))
      } else {
        farmer.send(Server.exchanges.ask(id, seen_by(farmer, id), wanted))
        say_yes(partner, id)
      }
    }

    if refusal.contains("has ended") { move_clock(24h) }
    expect refusal_of(change, farmer) is none
  })
}

test "a refused edit suggests a move only if there's room for one" {
  (today, change, advice) = each(
    ("06-01", Change.early_kids_in_july, "First ask your partner to move it or call it off."),
    ("06-01", Change.no_summer_rest, "First ask your partner to call it off."),
    ("09-01", Change.early_kids_in_november, "First ask your partner to move it or drop it."),
    ("09-01", Change.forgotten_parlor, "First ask your partner to drop it."),
    ("11-12", Change.forgotten_parlor, "Try again tomorrow, once it has ended."),
  )

  play(() => {
    _ = usual_exchange()
    expect refusal_of(change, signed_in_on(change.farmer, today))
      == "That change {spoils_a_visit}. {advice}"
  })
}

// ## When a dry period shifts

const three_steps = "To keep it, save the old and new dry days together as one period, ask your "
  + "partner to move the visit to the new days, and then take the old days off."

// Returns what the farmer is told to do, or none if the change is saved.
fn advice_for(farmer: TestClient, dry: Period, first: Str, last: Str) -> Text? {
  farmer.send(Server.dry_periods.change(dry, date(first), date(last))) catch e {
    return e.message.replace("That change {spoils_a_visit}. ", "")
  }

  none
}

test "if only the new dry days have room, three steps keep the visit" {
  play(() => {
    (ann, bo, id) = usual_exchange()
    summer = period("07-01", "08-31")
    expect advice_for(bo, summer, "09-01", "10-31")
      == "{three_steps} Or ask your partner to call it off."
    expect advice_for(bo, summer, "07-01", "10-31") is none
    ask_for(bo, id, plan_of("09-10", "09-16"))
    say_yes(ann, id)
    expect advice_for(bo, period("07-01", "10-31"), "09-01", "10-31") is none
  })
}

test "a simple move is suggested if it would do, and none if the new days are too few" {
  play(() => {
    (ann, bo, id) = usual_exchange()
    summer = period("07-01", "08-31")
    expect advice_for(bo, summer, "09-01", "09-05") == "First ask your partner to call it off."
    expect advice_for(bo, summer, "07-12", "09-10")
      == "First ask your partner to move it or call it off."
    ask_for(bo, id, plan_of("08-10", "08-16"))
    say_yes(ann, id)
    expect advice_for(bo, summer, "07-12", "09-10") is none
  })
}

test "the three steps also keep a visit once the other has begun" {
  play(() => {
    (_, _, id) = usual_exchange()
    ((ann, bo), winter) = (ann_and_bo_on("08-01"), period("11-01", "12-31"))
    expect advice_for(ann, winter, "12-29", "2028-02-27")
      == "{three_steps} Or ask your partner to drop it."
    expect advice_for(ann, winter, "11-01", "2028-02-27") is none
    ask_for(ann, id, plan_of(return_from: "12-29"))
    say_yes(bo, id)
    expect advice_for(ann, period("11-01", "2028-02-27"), "12-29", "2028-02-27") is none
  })
}

test "the three steps aren't suggested if the old and new dry days can't be saved together" {
  play(() => {
    (ann, bo, summer) = (winter_farmer("ann"), summer_farmer("bo"), period("07-01", "08-31"))
    add_dry(ann, "04-01", "04-30")
    _ = agreed(ann, bo, plan_of(return_from: "04-05"))
    no_move = "First ask your partner to call it off."

    // Together, these would last 366 days and 367.
    expect advice_for(bo, summer, "08-30", "2028-06-30")?.starts_with(three_steps) == true
    expect advice_for(bo, summer, "08-30", "2028-07-01") == no_move

    // His herd would be dry during his own vacation.
    expect advice_for(bo, summer, "04-09", "06-30") == no_move

    // There's room for a twelfth period, and not for a thirteenth.
    for month in 1..=10 {
      add_dry(bo, "2028-{month.zero_pad(2)}-01", "2028-{month.zero_pad(2)}-02")
    }

    expect advice_for(bo, summer, "09-02", "10-31")?.contains("by adding a second period") == true
    add_dry(bo, "2028-11-01", "2028-11-02")
    expect advice_for(bo, summer, "09-02", "10-31") == no_move
  })
}

test "a farmer takes the three steps on a small phone, in French" with test_tabs {
  play(() => {
    (ann, bo, id) = usual_exchange()
    tab = Language.fr.open(bo, "/farm")
    tab.resize(320, 640)
    for button in ["Tarissements", "Modifier"] { tab.click(button) }
    tab.type("Premier jour", "2027-09-01")
    tab.type("Dernier jour", "2027-10-31")
    tab.click("Enregistrer")
    expect tab.has_text(css("dialog"), "les anciens et les nouveaux jours en un seul tarissement")
    expect not tab.overflows_horizontally(css("html, dialog"))
    tab.type("Premier jour", "2027-07-01")
    tab.click("Enregistrer")

    tab.visit("/exchanges/{id}/dates")
    tab.type("Premier jour", "2027-09-10")
    tab.type("Dernier jour", "2027-09-16")
    tab.click("Envoyer ces dates")
    say_yes(ann, id)

    tab.visit("/farm?tab=dry")
    tab.click("Modifier")
    tab.type("Premier jour", "2027-09-01")
    tab.click("Enregistrer")
    expect own_farm(bo).dry_periods == [period("09-01", "10-31")]
  })
}

// ## When a dry period is removed, or the farm's details change

fn advice_on_removing(farmer: TestClient, dry: Period) -> Text? {
  farmer.send(Server.dry_periods.remove(dry)) catch e {
    return e.message.replace("That change {spoils_a_visit}. ", "")
  }

  none
}

test "no move is suggested for other milkings per day" {
  play(() => {
    (ann, _, _) = usual_exchange()
    expect edit_profile(ann, farm => farm.milkings_per_day = 3) fails e
      and e.message == "That change {spoils_a_visit}. First ask your partner to call it off."
  })
}

test "a move to another dry period is suggested only if the whole visit fits in it" {
  play(() => {
    (ann, bo, id) = usual_exchange()
    summer = period("07-01", "08-31")
    add_dry(bo, "09-10", "09-15")
    expect advice_on_removing(bo, summer) == "First ask your partner to call it off."
    expect advice_for(bo, period("09-10", "09-15"), "09-10", "09-16") is none
    expect advice_on_removing(bo, summer) == "First ask your partner to move it or call it off."
    ask_for(bo, id, plan_of("09-10", "09-16"))
    say_yes(ann, id)
    expect advice_on_removing(bo, summer) is none
  })
}

test "an edit that spoils two exchanges is advised on one at a time, the oldest first" {
  play(() => {
    (_, bo, with_ann) = usual_exchange()
    summer = period("07-01", "08-31")
    _ = agreed(winter_farmer("cy"), bo, plan_of("08-10", "08-16", "12-06"))
    add_dry(bo, "09-10", "09-16")
    set_account("ann", is_disabled: true)
    expect advice_on_removing(bo, summer) == "Call it off first, which you can do alone."
    give_up(bo, with_ann, none)
    expect advice_on_removing(bo, summer) == "First ask your partner to move it or call it off."
  })
}
