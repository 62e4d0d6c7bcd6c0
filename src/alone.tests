// What a farmer can do when their partner's account is disabled.
import calls { Edit }
import tasks
import test_tabs { css }
import server/scenarios { checkpoint, wait }
import ../share/profile { Profile }
import ../share/terms { Terms }
import ./exchanges
import ./farms
import ./fixtures {
  Language, agreed, ann_and_bo_on, ask_for, ask_to_keep, edit_profile, get_sent_back, give_up, kept,
  own_farm, period, plan_of, play, proposed, say_yes, schedule_of, set_account, signed_in,
  signed_in_on, summer_farmer, terms_of, usual_exchange, winter_farmer,
}
import ./people
import ./handovers

with scenarios

test "a farmer is told that their partner is disabled, and calls the exchange off alone"
    with test_tabs {
  play(() => {
    (_, _, id) = usual_exchange()
    address = "/exchanges/{id}"
    (ann, _) = ann_and_bo_on("06-01")
    wait(20s)
    since = checkpoint()
    set_account("bo", is_disabled: true)
    wait(20s)
    expect since.outgoing_calls("MAIL ann@example.com").size == 1

    tab = ann.open_tab(address)
    expect tab.has_text(css(".alert"), "account is disabled")
    expect not tab.is_visible("Suggest other dates")
    tab.click("Call it off alone")
    tab.click("Confirm")
    expect tab.is_visible("Called off")
    expect tab.texts(css(".thread b")).last() == "You"
    expect tab.texts(css(".thread p")).last() == "Called the exchange off alone"
    _ = agreed(ann, summer_farmer("cy"))
  })
}

test "days are given up alone within the same limits, and nothing is moved alone" {
  play(() => {
    (_, _, id) = usual_exchange()
    (july, stopping) =
      (period("07-10", "07-16"), kept(period("07-10", "07-12"), period("11-08", "11-09")))
    (ann_in_june, bo) = ann_and_bo_on("06-01")
    ask_for(bo, id, plan_of("08-01", "08-07"))
    set_account("bo", is_disabled: true)
    expect say_yes(ann_in_june, id) fails e and e.message.contains("have to be approved")
    for moved in [schedule_of("08-01", "08-07"), schedule_of("07-10", "07-12")] {
      expect give_up(ann_in_june, id, moved) fails e and e.message.contains("if you both agree")
    }

    expect give_up(ann_in_june, id, stopping) fails e
      and e.message.contains("Until a visit has begun")

    ann = signed_in_on("ann", "07-12")
    expect give_up(ann, id, none) fails e and e.message.contains("can't be called off")
    expect give_up(ann, id, kept(period("07-10", "07-11"), period("11-08", "11-08"))) fails e
      and e.message.contains("has passed")
    expect give_up(ann, id, kept(none, period("11-08", "11-12"))) fails e
      and e.message.contains("can't be dropped")

    // Asking is still only asking.
    ask_to_keep(ann, id, kept(july, none))
    expect terms_of(ann, id).agreed_schedule() == schedule_of()
    give_up(ann, id, stopping)
    expect terms_of(ann, id) == Terms { status: :agreed, schedule: stopping }
    expect give_up(ann, id, kept(period("07-10", "07-12"), period("11-15", "11-16"))) fails e
      and e.message.contains("if you both agree")
  })
}

test "a farm that's approved, sent back, waiting or enabled again gives no right to act alone" {
  play(() => {
    (_, _, id) = usual_exchange()
    (ann, bo) = ann_and_bo_on("06-01")
    match each("approved", "sent back", "waiting", "enabled again") {
      "sent back" => get_sent_back(bo)
      "waiting" => edit_profile(bo, farm => farm.town = "Poitiers")
      "enabled again" => for is_disabled in [true, false] { set_account("bo", is_disabled) }
      else => {}
    }

    expect not ann.send(Server.exchanges.one(id)).is_partner_disabled
    expect give_up(ann, id, none) fails e and e.message.contains("you have to ask them")
    expect signed_in("bo").send(Server.handovers.of_partner(id)) is not none
    ask_for(ann, id, none)
    say_yes(signed_in("bo"), id)
  })
}

test "a proposal to a disabled farmer can't be agreed alone" {
  play(() => {
    ann = winter_farmer("ann")
    id = proposed(ann, summer_farmer("bo"))
    set_account("bo", is_disabled: true)
    expect give_up(ann, id, schedule_of()) fails e and e.kind is :forbidden
    expect give_up(ann, id, none) fails e and e.message.contains("nothing to call off")
  })
}

test "a farmer who edits their farm just as they're disabled still leaves it closed" {
  play(() => {
    (ann, bo, id) = usual_exchange()
    admin = signed_in("admin")
    farm = own_farm(bo)
    disabling = Server.people.set_disabled(farm.id, true)
    renaming = Server.farms.save(
      Edit.of(some(farm.profile), some(Profile { ..farm.profile, name: "Ferme neuve" }))
    )
    simulate(only: [], () => {
      replies = tasks.map_index(2, i => if i == 0 {
        admin.post_call(disabling)
      } else {
        bo.post_call(renaming)
      })

      expect replies[0].status() == 200 and replies[1].status() is 200 | 401
      give_up(ann, id, none)
    })
  })
}

test "a visit is cut short and another dropped alone, and both farmers read who did it"
    with test_tabs {
  language = each(Language.en, Language.fr)
  july = language.pick("Jul 10 – Jul 12, 2027", "10 juil. – 12 juil. 2027")
  november = language.pick("Nov 8 – Nov 9, 2027", "8 nov. – 9 nov. 2027")
  confirm = language.pick("Confirm", "Confirmer")
  play(() => {
    (_, _, id) = usual_exchange()
    address = "/exchanges/{id}"
    tab = language.open(signed_in_on("ann", "07-12"), "/")
    set_account("bo", is_disabled: true)
    wait(2s)
    expect tab.has_text(css(".tile .alert"), language.pick("account is disabled", "est désactivé"))
    tab.click(css(".tile"))
    tab.click(
      language.pick("Cut this visit short alone", "Écourter unilatéralement ce remplacement")
    )
    expect tab.texts(css("dialog .visit strong")) == [july, november]
    expect tab.texts(css("dialog .sum b"))
      == List.filled(2, language.pick("6 milkings", "6 traites"))
    tab.click(confirm)
    expect tab.texts(css(".dates .visit strong")) == [july, november]
    tab.click(
      language.pick(
        "Drop the next visit alone",
        "Supprimer unilatéralement le prochain remplacement",
      )
    )
    tab.click(confirm)

    set_account("bo", is_disabled: false)
    bos = language.open(signed_in("bo"), address)
    expect bos.texts(css(".thread b"))[2..] == ["ann", "ann"]
    expect bos.texts(css(".thread p"))[2..] == [
      language.pick(
        "Cut a visit short alone Resulting dates: {july} and {november}",
        "Remplacement écourté unilatéralement Dates résultantes : {july} et {november}",
      ),
      language.pick(
        "Dropped a visit alone Resulting dates: {july}",
        "Remplacement supprimé unilatéralement Dates résultantes : {july}",
      ),
    ]
  })
}

test "a farmer who set out to ask doesn't act alone by accident" with test_tabs {
  play(() => {
    (_, _, id) = usual_exchange()
    tab = signed_in_on("ann", "07-12").open_tab("/exchanges/{id}")
    tab.click("Ask to drop the next visit")
    set_account("bo", is_disabled: true)
    wait(2s)
    expect tab.count(css("dialog")) == 0 and tab.is_visible("Drop the next visit alone")
  })
}

test "an adviser or admin can't disable their own partner until the exchange is over"
    with test_tabs {
  play(() => {
    (ann, bo, _) = usual_exchange()
    disabling = Server.people.set_disabled(own_farm(bo).id, true)
    signed_in("admin").send(Server.people.set_role(own_farm(ann).id, each(:adviser, :admin)))

    office = Language.fr.open(signed_in_on("ann", "11-12"), "/people")
    office.click("Désactiver bo@example.com")
    expect office.screen().contains("Vous avez un échange convenu avec cet éleveur.")
    office.close()
    expect signed_in("ann").send(disabling) fails e and e.kind is :forbidden

    // Someone else can, and she can enable him again.
    set_account("bo", is_disabled: true)
    expect signed_in("ann").send(Server.exchanges.mine())[0].is_partner_disabled
    office_again = Language.en.open(signed_in("ann"), "/people")
    office_again.click("Enable bo@example.com")
    expect office_again.is_visible("Disable bo@example.com")
    office_again.close()

    next_day = Language.en.open(signed_in_on("ann", "11-13"), "/people")
    next_day.click("Disable bo@example.com")
    expect next_day.is_visible("Enable bo@example.com")
  })
}
