import calls { Edit }
import test_tabs { css }
import server/scenarios { wait }
import ../share/profile { Profile }
import ./farms
import ./fixtures {
  add_dry, as_reviewed, edit_profile, get_approved, get_sent_back, invited, own_farm, play,
  profile_of, registered, signed_in,
}
import ./people

with scenarios

test "only an adviser approves a farm, and never their own" {
  play(() => {
    (ann, bo, (vet, _)) = (registered("ann"), registered("bo"), invited("vet", :adviser))
    expect get_approved(ann, ann) fails e and e.kind is :forbidden
    expect get_approved(ann, bo) fails e and e.kind is :forbidden
    expect bo.send(Server.reviews.all()) fails e and e.kind is :forbidden
    get_approved(ann, vet)
    expect as_reviewed(ann).review is :approved

    _ = vet.send(Server.farms.save(Edit.of(none, some(profile_of("vet")))))
    expect not vet.send(Server.reviews.one(own_farm(vet).id)).may_review
    expect get_approved(vet, vet) fails e and e.message.contains("Another adviser")
  })
}

test "a farm that has changed since the adviser saw it isn't approved" {
  play(() => {
    ann = registered("ann")
    seen = Seen.of(as_reviewed(ann))
    edit_profile(ann, profile => profile.can_run = [:parallel, :rotary])
    expect signed_in("admin").send(Server.reviews.approve(seen)) fails e
      and e.code == "changed_elsewhere"
  })
}

test "an approval outlasts new dry dates and a larger herd, but not a new skill" {
  play(() => {
    ann = registered("ann")
    get_approved(ann)
    add_dry(ann, "07-01", "08-31")
    edit_profile(ann, profile => profile = Profile { ..profile, goats: 130, about: "Alpines" })
    expect as_reviewed(ann).review is :approved
    edit_profile(ann, profile => profile.can_run = [:parallel, :rotary])
    expect as_reviewed(ann).review is :waiting and own_farm(ann).dry_periods.size == 1
  })
}

test "a farmer can ask again only after being sent back" {
  play(() => {
    ann = registered("ann")
    get_approved(ann)
    expect ann.send(Server.farms.ask_again()) fails e
      and e.message.contains("hasn't been sent back")
    get_sent_back(ann, "Which parlor?")
    expect as_reviewed(ann).review == :sent_back("Which parlor?")
    ann.send(Server.farms.ask_again())
    expect as_reviewed(ann).review is :waiting
  })
}

test "a farm is closed while its farmer is disabled, and then waits for approval" {
  play(() => {
    (ann, admin) = (registered("ann"), signed_in("admin"))
    id = own_farm(ann).id
    get_approved(ann)
    admin.send(Server.people.set_disabled(id, true))
    closed = admin.send(Server.reviews.one(id))
    expect closed.farm.review is :closed and not closed.may_review
    expect admin.send(Server.reviews.approve(Seen.of(closed.farm))) fails e
      and e.message.contains("disabled")
    admin.send(Server.people.set_disabled(id, false))
    expect admin.send(Server.reviews.one(id)).farm.review is :waiting
  })
}

// ## Through the page

test "an adviser sends a farm back, its farmer asks again, and it's approved" with test_tabs {
  play(() => {
    (farmer, office) = (registered("ann").open_tab("/farm"), signed_in("admin").open_tab("/farms"))
    expect farmer.is_visible("Waiting for approval") and not farmer.is_visible("Farms")
    office.click(css(".tile"))
    office.click("Send it back…")
    office.type("What should the farmer do?", "Check your parlor.")
    office.click("Send back")
    expect office.is_visible("No farm is waiting for you.")

    wait(2s)
    expect farmer.is_visible("Check your parlor.")
    farmer.click("Ask for approval again")
    wait(2s)
    office.click(css(".tile"))
    expect office.texts(css(".facts dd"))
      == ["120 goats", "2 milkings a day", "Parallel parlor", "Parallel parlor"]
    office.click("Approve this farm")
    wait(2s)
    expect farmer.is_visible("Approved")
  })
}

test "an adviser sees every farm, and only those that are waiting come first" with test_tabs {
  play(() => {
    office = signed_in("admin").open_tab("/farms")
    expect office.is_visible("No farm has been registered yet.")
    (bo, _) = (
      registered("bo", Profile { ..profile_of("bo"), goats: 45, parlor: :bucket }),
      registered("ann"),
    )
    add_dry(bo, "07-01", "08-31")
    get_approved(bo)
    wait(2s)
    expect office.texts(css(".tile h3")) == ["Ferme ann"]
    expect office.texts(css("tbody a")) == ["Ferme ann", "Ferme bo"]
    expect office.texts(css("tbody td"))[6..]
      == ["45", "Bucket milker", "Jul 1 – Aug 31, 2027", "Approved"]

    office.click("Ferme bo")
    expect office.texts(css(".facts dd"))
      == ["45 goats", "2 milkings a day", "Bucket milker", "Parallel parlor"]
    expect office.is_visible("Jul 1 – Aug 31, 2027")
  })
}

test "unticking a parlor and ticking it again doesn't cost a farm its approval" with test_tabs {
  play(() => {
    ann = registered("ann", Profile { ..profile_of("ann"), can_run: [:parallel, :bucket] })
    get_approved(ann)
    (tab, parlor) = (ann.open_tab("/farm"), each("Parallel parlor", "Bucket milker"))
    tab.click(parlor)
    tab.type("Goats in milk", "130")
    tab.click(parlor)
    tab.click("Save my farm")
    expect own_farm(ann).profile.goats == 130 and as_reviewed(ann).review is :approved
  })
}
