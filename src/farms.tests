import test_tabs
import server/scenarios { TestClient, anonymous, kill, start }
import ./account { joined }
import ./main { play }

pub fn profile_of(name: Str) -> Profile {
  Profile {
    name: "Ferme {name}",
    town: "Melle",
    department: "79",
    goats: 120,
    parlor: :parallel,
    can_run: [:parallel],
  }
}

pub fn registered(name: Str, profile: Profile? = none) -> TestClient {
  farmer = joined(name)
  _ = farmer.send(Server.farms.save(Edit.of(none, some(profile else profile_of(name)))))
  farmer
}

pub fn own_farm(farmer: TestClient) -> FarmCard {
  farmer.send(Server.farms.mine())?.card else panic("they have no farm")
}

pub fn edit_profile(farmer: TestClient, make_edit: fn(edit Profile)) {
  saved = own_farm(farmer).profile
  var edited = copy saved
  make_edit(edit edited)
  _ = farmer.send(Server.farms.save(Edit.of(some(saved), some(edited))))
}

test "a farmer registers a farm, which is still there after a restart" with scenarios, test_tabs {
  play(() => {
    ann = joined("ann")
    tab = ann.open_tab("/farm")
    tab.type("Farm name", "Ferme ann")
    tab.type("Town", "Melle")
    tab.type("Department", "79 Deux-Sèvres")
    tab.type("Goats in milk", "120")
    tab.type("Your parlor", "Parallel parlor")
    tab.click("Save my farm")
    expect tab.is_visible("Tick at least one kind of parlor that you can run.")
    tab.click("Parallel parlor")
    tab.click("Save my farm")
    expect tab.is_visible("Your farm has been saved.") and tab.is_visible("Add a dry period")

    kill()
    start([])
    expect own_farm(ann).profile == profile_of("ann")
    expect joined("bo").send(Server.farms.mine()) is none
    expect anonymous().send(Server.farms.mine()) fails e and e.kind is :signed_out
  })
}
