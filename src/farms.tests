import test_tabs
import server/scenarios { anonymous, kill, start }
import ./fixtures { joined, own_farm, play, profile_of }

test "a farmer registers a farm, which is still there after a restart" with scenarios, test_tabs {
  play(() => {
    ann = joined("ann")
    tab = ann.open_tab("/farm")
    tab.type("Farm name", "Ferme ann")
    tab.type("Town", "Melle")
    tab.type("Department", "79 Deux-Sèvres")
    tab.type("Goats in milk", "120")
    tab.type("Your parlor", "Parallel parlor")
    tab.click("Save my farm")
    expect tab.is_visible("Tick at least one kind of parlor that you can run.")
    tab.click("Parallel parlor")
    tab.click("Save my farm")
    expect tab.is_visible("Your farm has been saved.") and tab.is_visible("Add a dry period")

    kill()
    start([])
    expect own_farm(ann).profile == profile_of("ann")
    expect joined("bo").send(Server.farms.mine()) is none
    expect anonymous().send(Server.farms.mine()) fails e and e.kind is :signed_out
  })
}
