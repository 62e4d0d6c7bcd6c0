// What the markup check can't see of using the page without a mouse.
import test_tabs { css }
import server/scenarios
import ./fixtures { own_farm, play, signed_in, usual_exchange }

// The mark for today is let off, since its tooltip has no date.
const out_of_reach = "[data-tip]:not(a, button, [tabindex='0'], .strip > i)"

test "on each screen, the keyboard can reach whatever has a tooltip" with scenarios, test_tabs {
  play(() => {
    (ann, bo, id) = usual_exchange()
    (exchange, other) = ("/exchanges/{id}", own_farm(bo).id)
    (farmer, office) = (ann.open_tab("/"), signed_in("admin").open_tab("/farms"))
    farmers_screens: List<Text> = [
      "/",
      "/farm",
      "/farm?tab=dry",
      "/partners",
      "/partners/{other}",
      exchange,
      "{exchange}/dates",
    ]
    for path in farmers_screens {
      farmer.visit(path)
      expect (path, farmer.count(css(out_of_reach))) == (path, 0)
    }

    advisers_screens: List<Text> = ["/farms", "/farms/{other}", "/overview", "/people"]
    for path in advisers_screens {
      office.visit(path)
      expect (path, office.count(css(out_of_reach))) == (path, 0)
    }
  })
}
