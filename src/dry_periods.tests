import calls { ExportCall }
import test_tabs { css, role }
import server/scenarios { TestClient, wait }
import ./fixtures { add_dry, date, joined, own_farm, period, play, registered }

with scenarios

test "a farmer adds, changes and removes dry periods, which are listed in order" with test_tabs {
  play(() => {
    ann = registered("ann")
    tab = ann.open_tab("/farm?tab=dry")
    expect tab.has_text(css(".empty"), "You have no dry period to come.")
    tab.type("First dry day", "2027-12-01")
    tab.type("Last dry day", "2028-01-31")
    tab.click("Add a dry period")
    tab.click("Change")
    tab.type("Last day", "2028-02-29")
    tab.click("Save")
    add_dry(ann, "06-01", "06-01")
    wait(2s)
    expect tab.texts(css("li strong")) == ["Jun 1, 2027", "Dec 1, 2027 – Feb 29, 2028"]
    expect tab.texts(css("li small")) == ["1 day", "91 days"]

    tab.click(css("li:first-child button", text: "Remove"))
    tab.click("Remove it")
    expect own_farm(ann).dry_periods == [period("12-01", "2028-02-29")]
  })
}

test "the timeline draws each dry period over its own months" with test_tabs {
  play(() => {
    ann = registered("ann")
    add_dry(ann, "02-01", "03-31")
    add_dry(ann, "08-31", "10-30")
    tab = ann.open_tab("/farm?tab=dry")

    // March to February has 366 days. The second period starts after 183 of them, and lasts 61.
    expect tab.count(css(".months > span")) == 12
    expect tab.attribute(role(:img, "Herd dry · Feb 1 – Mar 31, 2027"), "style")
      == "left: 0%; width: 8.46%;"
    expect tab.attribute(role(:img, "Herd dry · Aug 31 – Oct 30, 2027"), "style")
      == "left: 50%; width: 16.66%;"
    add_dry(ann, "2028-04-01", "2028-05-01")
    tab.reload()
    expect tab.count(css(".months > span")) == 15
  })
}

test "dates that can't be right are refused, with the reason" {
  play(() => {
    ann = registered("ann")
    add_dry(ann, "07-01", "08-31")
    mistakes: List<(Text, Text, Text)> = [
      ("10-02", "10-01", "before the first"),
      ("01-01", "02-28", "already over"),
      ("10-01", "2028-10-01", "longer than a year"),
      ("2207-01-01", "2207-02-01", "next two years"),
      ("08-31", "09-10", "runs into another"),
      ("09-01", "09-10", "runs into another"),
      ("06-01", "06-30", "runs into another"),
    ]
    for (first, last, reason) in mistakes {
      expect add_dry(ann, first, last) fails e and e.message.contains(reason)
    }

    for month in 1..=11 {
      add_dry(ann, "2028-{month.zero_pad(2)}-01", "2028-{month.zero_pad(2)}-02")
    }

    expect add_dry(ann, "10-01", "10-02") fails e and e.message.contains("twelve")
    expect add_dry(joined("bo"), "07-01", "08-31") fails e
      and e.message == "Register your farm first."
  })
}

test "a screen that's out of date can't change or remove a dry period" {
  play(() => {
    (ann, seen) = (registered("ann"), period("07-01", "08-31"))
    add_dry(ann, "07-01", "08-31")
    change_it = Server.dry_periods.change(seen, date("07-01"), date("09-15"))
    ann.send(change_it)
    expect ann.send(change_it) fails e and e.message.contains("since you saw it")
    expect ann.send(Server.dry_periods.remove(seen)) fails e
      and e.message.contains("since you saw it")
  })
}

test "a dry period is listed until its last day is over" {
  play(() => {
    ann = registered("ann")
    add_dry(ann, "01-01", "03-01")
    expect own_farm(ann).dry_periods.size == 1
    wait(24h)
    expect own_farm(ann).dry_periods.is_empty()
  })
}

test "a herd that's still dry the day after its period ended can be entered as dry" {
  play(() => {
    ann = registered("ann")
    add_dry(ann, "01-01", "03-01")
    wait(24h)
    first = each("01-01", "03-02")
    add_dry(ann, first, "03-15")
    expect own_farm(ann).dry_periods == [period(first, "03-15")]
  })
}

type DayOfMarch = Int where 1 <= it <= 12

fn in_march(day: DayOfMarch) -> Text { "03-{day.zero_pad(2)}" }

// The refusal, if there is one, and the periods that the farmer is then shown.
fn outcome_of(farmer: TestClient, call: ExportCall<()>) -> (Text?, List<Period>) {
  farmer.send(call) catch refusal { return (refusal.message, own_farm(farmer).dry_periods) }
  (none, own_farm(farmer).dry_periods)
}

test "what a farmer can enter depends only on the dry periods that they're shown" (
  dates: List<(DayOfMarch, DayOfMarch)>,
) {
  play(() => {
    (veteran, newcomer) = (registered("ann"), registered("bo"))
    for (first, last) in [("02-01", "03-01"), ("03-03", "03-04")] { add_dry(veteran, first, last) }
    wait(24h * 4)
    for i, (one, other) in dates {
      (first, last) = (date(in_march(min(one, other))), date(in_march(max(one, other))))
      call = match own_farm(newcomer).dry_periods.first() {
        some(shown) if i % 2 == 1 => Server.dry_periods.change(shown, first, last)
        else => Server.dry_periods.add(first, last)
      }

      expect outcome_of(veteran, call) == outcome_of(newcomer, call)
    }
  })
}
