// Follows "A first exchange" in README.md, a click at a time.
import test_tabs { BrowserTab, css, open_tab }
import server/scenarios { checkpoint }
import ./fixtures { mailed_code, play, sign_in_by_form, signed_in_on }

with scenarios, test_tabs

const password = "alpines-and-saanens"

table Farmer | first_name: Str | farm: Str | town: Str | department: Str | goats: Int | per_day: Int
    | dry_from: Str | dry_to: Str {
  ann | "Ann" | "Les Aubiers" | "Melle"   | "79 Deux-Sèvres" | 120 | 2 | "11-01" | "12-31"
  bo  | "Bo"  | "La Combe"    | "Vivonne" | "86 Vienne"      | 90  | 3 | "07-01" | "08-31"
}

fn Farmer.join(self, tab: BrowserTab) {
  tab.click("Create an account")
  tab.type("Email", "{@name}@example.com")
  tab.type("Name", @first_name)
  tab.type("Password", password)
  since = checkpoint()
  tab.click("Join")
  tab.type("Code", mailed_code(@name, since))
  tab.click("Join")
}

fn Farmer.describe_farm(self, tab: BrowserTab, year: Int) {
  tab.click("Describe my farm")
  tab.type("Farm name", @farm)
  tab.type("Town", @town)
  tab.type("Department", @department)
  tab.type("Goats in milk", "{@goats}")
  tab.type("Milkings per day", "{@per_day} milkings a day")
  tab.type("Your parlor", "Parallel parlor")
  for control in ["Parallel parlor", "Save my farm"] { tab.click(control) }
  tab.type("First dry day", "{year}-{@dry_from}")
  tab.type("Last dry day", "{year}-{@dry_to}")
  tab.click("Add a dry period")
}

fn sign_out(tab: BrowserTab) {
  for control in ["Account menu", "Sign out"] { tab.click(control) }
}

test "the README's example gives its figures, early or late in any year" {
  set_time_limit(2m)
  (today, year) = each(("2027-03-01", 2028), ("2028-01-01", 2029), ("2031-12-31", 2032))
  play(() => {
    _ = signed_in_on("admin", today)
    tab = open_tab("/?lang=en")
    for farmer in Farmer.all {
      farmer.join(tab)
      farmer.describe_farm(tab, year)
      sign_out(tab)
    }

    sign_in_by_form(tab, "admin", "a-password")
    for _ in Farmer.all {
      tab.click(css(".tile:first-child"))
      tab.click("Approve this farm")
    }

    sign_out(tab)
    sign_in_by_form(tab, "ann", password)
    tab.click("Partners")
    expect tab.texts(css("article h3, article strong")) == ["La Combe", "Up to 62 days off"]
    tab.click("Propose dates")
    tab.type("First day", "{year}-07-10")
    tab.type("Last day", "{year}-07-16")
    tab.type("Starts on", "{year}-11-08")
    expect tab.texts(css("output, .sum, .remainder")) == [
      "Nov 8 – Nov 12, {year}",
      "7 days × 2 = 14 milkings",
      "5 days × 3 = 15 milkings",
      "Remainder: you give 1 milking more than Bo.",
    ]
    tab.click("Send these dates")

    sign_out(tab)
    sign_in_by_form(tab, "bo", password)
    tab.click(css("[aria-label='Waiting for your answer'] .tile"))
    expect tab.is_visible("Remainder: Ann gives 1 milking more than you.")
    tab.click("Accept")
    expect tab.texts(css(".badge")) == ["Agreed"]
    tab.click("My year")
    expect tab.texts(css(".stats dd")) == ["5", "15", "14", "1"]
  })
}
