// Every helper that more than one test file uses.
import calls { Edit, Seen }
import json
import test_tabs { BrowserTab }
import time
import server/scenarios {
  Checkpoint, Reply, TestClient, anonymous, as_user, becomes_true, checkpoint, last_as_reply,
  move_clock,
}
import ../share/joining { anyone_may_join }
import ../share/periods { Day, Period }
import ../share/plans { Payback, Plan, Side, Visit }
import ../share/profile { Profile }
import ../share/schedules { Schedule }
import ../share/terms { MissedCount, Terms }
import ./account
import ./calendar
import ./debts
import ./dry_periods
import ./exchanges
import ./farms { FarmCard, ReviewedFarm }
import ./main
import ./people
import ./reset
import ./reviews
import ./roles { Role }
import ./state { Reason }

// ## Scenes

// Starts the server and runs a scene. Put any settings that the server needs here, as in "LIMIT=5".
pub fn play(scene: fn()) {
  settings: [Str] = [
    "ADMIN_EMAIL=admin@example.com",
    "ADMIN_PASSWORD=a-password",
    "SMTP={scenarios.mail_relay_address("smtp")}",
    "MAIL_FROM=app@example.com",
    "SITE_URL=https://app.example",
  ]

  scenarios.run(main.main, settings: settings, scene)
}

// Lets one scene be played in both of the page's languages.
pub type Language = en | fr

pub fn Language.open(self, reader: TestClient, path: Str) -> BrowserTab {
  reader.open_tab("{path}?lang={@name}")
}

pub fn Language.pick(self, english: Str, french: Str) -> Text {
  if self is :en { english } else { french }
}

const catalog: [u8] = embed "../site/catalogs/fr.json"

// Those of the sentences that the French catalog lacks.
pub fn without_french(sentences: [Text]) -> Set<Text> {
  french = json.decode<Map<Text, Text>>(catalog) catch _ { panic("the catalog is JSON") }
  Set.of(sentences).filter(it => (french.get("text: {it}") else "").is_empty())
}

// ## Dates

// Scenes start on March 1, 2027, so a date in that year can be just "07-14".
pub fn date(text: Str) -> time.Date {
  time.Date.parse(text) else time.Date.parse("2027-{text}") else panic("not a date")
}

pub fn day(text: Str) -> Day { date(text).day_number() }

pub fn period(first: Str, last: Str) -> Period { Period { first: day(first), last: day(last) } }

pub const until_just_before_midnight = 13h + 55m  // in Paris, from a scene's start

// Goes forward to a day, and signs someone in again, since a session only lasts a month.
pub fn signed_in_on(name: Str, date: Str) -> TestClient {
  now = Moment.epoch() + Duration.from_ms(checkpoint().at)
  move_clock(24h * (day(date) - calendar.today(now)))
  signed_in(name)
}

pub fn ann_and_bo_on(date: Str) -> (TestClient, TestClient) {
  (signed_in_on("ann", date), signed_in("bo"))
}

// ## Accounts

// `Server.FILE.NAME(…)` makes the call that the page would. A client's `send` sends it and returns
// the result, or fails as it would on the page. `post_call` returns the whole reply.
pub fn joined(name: Str) -> TestClient {
  if not anyone_may_join { return invited(name).0 }
  since = checkpoint()
  _ = post_join(name, none)
  as_user(name).with_login(post_join(name, mailed_code(name, since)))
}

pub fn post_join(name: Str, code: Text?) -> Reply {
  anonymous().post_call(Server.account.join(name, "{name}@example.com", "a-password", code))
}

// Returns the code in the newest mail to them, which starts with that or with a link that ends in
// it.
pub fn mailed_code(name: Str, since: Checkpoint) -> Text {
  to_them: Text = "MAIL {name.lower_ascii()}@example.com"
  expect becomes_true(20s, () => not since.outgoing_calls(to_them).is_empty())
  line = copy last_as_reply(since.outgoing_calls(to_them)).body.lines()[0]
  Text(line.cut('#').1 else line)
}

// The settings in `play` add an admin, who is `signed_in("admin")`.
pub fn signed_in(name: Str) -> TestClient {
  signing_in = Server.account.sign_in("{name}@example.com", "a-password")
  as_user(name).with_login(anonymous().post_call(signing_in))
}

pub fn join_by_form(tab: BrowserTab, name: Str) {
  if not anyone_may_join {
    _ = invited(name)
    return sign_in_by_form(tab, name, "a-password")
  }

  tab.click("Create an account")
  tab.type("Email", "{name}@example.com")
  tab.type("Name", name)
  tab.type("Password", "a-password")
  since = checkpoint()
  tab.click("Join")
  tab.type("Code", mailed_code(name, since))
  tab.click("Join")
}

pub fn sign_in_by_form(tab: BrowserTab, name: Str, password: Str) {
  tab.type("Email", "{name}@example.com")
  tab.type("Password", password)
  tab.click("Sign in")
}

// Returns someone whom the admin has invited, and their account's id.
pub fn invited(name: Str, role: Role = :farmer) -> (TestClient, Text) {
  (admin, since) = (signed_in("admin"), checkpoint())
  admin.send(Server.people.invite(name, "{name}@example.com", role))
  anonymous().send(Server.reset.set_password(mailed_code(name, since), "a-password"))
  (signed_in(name), id_of(admin, name))
}

pub fn set_account(name: Str, is_disabled: Bool) {
  admin = signed_in("admin")
  admin.send(Server.people.set_disabled(id_of(admin, name), is_disabled))
}

pub fn id_of(staff: TestClient, name: Str) -> Text {
  everyone = staff.send(Server.people.list())
  copy (everyone.first_where(it => it.email == "{name}@example.com") else panic("not listed")).id
}

// ## Farms

pub fn profile_of(name: Str) -> Profile {
  Profile {
    name: "Ferme {name}",
    town: "Melle",
    department: "79",
    goats: 120,
    parlor: :parallel,
    can_run: [:parallel],
  }
}

pub fn registered(name: Str, profile: Profile? = none) -> TestClient {
  farmer = joined(name)
  _ = farmer.send(Server.farms.save(Edit.of(none, some(profile else profile_of(name)))))
  farmer
}

pub fn own_farm(farmer: TestClient) -> FarmCard {
  farmer.send(Server.farms.mine())?.card else panic("they have no farm")
}

pub fn edit_profile(farmer: TestClient, make_edit: fn(edit Profile)) {
  saved = own_farm(farmer).profile
  var edited = copy saved
  make_edit(edit edited)
  _ = farmer.send(Server.farms.save(Edit.of(some(saved), some(edited))))
}

pub fn add_dry(farmer: TestClient, first: Str, last: Str) {
  farmer.send(Server.dry_periods.add(date(first), date(last)))
}

pub fn as_reviewed(farmer: TestClient) -> ReviewedFarm {
  farmer.send(Server.farms.mine()) else panic("they have no farm")
}

pub fn get_approved(farmer: TestClient, adviser: TestClient? = none) {
  (adviser else signed_in("admin")).send(Server.reviews.approve(Seen.of(as_reviewed(farmer))))
}

pub fn get_sent_back(farmer: TestClient, reason: Reason = "Call me.") {
  signed_in("admin").send(Server.reviews.send_back(Seen.of(as_reviewed(farmer)), reason))
}

pub fn approved_farmer(name: Str, farm: Profile, first_dry: Str, last_dry: Str) -> TestClient {
  farmer = registered(name, farm)
  add_dry(farmer, first_dry, last_dry)
  get_approved(farmer)
  farmer
}

// Milks twice a day, and is dry in November and December.
pub fn winter_farmer(name: Str) -> TestClient {
  approved_farmer(
    name,
    Profile { ..profile_of(name), can_run: [:parallel, :bucket] },
    "11-01",
    "12-31",
  )
}

pub fn summer_profile(name: Str) -> Profile {
  Profile {
    ..profile_of(name),
    department: "86",
    milkings_per_day: 3,
    parlor: :bucket,
    can_run: [:parallel, :bucket],
  }
}

// Milks three times a day, and is dry in July and August.
pub fn summer_farmer(name: Str) -> TestClient {
  approved_farmer(name, summer_profile(name), "07-01", "08-31")
}

pub fn ann_and_bo() -> (TestClient, TestClient) { (winter_farmer("ann"), summer_farmer("bo")) }

// ## Exchanges

// What a winter farmer proposes to a summer one. The usual plan trades 14 milkings for 15, which
// take until November 12.
pub fn plan_of(first: Str = "07-10", last: Str = "07-16", return_from: Str = "11-08") -> Plan {
  vacation = Visit { period: period(first, last), milkings_per_day: 2 }
  plans.sized(vacation, day(return_from), 3) else panic("that's in the calendar")
}

// The same, as an exchange has it.
pub fn schedule_of(
  first: Str = "07-10",
  last: Str = "07-16",
  return_from: Str = "11-08",
) -> Schedule {
  schedules.of(plan_of(first, last, return_from))
}

// What a summer farmer proposes to a winter one.
pub fn summer_plan_of(first: Str, last: Str, return_from: Str) -> Plan {
  vacation = Visit { period: period(first, last), milkings_per_day: 3 }
  plans.sized(vacation, day(return_from), 2) else panic("that's in the calendar")
}

pub fn proposed(proposer: TestClient, partner: TestClient, plan: Plan? = none) -> Text {
  proposer.send(Server.exchanges.propose(own_farm(partner).id, plan else plan_of()))
}

pub fn agreed(proposer: TestClient, partner: TestClient, plan: Plan? = none) -> Text {
  id = proposed(proposer, partner, plan)
  say_yes(partner, id)
  id
}

// Returns Ann, Bo and the id of their agreed exchange. Whichever of them proposes it, she gets 14
// milkings on July 10–16, and he gets 15 on November 8–12.
pub fn usual_exchange(is_anns_proposal: Bool = true) -> (TestClient, TestClient, Text) {
  (ann, bo) = ann_and_bo()
  id = if is_anns_proposal {
    agreed(ann, bo)
  } else {
    agreed(bo, ann, summer_plan_of("11-08", "11-12", "07-10"))
  }

  (ann, bo, id)
}

pub fn terms_of(farmer: TestClient, id: Str) -> Terms {
  farmer.send(Server.exchanges.one(id)).terms
}

pub fn seen_by(farmer: TestClient, id: Str) -> Seen<Terms> { Seen.of(terms_of(farmer, id)) }

pub fn say_yes(farmer: TestClient, id: Str) {
  farmer.send(Server.exchanges.accept(id, seen_by(farmer, id)))
}

pub fn ask_for(farmer: TestClient, id: Str, wanted: Plan?) {
  farmer.send(Server.exchanges.ask(id, seen_by(farmer, id), wanted.map(schedules.of)))
}

// ## Cuts and missed milkings

// What's left of an exchange between a winter farmer and a summer one, once days are given up.
pub fn kept(vacation: Period?, return_visit: Period?) -> Schedule {
  Schedule {
    at_proposer: vacation.map(days => Visit { period: days, milkings_per_day: 2 }),
    at_partner: return_visit.map(days => Visit { period: days, milkings_per_day: 3 }),
    is_cut: true,
  }
}

pub fn ask_to_keep(farmer: TestClient, id: Str, wanted: Schedule) {
  farmer.send(Server.exchanges.ask(id, seen_by(farmer, id), wanted))
}

pub fn give_up(farmer: TestClient, id: Str, wanted: Schedule?) {
  farmer.send(Server.exchanges.give_up_alone(id, seen_by(farmer, id), wanted))
}

// In the usual exchange, the visit to the proposer's farm is July's.
pub fn ask_to_miss(farmer: TestClient, id: Str, milkings: Size, host: Side = :proposer) {
  count = MissedCount { host, milkings }
  farmer.send(Server.exchanges.ask_to_record(id, seen_by(farmer, id), count))
}

// ## Debts and paybacks

// Ann and Bo agree to the usual exchange, and on September 1 to drop her visit, so she owes him 14.
pub fn after_the_drop() -> (TestClient, TestClient, Text) {
  (_, _, id) = usual_exchange()
  (ann, bo) = ann_and_bo_on("09-01")
  ask_to_keep(ann, id, kept(period("07-10", "07-16"), none))
  say_yes(bo, id)
  (ann, bo, id)
}

// What the first farmer owes the second, who has to see the same.
pub fn owes(farmer: TestClient, partner: TestClient) -> Int {
  expect owed_to(farmer, partner) == -owed_to(partner, farmer)
  owed_to(partner, farmer)
}

fn owed_to(farmer: TestClient, partner: TestClient) -> Int {
  partner_id = own_farm(partner).id
  farmer.send(Server.debts.mine()).filter(it => it.partner.id == partner_id).sum(it => it.owed)
}

// A payback at Bo's farm. `host` is his side of it, which is the partner's if Ann proposes it.
pub fn payback_of(first: Str = "12-06", last: Str = "12-10", host: Side = :partner) -> Payback {
  Payback { host, visit: Visit { period: period(first, last), milkings_per_day: 3 } }
}

pub fn proposed_payback(proposer: TestClient, partner: TestClient, payback: Payback) -> Text {
  proposer.send(Server.exchanges.propose_payback(own_farm(partner).id, payback))
}

pub fn agreed_payback(proposer: TestClient, partner: TestClient, payback: Payback) -> Text {
  id = proposed_payback(proposer, partner, payback)
  say_yes(partner, id)
  id
}
