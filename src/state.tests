// These tests break each rule in `State.rules` on purpose. The mutations never do, so nothing else
// would notice if a rule were weakened or removed.
import ./calendar { date, period }
import ./farms { profile_of }

// Ann's herd rests in winter, and Bo's and Cy's in summer.
fn three_farms() -> State {
  var sample = State {}
  for id in ["ann", "bo", "cy"] {
    dry = if id == "ann" { period("11-01", "12-31") } else { period("07-01", "08-31") }
    sample.farms.put(id, Farm { profile: profile_of(id), dry_periods: [dry], review: :approved })
  }

  sample
}

// Returns the name of the first rule that an edit breaks, if any.
fn broken_rule(
  before: State,
  user_id: Str,
  role: Role = :farmer,
  today: Str = "03-01",
  make_edit: fn(edit State),
) -> Text? {
  var after = copy before
  var tx = saved_state.fake_tx(user_id, date(today).start_of_day(), role.rank())
  make_edit(edit after)
  saved_state.run_rules(before, after, edit tx)
  tx.broken_rule.map(rule => "{rule.text()}")
}

fn edit_farm(edit db: State, id: Str, make_edit: fn(edit Farm)) {
  _ = db.farms.update(id, make_edit)
}

test "only an adviser can set someone else's name" {
  expect broken_rule(State {}, "ann", db => db.names.put("ann", "Ann")) is none
  expect broken_rule(State {}, "bo", db => db.names.put("ann", "Ann")) is not none
  expect broken_rule(State {}, "bo", :adviser, db => db.names.put("ann", "Ann")) is none
}

fn clear_anns_dates(edit db: State) { edit_farm(edit db, "ann", farm => farm.dry_periods = []) }
fn grow_anns_herd(edit db: State) { edit_farm(edit db, "ann", farm => farm.profile.goats = 500) }
fn approve_ann(edit db: State) { edit_farm(edit db, "ann", farm => farm.review = :approved) }

test "only its farmer can edit a farm" {
  (sample, rule) = (three_farms(), "only its farmer can edit a farm")
  expect broken_rule(sample, "ann", clear_anns_dates) is none
  expect broken_rule(sample, "ann", grow_anns_herd) is none
  expect broken_rule(sample, "bo", :admin, clear_anns_dates) == rule
  expect broken_rule(sample, "bo", :admin, grow_anns_herd) == rule
  expect broken_rule(sample, "ann", db => db.farms.remove("ann")) == rule
}

test "only an adviser approves a farm, as it is, and never their own" {
  var sample = three_farms()
  rule = "only an adviser approves a farm"
  expect broken_rule(
    sample,
    "ann",
    db => edit_farm(edit db, "ann", farm => farm.profile.parlor = :rotary),
  ) == rule

  edit_farm(edit sample, "ann", farm => farm.review = :waiting)
  expect broken_rule(sample, "bo", :adviser, approve_ann) is none
  expect broken_rule(sample, "bo", approve_ann) == rule
  expect broken_rule(sample, "ann", :admin, approve_ann) == rule
}
