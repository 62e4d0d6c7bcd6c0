// These tests break each rule in `State.rules` on purpose. The mutations never do, so nothing else
// would notice if a rule were weakened or removed.
import ../share/schedules { Missed }
import ../share/terms { MissedCount, Request, Status }
import ./access
import ./fixtures { date, kept, payback_of, period, profile_of, schedule_of, summer_profile }

// Ann's herd rests in winter, and Bo's and Cy's in summer.
fn three_farms() -> State {
  var sample = State {}
  anns = Profile { ..profile_of("ann"), can_run: [:parallel, :bucket] }
  (winter, summer) = (period("11-01", "12-31"), period("07-01", "08-31"))
  sample.farms.put("ann", Farm { profile: anns, dry_periods: [winter], review: :approved })
  for id in ["bo", "cy"] {
    sample.farms.put(id, Farm {
      profile: summer_profile(id),
      dry_periods: [summer],
      review: :approved,
    })
  }

  sample
}

// Returns the name of the first rule that an edit breaks, if any.
fn broken_rule(
  before: State,
  user_id: Str,
  role: Role = :farmer,
  today: Str = "03-01",
  records_steps: Bool = true,
  make_edit: fn(edit State),
) -> Text? {
  var after = copy before
  var tx = saved_state.fake_tx(user_id, date(today).start_of_day(), role.rank())
  make_edit(edit after)
  if records_steps { record_steps(before, edit after, user_id, tx.now) }
  saved_state.run_rules(before, after, edit tx)
  tx.broken_rule.map(rule => "{rule.text()}")
}

// Adds to the thread of each exchange that the user has changed, as the mutations do.
fn record_steps(before: State, edit after: State, user_id: Str, at: Moment) {
  for (id, exchange) in after.exchanges_of(user_id) {
    if before.exchanges.get(id) != exchange and exchange.side_of(user_id) is some(by) {
      after.threads.put((id, "step"), Private(id, Entry { by, at, event: :accepted }))
    }
  }
}

fn edit_farm(edit db: State, id: Str, make_edit: fn(edit Farm)) {
  _ = db.farms.update(id, make_edit)
}

test "only an adviser can set someone else's name" {
  expect broken_rule(State {}, "ann", db => db.names.put("ann", "Ann")) is none
  expect broken_rule(State {}, "bo", db => db.names.put("ann", "Ann")) is not none
  expect broken_rule(State {}, "bo", :adviser, db => db.names.put("ann", "Ann")) is none
}

fn clear_anns_dates(edit db: State) { edit_farm(edit db, "ann", farm => farm.dry_periods = []) }
fn grow_anns_herd(edit db: State) { edit_farm(edit db, "ann", farm => farm.profile.goats = 500) }
fn approve_ann(edit db: State) { edit_farm(edit db, "ann", farm => farm.review = :approved) }

test "only its farmer can edit a farm" {
  (sample, rule) = (three_farms(), "only its farmer can edit a farm")
  expect broken_rule(sample, "ann", clear_anns_dates) is none
  expect broken_rule(sample, "ann", grow_anns_herd) is none
  expect broken_rule(sample, "bo", :admin, clear_anns_dates) == rule
  expect broken_rule(sample, "bo", :admin, grow_anns_herd) == rule
  expect broken_rule(sample, "ann", db => db.farms.remove("ann")) == rule
}

test "only its farmer can edit a handover" {
  (anns, rule) =
    (Private("ann", FarmSecrets { handover: Handover {} }), "only its farmer can edit a handover")
  expect broken_rule(State {}, "ann", db => db.handovers.put("ann", anns)) is none
  expect broken_rule(State {}, "bo", :admin, db => db.handovers.put(each("ann", "bo"), anns))
    == rule
}

test "only an adviser approves a farm, as it is, and never their own" {
  var sample = three_farms()
  rule = "only an adviser approves a farm"
  expect broken_rule(
    sample,
    "ann",
    db => edit_farm(edit db, "ann", farm => farm.profile.parlor = :rotary),
  ) == rule

  edit_farm(edit sample, "ann", farm => farm.review = :waiting)
  expect broken_rule(sample, "bo", :adviser, approve_ann) is none
  expect broken_rule(sample, "bo", approve_ann) == rule
  expect broken_rule(sample, "ann", :admin, approve_ann) == rule
}

test "a farm isn't born approved, and doesn't stay so if what was reviewed changes" {
  (sample, rule) = (three_farms(), "only an adviser approves a farm")
  var farm = sample.farms.get("ann") else panic("Ann has a farm")
  expect broken_rule(State {}, "ann", :admin, db => db.farms.put("ann", farm)) == rule
  match each(0..5) {
    0 => farm.profile.name = "Ferme neuve"
    1 => farm.profile.town = "Niort"
    2 => farm.profile.department = "86"
    3 => farm.profile.milkings_per_day = 1
    else => farm.profile.can_run = [:rotary]
  }

  expect broken_rule(sample, "ann", db => db.farms.put("ann", farm)) == rule
}

// ## Exchanges

fn put_terms(edit db: State, with_ann: Str, wanted: Terms) {
  db.exchanges.put(with_ann, Exchange { proposer_id: "ann", partner_id: with_ann, terms: wanted })
}

fn asked_by(by: Side, schedule: Schedule) -> Terms {
  Terms { status: :proposed, schedule, request: Request { by, change: :propose(schedule) } }
}

fn settled(schedule: Schedule) -> Terms { Terms { status: :agreed, schedule } }

fn ann_and_bo(between_them: Terms) -> State {
  var sample = three_farms()
  put_terms(edit sample, "bo", between_them)
  sample
}

// The rule that Bo would break by accepting Ann's proposal.
fn broken_by_accepting(sample: State, today: Str = "03-01") -> Text? {
  schedule = sample.exchanges.get("bo")?.terms.schedule else panic("Ann has proposed nothing")
  broken_rule(sample, "bo", :farmer, today, db => put_terms(edit db, "bo", settled(schedule)))
}

test "it takes both farmers to agree a visit" {
  (sample, rule) = (
    ann_and_bo(asked_by(:proposer, schedule_of())),
    "it takes both farmers to agree or move a visit",
  )
  other_schedule = schedule_of("08-01", "08-07")
  expect broken_by_accepting(sample) is none
  expect broken_rule(
    sample,
    each("ann", "cy"),
    :admin,
    db => put_terms(edit db, "bo", settled(schedule_of())),
  ) == rule
  expect broken_rule(sample, "bo", db => put_terms(edit db, "bo", settled(other_schedule))) == rule
  expect broken_rule(
    sample,
    "bo",
    db => put_terms(edit db, "bo", asked_by(:proposer, other_schedule)),
  ) == rule
}

test "one farmer can't move, call off, remove or hand over an agreed exchange" {
  (sample, rule) =
    (ann_and_bo(settled(schedule_of())), "it takes both farmers to agree or move a visit")
  changed = each(settled(schedule_of("08-01", "08-07")), Terms {
    status: :called_off,
    schedule: schedule_of(),
  })

  handed_over = Exchange { proposer_id: "ann", partner_id: "cy", terms: settled(schedule_of()) }
  expect broken_rule(sample, "ann", db => put_terms(edit db, "bo", changed)) == rule
  expect broken_rule(sample, "ann", db => db.exchanges.remove("bo")) == rule
  expect broken_rule(sample, "ann", db => db.exchanges.put("bo", handed_over)) == rule
}

test "one farmer alone can only give up days, and only if the other is disabled" {
  var sample = ann_and_bo(settled(schedule_of()))
  review: Review = each(:closed, :waiting, :sent_back("Call me."))
  edit_farm(edit sample, "bo", farm => farm.review = review)
  (july, rule) = (period("07-10", "07-12"), "it takes both farmers to agree or move a visit")
  (changed, today, gives_up) = each(
    (Terms { status: :called_off, schedule: schedule_of() }, "06-01", true),
    (settled(kept(july, period("11-08", "11-09"))), "07-12", true),
    (settled(kept(july, none)), "07-12", true),
    (settled(kept(july, period("11-09", "11-10"))), "07-12", false),
    (settled(schedule_of("07-10", "07-20")), "06-01", false),
  )

  expect broken_rule(sample, "ann", :farmer, today, db => put_terms(edit db, "bo", changed))
    == if gives_up and review is :closed { none } else { some(rule) }
  expect broken_rule(sample, "bo", :farmer, today, db => put_terms(edit db, "bo", changed)) == rule
}

test "only days that are still to come can change" {
  (sample, rule) =
    (ann_and_bo(asked_by(:proposer, schedule_of())), "only days that are still to come can change")
  expect broken_by_accepting(sample, "07-09") is none
  expect broken_by_accepting(sample, "07-10") == rule

  calling_off = ann_and_bo(Terms {
    ..settled(schedule_of()),
    request: Request { by: :proposer, change: :call_off },
  })

  called_off = Terms { status: :called_off, schedule: schedule_of() }
  expect broken_rule(
    calling_off,
    "bo",
    :farmer,
    "07-10",
    db => put_terms(edit db, "bo", called_off),
  ) == rule
}

test "a return visit that comes first can't be agreed once it has begun" {
  sample = ann_and_bo(asked_by(:proposer, schedule_of("2028-07-10", "2028-07-16")))
  expect broken_by_accepting(sample, "11-08") == "only days that are still to come can change"
}

// The rule that Bo would break by accepting Ann's request for other dates.
fn broken_by_changing(agreed: Schedule, wanted: Schedule, today: Str) -> Text? {
  request = Request { by: :proposer, change: settled(agreed).change_to(wanted) }
  sample = ann_and_bo(settled(agreed).with_request(request))
  broken_rule(sample, "bo", :farmer, today, db => put_terms(edit db, "bo", settled(wanted)))
}

test "a visit that has begun can only lose days after today" {
  (november, rule) = (period("11-08", "11-10"), "only days that are still to come can change")
  shorter = kept(period("07-10", "07-13"), november)
  expect broken_by_changing(schedule_of(), shorter, "07-13") is none
  expect broken_by_changing(schedule_of(), shorter, "07-14") == rule
  july = each(some(period("07-11", "07-13")), some(period("07-10", "07-17")), none)
  expect broken_by_changing(schedule_of(), kept(july, november), "07-12") == rule
}

test "only giving up days upsets the balance" {
  (july, rule) = (period("07-10", "07-13"), "only giving up days upsets the balance")
  shorter = kept(july, period("11-08", "11-10"))
  expect broken_by_changing(shorter, kept(july, period("11-15", "11-17")), "07-12") is none
  expect broken_by_accepting(ann_and_bo(asked_by(:proposer, shorter))) == rule
  (agreed, wanted, today) = each(
    (schedule_of(), shorter, "07-09"),
    (schedule_of(), kept(july, period("11-08", "11-20")), "07-12"),
    (shorter, kept(july, period("11-15", "11-19")), "07-12"),
    (shorter, schedule_of("07-10", "07-13"), "07-12"),
    (kept(july, none), shorter, "07-12"),
  )

  expect broken_by_changing(agreed, wanted, today) == rule
}

fn payback(first: Str, last: Str) -> Schedule { schedules.of_payback(payback_of(first, last)) }

test "a payback keeps its length once it's agreed, and no exchange changes its kind" {
  (five_days, rule) = (payback("12-06", "12-10"), "only giving up days upsets the balance")
  expect broken_by_changing(five_days, payback("12-13", "12-17"), "09-01") is none
  (agreed, wanted) = each(
    (five_days, payback("12-13", "12-16")),
    (five_days, payback("12-06", "12-11")),
    (five_days, schedule_of("2028-07-10", "2028-07-16")),
    (schedule_of("2028-07-10", "2028-07-16"), five_days),
  )

  expect broken_by_changing(agreed, wanted, "09-01") == rule
}

test "a payback is only agreed for what's owed" {
  (july, rule) = (period("07-10", "07-16"), "a payback is only agreed for what's owed")
  (earlier, last_day, is_owed) = each(
    (kept(july, none), "12-10", true),
    (kept(july, none), "12-11", false),
    (kept(july, period("11-08", "11-08")), "12-06", false),  // It isn't over yet.
    (kept(none, july), "12-06", false),                      // Bo is the one who owes.
  )

  var sample = ann_and_bo(asked_by(:proposer, payback("12-06", last_day)))
  sample.exchanges.put("earlier", Exchange {
    proposer_id: "ann",
    partner_id: "bo",
    terms: settled(earlier),
  })

  expect broken_by_accepting(sample, "09-01") == if is_owed { none } else { some(rule) }
}

const never_reopened = "an exchange is never opened again"

test "an exchange that was declined, withdrawn or called off never changes" {
  ending: Status = each(:declined, :withdrawn, :called_off)
  sample = ann_and_bo(Terms { status: ending, schedule: schedule_of() })
  changed = each(
    asked_by(:proposer, schedule_of()),
    Terms { ..asked_by(:proposer, schedule_of()), status: ending },
    Terms { status: ending, schedule: schedule_of("08-01", "08-07") },
  )

  expect broken_rule(sample, "ann", db => put_terms(edit db, "bo", changed)) == never_reopened
}

test "a request that's left on an ended exchange can't be accepted" {
  ending: Status = each(:declined, :withdrawn, :called_off)
  sample = ann_and_bo(Terms { ..asked_by(:proposer, schedule_of()), status: ending })
  expect broken_by_accepting(sample) == never_reopened
}

test "an exchange takes no request about its dates after its last day" {
  sample = ann_and_bo(settled(schedule_of()))
  asking = Terms { ..settled(schedule_of()), request: Request { by: :proposer, change: :call_off } }
  expect broken_rule(sample, "ann", :farmer, "11-12", db => put_terms(edit db, "bo", asking))
    is none
  expect broken_rule(sample, "ann", :farmer, "11-13", db => put_terms(edit db, "bo", asking))
    == never_reopened
}

// Ann has asked to record that so many of July's 14 milkings were missed.
fn asking_to_miss(milkings: Size) -> Terms {
  missed = MissedCount { host: :proposer, milkings }
  Terms { ..settled(schedule_of()), request: Request { by: :proposer, change: :record(missed) } }
}

fn having_missed(in_july: Size, in_november: Size = 0) -> Terms {
  Terms {
    ..settled(schedule_of()),
    missed: Missed { at_proposer: in_july, at_partner: in_november },
  }
}

fn broken_by_putting(sample: State, user_id: Str, today: Str, wanted: Terms) -> Text? {
  broken_rule(sample, user_id, :farmer, today, db => put_terms(edit db, "bo", wanted))
}

test "it takes both farmers to record missed milkings, even if one is disabled" {
  var sample = ann_and_bo(asking_to_miss(4))
  rule = "it takes both farmers to record missed milkings"
  expect broken_by_putting(sample, "bo", "11-13", having_missed(4)) is none
  for other in [
    having_missed(5),
    having_missed(0, in_november: 4),
    having_missed(4, in_november: 1),
  ] {
    expect broken_by_putting(sample, "bo", "11-13", other) == rule
  }

  expect broken_by_putting(ann_and_bo(having_missed(4)), "bo", "09-01", having_missed(0)) == rule
  close_bo(edit sample)
  expect broken_by_putting(sample, "ann", "09-01", having_missed(4)) == rule
}

test "only an ended visit's milkings are missed" {
  rule = "only an ended visit's milkings are missed"
  expect broken_by_putting(ann_and_bo(asking_to_miss(14)), "bo", "07-17", having_missed(14)) is none
  expect broken_by_putting(ann_and_bo(asking_to_miss(14)), "bo", "07-16", having_missed(14)) == rule
  expect broken_by_putting(ann_and_bo(asking_to_miss(15)), "bo", "07-17", having_missed(15)) == rule
}

test "a request about missed milkings doesn't open a completed exchange to any other" {
  expect broken_by_putting(ann_and_bo(having_missed(0)), "ann", "11-13", asking_to_miss(4)) is none
  calling_off = Terms {
    ..settled(schedule_of()),
    request: Request { by: :partner, change: :call_off },
  }

  expect broken_by_putting(ann_and_bo(asking_to_miss(4)), "bo", "11-13", calling_off)
    == never_reopened
  called_off = Terms { status: :called_off, schedule: schedule_of() }
  asking = Terms { ..asking_to_miss(4), status: :called_off }
  expect broken_by_putting(ann_and_bo(called_off), "ann", "11-13", asking) == never_reopened
}

test "an exchange starts as a proposal, and once agreed can only be called off" {
  status: Status = each(:proposed, :declined, :withdrawn, :called_off)
  changed = Terms { status, schedule: schedule_of() }
  expect broken_rule(three_farms(), "ann", db => put_terms(edit db, "bo", changed))
    == if status is :proposed { none } else { some(never_reopened) }

  calling_off = ann_and_bo(Terms {
    ..settled(schedule_of()),
    request: Request { by: :proposer, change: :call_off },
  })

  expect broken_rule(calling_off, "bo", db => put_terms(edit db, "bo", changed))
    == if status is :called_off { none } else { some(never_reopened) }
}

test "a visit is only agreed if both farmers can keep it" {
  var sample = ann_and_bo(asked_by(:proposer, schedule_of()))
  farmer = each("ann", "bo")
  match each(0..5) {
    0 => edit_farm(edit sample, farmer, farm => farm.dry_periods = [])
    1 => edit_farm(edit sample, farmer, farm => farm.profile.parlor = :rotary)
    2 => edit_farm(edit sample, farmer, farm => farm.profile.milkings_per_day = 1)
    3 => edit_farm(edit sample, farmer, farm => farm.review = :waiting)
    else => put_terms(edit sample, "cy", settled(schedule_of("07-16", "07-20", "12-01")))
  }

  expect broken_by_accepting(sample) == "a visit is only agreed if both farmers can keep it"
}

test "neither farmer can be booked on a day of either visit" {
  var sample = ann_and_bo(asked_by(:proposer, schedule_of()))
  clashing = each(schedule_of("07-16", "07-20", "12-01"), schedule_of("08-01", "08-07", "11-12"))
  sample.exchanges.put("other", Exchange {
    proposer_id: "zoe",
    partner_id: each("ann", "bo"),
    terms: settled(clashing),
  })

  expect broken_by_accepting(sample) == "a visit is only agreed if both farmers can keep it"
}

test "editing a farm doesn't spoil an agreed visit" {
  (sample, rule) =
    (ann_and_bo(settled(schedule_of())), "editing a farm doesn't spoil an agreed visit")
  expect broken_rule(sample, "ann", :farmer, "11-12", clear_anns_dates) == rule
  expect broken_rule(sample, "ann", :farmer, "11-13", clear_anns_dates) is none
}

test "a farm doesn't move under an agreed visit or an open proposal" {
  (farmer, last_day, day_after) = each(("ann", "07-16", "07-17"), ("bo", "11-12", "11-13"))
  for (standing, today, rule) in [
    (settled(schedule_of()), last_day, "a farm doesn't move under an agreed visit"),
    (settled(schedule_of()), day_after, ""),
    (asked_by(:proposer, schedule_of()), "03-01", "a farm doesn't move under an open proposal"),
    (Terms { status: :declined, schedule: schedule_of() }, "03-01", ""),
  ] {
    broken = broken_rule(ann_and_bo(standing), farmer, :farmer, today, db => {
      edit_farm(edit db, farmer, farm => {
        farm.profile.department = "07"
        farm.review = :waiting
      })
    })

    expect (broken else "") == rule
  }
}

fn close_bo(edit db: State) { edit_farm(edit db, "bo", farm => farm.review = :closed) }

test "nobody disables their own partner" {
  (sample, role) = (ann_and_bo(settled(schedule_of())), each(Role.adviser, Role.admin))
  expect broken_rule(sample, "ann", role, "11-12", close_bo) == "nobody disables their own partner"
  expect broken_rule(sample, "ann", role, "11-13", close_bo) is none
  expect broken_rule(sample, "cy", role, "11-12", close_bo) is none
  expect broken_rule(ann_and_bo(asked_by(:proposer, schedule_of())), "ann", role, "03-01", close_bo)
    is none
}

// ## Threads

test "a thread is never rewritten" {
  var sample = State {}
  sample.threads.put(("bo", "1"), Private("bo", Entry {
    by: :partner,
    at: Moment.epoch(),
    event: :accepted,
  }))

  expect broken_rule(sample, "bo", db => db.threads.remove(("bo", "1")))
    == "a thread is never rewritten"
  expect broken_rule(sample, "bo", db => db.threads.put(("bo", "1"), message(:partner)))
    == "a thread is never rewritten"
}

fn message(by: Side, owner: Str = "bo", day: Str = "03-01") -> Private<Entry> {
  Private(owner, Entry { by, at: date(day).start_of_day(), event: :wrote("Hello") })
}

test "a farmer adds to a thread only as themselves" {
  (sample, rule) =
    (ann_and_bo(settled(schedule_of())), "a farmer adds to a thread only as themselves")
  expect broken_rule(sample, "ann", db => db.threads.put(("bo", "1"), message(:proposer))) is none
  expect broken_rule(sample, "bo", db => db.threads.put(("bo", "1"), message(:partner))) is none

  (user_id, exchange_id, forged) = each(
    ("ann", "bo", message(:partner)),
    ("bo", "bo", message(:proposer)),
    ("cy", "bo", message(:proposer)),
    ("cy", "bo", message(:partner)),
    ("ann", "bo", message(:proposer, day: "02-28")),
    ("ann", "bo", message(:proposer, owner: "ann")),
    ("ann", "missing", message(:proposer, owner: "missing")),
  )

  expect broken_rule(sample, user_id, :admin, db => db.threads.put((exchange_id, "1"), forged))
    == rule
}

test "each step of an exchange adds to its thread" {
  var sample = ann_and_bo(asked_by(:proposer, schedule_of()))
  sample.threads.put(("bo", "1"), message(:proposer))
  expect broken_rule(
    sample,
    "bo",
    records_steps: false,
    db => put_terms(edit db, "bo", settled(schedule_of())),
  ) == "each step of an exchange adds to its thread"
}

test "a farmer whom an earlier release disabled is still told of the days that they lost" {
  var sample = three_farms()
  edit_farm(edit sample, "bo", farm => farm.review = :closed)
  terms = Terms { status: :called_off, schedule: schedule_of() }
  for (id, by) in [("hers", Side.proposer), ("his", Side.partner)] {
    sample.exchanges.put(id, Exchange { proposer_id: "ann", partner_id: "bo", terms })
    entry = Entry { by, at: date("06-01").start_of_day(), event: :called_off_alone }
    sample.threads.put((id, "0668"), Private(id, entry))
  }

  expect access.has_lost_days(sample, "bo", "hers")
    and not access.has_lost_days(sample, "bo", "his")
}
