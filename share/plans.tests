import ./schedules

fn plan_for(days: Int, proposer_milks: MilkingsPerDay, partner_milks: MilkingsPerDay) -> Plan {
  vacation = Visit { period: Period { first: 1, last: days }, milkings_per_day: proposer_milks }
  sized(vacation, 100, partner_milks) else panic("day 100 is in the calendar")
}

// The length of the return visit, and how many extra milkings the proposer gives.
fn outcome(days: Int, proposer_milks: MilkingsPerDay, partner_milks: MilkingsPerDay) -> (Int, Int) {
  plan = plan_for(days, proposer_milks, partner_milks)
  (plan.at_partner.period.days(), schedules.of(plan).remainder(:proposer))
}

test "the return visit matches in milkings, and not in days" {
  expect plan_for(7, 2, 2).at_partner.period == Period { first: 100, last: 106 }
  expect outcome(7, 2, 1) == (14, 0)
  expect outcome(6, 1, 3) == (2, 0)
}

test "what can't be matched in whole days is the remainder" {
  expect outcome(7, 2, 3) == (5, 1)
  expect outcome(5, 2, 3) == (3, -1)
}

test "a tie goes to the shorter visit, which is never less than a day" {
  expect outcome(7, 1, 2) == (3, -1)
  expect outcome(1, 1, 2) == (1, 1)
  expect outcome(1, 1, 3) == (1, 2)
}

test payback_days {
  -5, 1 => 0
  0, 1  => 0
  1, 1  => 1
  1, 2  => 0
  1, 3  => 0
  2, 2  => 1
  2, 3  => 1
  5, 2  => 2
  8, 3  => 3
  13, 3 => 4
  14, 3 => 5
}
