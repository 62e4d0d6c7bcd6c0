// The whole number of days closest to so many milkings, found by trying each.
fn closest_days(milkings: Int, per_day: Int) -> Int {
  var best = 1
  for days in 2..=milkings {
    if (days * per_day - milkings).abs() < (best * per_day - milkings).abs() { best = days }
  }

  best
}

test "a cut ends one visit, and the other shrinks to match if it comes later" {
  (days, first_host) = (each(1..=8), each(Side.proposer, Side.partner))
  vacation_from = if first_host is :proposer { 1 } else { 101 }
  vacation = Visit {
    period: Period { first: vacation_from, last: vacation_from + days - 1 },
    milkings_per_day: each(1, 2, 3),
  }

  whole = of(plans.sized(vacation, 102 - vacation_from, each(1, 2, 3)) else panic("it fits"))
  (some(first), some(second)) =
    (whole.at(first_host), whole.at(first_host.other())) else panic("it has both")

  // Each cut is made from the one before, and also from the whole.
  var left = copy whole
  for last in reverse 1..first.period.last {
    left = left.after(:end_on(first_host, last)) else panic("there's a day to give up")
    expect whole.after(:end_on(first_host, last)) == left
    expect whole.cut_to(left) == :end_on(first_host, last)
    owed = closest_days(last * first.milkings_per_day, second.milkings_per_day)
    expect left.at(first_host)?.period == Period { first: 1, last }
    expect left.at(first_host.other())?.period == Period { first: 101, last: 100 + owed }
    expect left.remainder(first_host)
      == owed * second.milkings_per_day - last * first.milkings_per_day
  }

  for last in 101..second.period.last {
    expect whole.after(:end_on(first_host.other(), last))?.at(first_host) == first
  }

  expect whole.after(:end_on(first_host, each(0, first.period.last))) is none
  dropped = whole.after(:drop(first_host.other())) else panic("there's a visit to drop")
  expect dropped.visits() == [first] and dropped.remainder(first_host) == -first.milkings()
  expect dropped.after(:drop(first_host)) is none
}
