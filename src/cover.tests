import ./fixtures { profile_of }

fn farm_with(dry_periods: List<Period>) -> Farm { Farm { profile: profile_of("ann"), dry_periods } }

fn days(first: Day, last: Day) -> Period { Period { first, last } }

fn obstacle_to(first: Day, last: Day) -> Obstacle? {
  visit = Visit { period: days(first, last), milkings_per_day: 2 }
  obstacle(farm_with([days(10, 20), days(22, 40)]), farm_with([days(35, 50)]), visit)
}

test "a visit can fill a dry period, but not go a day beyond it" {
  expect obstacle_to(10, 20) is none
  expect obstacle_to(9, 20) == :helper_in_milk and obstacle_to(10, 21) == :helper_in_milk
  expect obstacle_to(20, 22) == :helper_in_milk
}

test "a visit ends before the host's herd goes dry" {
  expect obstacle_to(30, 34) is none and obstacle_to(30, 35) == :host_dry
}

// Each bit stands for one of days 0 to 15.
fn runs_in(bits: u16) -> List<Period> {
  var runs = List<Period>()
  for day in 0..16 {
    if (bits >> day) & 1 == 0 { continue }
    if runs.last()?.last == day - 1 {
      runs[runs.size - 1].last = day
    } else {
      runs.push(days(day, day))
    }
  }

  runs
}

type EarlyDay = Int where 0 <= it <= 8

test "the windows are just the days that would suit, taken one at a time" (
  helper_dry: u16,
  host_dry: u16,
  booked: u16,
  today: EarlyDay,
) {
  after_today = u16.max_value() <<% u16(today + 1)
  found = windows(
    farm_with(runs_in(helper_dry)),
    farm_with(runs_in(host_dry)),
    runs_in(booked).reversed(),
    today,
  )
  expect found == runs_in(helper_dry & ~host_dry & ~booked & after_today)
}
