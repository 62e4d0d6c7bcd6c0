// Whether one farmer, the helper, can milk for another, the host.
import ../share/openings { is_within }
import ../share/periods { Day, Period }
import ../share/plans { Visit }
import ./state { Farm }

pub type Obstacle = unknown_parlor | helper_in_milk | host_dry | other_milkings

pub spec fn is_dry(farm: Farm, day: Int) -> Bool {
  any period in farm.dry_periods { period.first <= day <= period.last }
}

// What the farmers are promised about a visit, day by day.
pub spec fn is_sound(helper: Farm, host: Farm, visit: Visit) -> Bool {
  helper.profile.can_run.has(host.profile.parlor)
    and visit.milkings_per_day == host.profile.milkings_per_day
    and every day in visit.period.first..=visit.period.last {
      is_dry(helper, day) and not is_dry(host, day)
    }
}

// A herd can't be both dry and in milk, so two farmers never cover for each other on the same day.
pub proof fn sound_visits_take_turns(one: Farm, other: Farm, there: Visit, back: Visit) {
  about is_sound(one, other, there), is_sound(other, one, back)
  claim if is_sound(one, other, there) and is_sound(other, one, back) {
    there.period.last < back.period.first or back.period.last < there.period.first
  }
}

// Whether the herd is milked for at least a day between any two dry periods.
pub spec fn are_apart(dry_periods: [Period]) -> Bool {
  every one in dry_periods {
    every other in dry_periods {
      one == other or one.last + 1 < other.first or other.last + 1 < one.first
    }
  }
}

// The code compares whole periods, which comes to the same as looking at each day.
pub proof fn sound_visits_fit_one_period(helper: Farm, host: Farm, visit: Visit) {
  about is_sound(helper, host, visit), are_apart(helper.dry_periods)
  claim if are_apart(helper.dry_periods) and is_sound(helper, host, visit) {
    is_within(helper.dry_periods, visit.period) and avoids(visit.period, host.dry_periods)
  }

  // The day after a dry period is in milk, so a visit can't run past the one that it starts in.
  prove if are_apart(helper.dry_periods) {
    every dry in helper.dry_periods { not is_dry(helper, dry.last + 1) }
  }

  // An overlap has a first day, on which the host's herd would be dry.
  prove every dry in host.dry_periods {
    if dry.overlaps(visit.period) { is_dry(host, max(dry.first, visit.period.first)) }
  }
}

pub fn obstacle(helper: Farm, host: Farm, visit: Visit) -> Obstacle? {
  claim if result is none { is_sound(helper, host, visit) }
  claim if are_apart(helper.dry_periods) and is_sound(helper, host, visit) { result is none }

  if not knows_parlor(helper, host) { return :unknown_parlor }
  if not helper.dry_periods.any(dry => dry.contains(visit.period)) { return :helper_in_milk }
  if host.dry_periods.any(dry => dry.overlaps(visit.period)) { return :host_dry }
  if visit.milkings_per_day != host.profile.milkings_per_day { return :other_milkings }
  none
}

pub fn knows_parlor(helper: Farm, host: Farm) -> Bool {
  helper.profile.can_run.has(host.profile.parlor)
}

pub spec fn avoids(period: Period, others: [Period]) -> Bool {
  every other in others { other.last < period.first or period.last < other.first }
}

// The runs of days after today on which the helper's herd is dry, the host's is in milk, and
// nothing is booked.
pub fn windows(helper: Farm, host: Farm, booked: [Period], today: Day) -> List<Period> {
  claim every period: Period {
    is_within(result, period)
      == (period.first > today
        and is_within(helper.dry_periods, period)
        and avoids(period, host.dry_periods)
        and avoids(period, booked))
  }

  var free =
    helper.dry_periods.filter_map(dry => periods.between(max(dry.first, today + 1), dry.last))
  take_out(edit free, host.dry_periods)
  take_out(edit free, booked)
  free
}

fn take_out(edit free: List<Period>, taken: [Period]) {
  claim every period: Period {
    is_within(free, period) == (is_within(old free, period) and avoids(period, taken))
  }

  for next in taken { free = free.flat_map(window => window.without(next)) }
}
