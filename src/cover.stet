// Whether one farmer, the helper, can milk for another, the host.
import ../share/periods { Day, Period }
import ../share/plans { Visit }
import ./state { Farm }

pub type Obstacle = unknown_parlor | helper_in_milk | host_dry | other_milkings

pub spec fn is_dry(farm: Farm, day: Int) -> Bool {
  any period in farm.dry_periods { period.first <= day <= period.last }
}

// What the farmers are promised about a visit, day by day.
pub spec fn is_sound(helper: Farm, host: Farm, visit: Visit) -> Bool {
  helper.profile.can_run.has(host.profile.parlor)
    and visit.milkings_per_day == host.profile.milkings_per_day
    and every day in visit.period.first..=visit.period.last {
      is_dry(helper, day) and not is_dry(host, day)
    }
}

pub fn obstacle(helper: Farm, host: Farm, visit: Visit) -> Obstacle? {
  claim if result is none { is_sound(helper, host, visit) }

  if not knows_parlor(helper, host) { return :unknown_parlor }
  if not helper.dry_periods.any(dry => dry.contains(visit.period)) { return :helper_in_milk }
  if host.dry_periods.any(dry => dry.overlaps(visit.period)) { return :host_dry }
  if visit.milkings_per_day != host.profile.milkings_per_day { return :other_milkings }
  none
}

pub fn knows_parlor(helper: Farm, host: Farm) -> Bool {
  helper.profile.can_run.has(host.profile.parlor)
}

// The runs of days after today on which the helper's herd is dry, the host's is in milk, and
// nothing is booked.
pub fn windows(helper: Farm, host: Farm, booked: [Period], today: Day) -> List<Period> {
  var free =
    helper.dry_periods.filter_map(dry => periods.between(max(dry.first, today + 1), dry.last))
  for taken in host.dry_periods + booked { free = free.flat_map(window => window.without(taken)) }
  free
}
