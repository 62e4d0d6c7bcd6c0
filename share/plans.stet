// The two visits of an exchange, and how the return visit is sized to match.
import ./periods { Day, Period }
import ./profile { MilkingsPerDay }

// The farmer who first proposed an exchange, or the one whom they asked.
pub type Side = proposer | partner

pub table Side.other(self) -> Side {
  :proposer => :partner
  :partner  => :proposer
}

// The days on which a helper milks a host's herd.
pub data Visit { period: Period, milkings_per_day: MilkingsPerDay }

pub fn Visit.milkings(self) -> Int {
  claim result == (@period.last - @period.first + 1) * @milkings_per_day

  @period.days() * @milkings_per_day
}

pub fn Visit.has_begun(self, today: Day) -> Bool {
  claim result == (@period.has(today) or @period.last < today)

  @period.first <= today
}

pub fn Visit.is_over(self, today: Day) -> Bool { @period.last < today }

// The visit to the proposer's farm is the vacation that they asked for, and the one to the
// partner's is the return visit. A plan that doesn't balance can't be made or sent.
pub data Plan { at_proposer: Visit, at_partner: Visit }
  where at_partner.period.days() == return_days(at_proposer, at_partner.milkings_per_day),
    "The two visits don't balance."

// How many days it takes to pay back a visit, on a farm that milks `per_day` times.
pub fn return_days(visit: Visit, per_day: MilkingsPerDay) -> Int {
  claim result >= 1

  // No other length comes closer, and any shorter one is further off.
  spec miss = distance(result * per_day, visit.milkings())
  claim every days: Int {
    if days >= 1 { miss <= distance(days * per_day, visit.milkings()) }
  }

  claim every days in 1..result { miss < distance(days * per_day, visit.milkings()) }

  (whole_days, left_over) = (visit.milkings() / per_day, visit.milkings() % per_day)
  if whole_days == 0 or left_over * 2 > per_day { whole_days + 1 } else { whole_days }
}

spec fn distance(a: Int, b: Int) -> Int {
  if a < b { b - a } else { a - b }
}

// Returns none only if the return visit would run off the end of the calendar.
pub fn sized(at_proposer: Visit, return_from: Day, milkings_per_day: MilkingsPerDay) -> Plan? {
  last = return_from + return_days(at_proposer, milkings_per_day) - 1
  period = try periods.between(return_from, last)
  Plan { at_proposer, at_partner: Visit { period, milkings_per_day } }
}

// One visit, by the farmer who owes milkings, with no return visit.
pub data Payback { host: Side, visit: Visit }

// The most days that a payback may take, on a farm that's owed so many milkings. It may be zero.
pub fn payback_days(owed: Int, per_day: MilkingsPerDay) -> Int {
  claim result >= 0

  // No other length comes closer, and any shorter one is further off.
  spec miss = distance(result * per_day, owed)
  claim every days: Int {
    if days >= 0 { miss <= distance(days * per_day, owed) }
  }

  claim every days in 0..result { miss < distance(days * per_day, owed) }

  if owed <= 0 { return 0 }
  if owed % per_day * 2 > per_day { owed / per_day + 1 } else { owed / per_day }
}
