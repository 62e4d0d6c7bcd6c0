// The days from which two farmers can choose their visits.
import ./periods { Period }
import ./plans { Plan, Side, Visit }
import ./profile { MilkingsPerDay }

// When one farm can be covered by the other's farmer.
pub data Opening { windows: List<Period>, milkings_per_day: MilkingsPerDay }

pub spec fn is_within(windows: [Period], period: Period) -> Bool {
  any window in windows { window.first <= period.first and period.last <= window.last }
}

pub spec fn Opening.offers(self, visit: Visit) -> Bool {
  visit.milkings_per_day == @milkings_per_day and is_within(@windows, visit.period)
}

pub fn Opening.has_room_for(self, period: Period) -> Bool {
  claim result == is_within(@windows, period)

  @windows.any(window => window.contains(period))
}

fn Opening.longest(self) -> Period? { @windows.max_by(window => window.days()) }

// As many of these days as there's room for, for a payback to start from.
pub fn Opening.suggestion(self, most_days: Int) -> Period? {
  window = try @longest()
  middle(window, min(most_days, window.days()))
}

pub data Openings { at_proposer: Opening, at_partner: Opening }

pub fn Openings.at(self, host: Side) -> read Opening {
  if host is :proposer { @at_proposer } else { @at_partner }
}

pub spec fn Openings.offer(self, plan: Plan) -> Bool {
  @at_proposer.offers(plan.at_proposer) and @at_partner.offers(plan.at_partner)
}

pub spec fn days_off(plan: Plan) -> Int {
  plan.at_proposer.period.last - plan.at_proposer.period.first + 1
}

// The most days that the proposer can take in a row and still pay back. It's 0 if they have
// nothing to propose.
pub fn Openings.longest_vacation(self) -> Int {
  claim every plan: Plan {
    if @offer(plan) { days_off(plan) <= result }
  }

  claim result == 0 or any plan: Plan { @offer(plan) and days_off(plan) == result }

  for days in reverse 1..=(@at_proposer.longest()?.days() else 0) {
    if @centered_plan(days) is not none { return days }
  }

  0
}

// A week if there's room for one, for the farmer to start from.
pub fn Openings.suggestion(self) -> Plan? {
  claim (result is none) == (@longest_vacation() == 0)
  claim if result is some(plan) {
    @offer(plan) and days_off(plan) == min(7, @longest_vacation())
  }

  @centered_plan(min(7, @longest_vacation()))
}

// A plan for just these days off. It's none unless the partner can come on all of them, and there's
// room to pay them back.
pub fn Openings.plan_for(self, vacation: Period) -> Plan? {
  claim if result is some(plan) { @offer(plan) and plan.at_proposer.period == vacation }
  claim every plan: Plan {
    if @offer(plan) and plan.at_proposer.period == vacation { result is not none }
  }

  if @at_proposer.has_room_for(vacation) { @with_return_visit(vacation) } else { none }
}

// Each visit goes in the middle of its window, where a herd that dries off late or kids early is
// least likely to upset it.
fn Openings.centered_plan(self, days: Int) -> Plan? {
  claim if result is some(plan) { @offer(plan) and days_off(plan) == days }
  claim every plan: Plan {
    if @offer(plan) and 1 <= days <= days_off(plan) { result is not none }
  }

  @with_return_visit(try middle(try @at_proposer.longest(), days))
}

fn Openings.with_return_visit(self, period: Period) -> Plan? {
  vacation = Visit { period, milkings_per_day: @at_proposer.milkings_per_day }
  per_day = @at_partner.milkings_per_day
  return_visit = try middle(try @at_partner.longest(), plans.return_days(vacation, per_day))
  plans.sized(vacation, return_visit.first, per_day)
}

fn middle(window: Period, days: Int) -> Period? {
  if days > window.days() { return none }
  first = window.first + (window.days() - days) / 2
  periods.between(first, first + days - 1)
}
