// The visits that an exchange has.
import ./periods { Day, Period }
import ./plans { Plan, Side, Visit }

// A schedule starts with both of a plan's visits. One that doesn't balance can't be made, sent or
// saved.
pub data Schedule { at_proposer: Visit?, at_partner: Visit? }
  where is_balanced(at_proposer, at_partner), "The two visits don't balance."

fn is_balanced(at_proposer: Visit?, at_partner: Visit?) -> Bool {
  (some(vacation), some(back)) = (at_proposer, at_partner) else return false
  back.period.days() == plans.return_days(vacation, back.milkings_per_day)
}

pub fn of(plan: Plan) -> Schedule {
  Schedule { at_proposer: plan.at_proposer, at_partner: plan.at_partner }
}

// The plan that it was made of.
pub spec fn Schedule.as_plan(self) -> Plan? {
  Plan { at_proposer: try @at_proposer, at_partner: try @at_partner }
}

// The visit to this farmer's farm, which is their vacation.
pub fn Schedule.at(self, host: Side) -> Visit? {
  if host is :proposer { @at_proposer } else { @at_partner }
}

pub fn Schedule.visits(self) -> List<Visit> { Side.all.filter_map(host => @at(host)) }

pub fn Schedule.milkings_at(self, host: Side) -> Int { @at(host)?.milkings() else 0 }

// How many more milkings this farmer gives than they get. It's negative if they get more.
pub fn Schedule.remainder(self, side: Side) -> Int {
  claim result
    == (milkings_in(@at_partner) - milkings_in(@at_proposer))
      * (if side is :proposer { 1 } else { -1 })

  // Nobody is short by as much as a day of the return visit, so never by more than two milkings.
  claim @at_partner is some(back) and -back.milkings_per_day < result < back.milkings_per_day

  @milkings_at(side.other()) - @milkings_at(side)
}

spec fn milkings_in(kept: Visit?) -> Int {
  visit = kept else return 0
  (visit.period.last - visit.period.first + 1) * visit.milkings_per_day
}

pub fn Schedule.has_begun(self, today: Day) -> Bool {
  @at_proposer?.has_begun(today) == true or @at_partner?.has_begun(today) == true
}

pub fn Schedule.is_over(self, today: Day) -> Bool {
  @at_proposer?.is_over(today) != false and @at_partner?.is_over(today) != false
}

// Whether either visit has a day in this period.
pub fn Schedule.overlaps(self, period: Period) -> Bool {
  @at_proposer?.period.overlaps(period) == true or @at_partner?.period.overlaps(period) == true
}
