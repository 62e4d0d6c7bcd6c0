// The visits that an exchange has, and how its farmers can give up some of their days.
import ./periods { Day, Period }
import ./plans { Payback, Plan, Side, Visit }

// The dates that an exchange has. A `Plan` is only ever two whole visits, but a schedule can also
// be cut, or be a payback. It has to balance until it's cut. A visit that was dropped is none, and
// one is always left. A payback has just one from the start.
pub data Schedule {
  at_proposer: Visit?,
  at_partner: Visit?,
  is_cut: Bool = false,
  is_payback: Bool = false,
}
  where if is_payback {
    (at_proposer is none) != (at_partner is none)
  } else {
    (is_cut and (at_proposer is not none or at_partner is not none))
      or is_balanced(at_proposer, at_partner)
  }, "The two visits don't balance."

fn is_balanced(at_proposer: Visit?, at_partner: Visit?) -> Bool {
  (some(vacation), some(back)) = (at_proposer, at_partner) else return false
  back.period.days() == plans.return_days(vacation, back.milkings_per_day)
}

pub fn of(plan: Plan) -> Schedule {
  Schedule { at_proposer: plan.at_proposer, at_partner: plan.at_partner }
}

pub fn of_payback(payback: Payback) -> Schedule {
  match payback.host {
    :proposer => Schedule { at_proposer: payback.visit, at_partner: none, is_payback: true }
    :partner => Schedule { at_proposer: none, at_partner: payback.visit, is_payback: true }
  }
}

pub fn Schedule.as_payback(self) -> Payback? {
  if not @is_payback { return none }
  host: Side = if @at_proposer is none { :partner } else { :proposer }
  Payback { host, visit: try @at(host) }
}

// The plan that it was made of, unless it has been cut since.
pub spec fn Schedule.as_plan(self) -> Plan? {
  if @is_cut { return none }
  Plan { at_proposer: try @at_proposer, at_partner: try @at_partner }
}

// The visit to this farmer's farm, which is their vacation.
pub fn Schedule.at(self, host: Side) -> Visit? {
  if host is :proposer { @at_proposer } else { @at_partner }
}

pub fn Schedule.visits(self) -> List<Visit> { Side.all.filter_map(host => @at(host)) }

pub fn Schedule.days_at(self, host: Side) -> Int { @at(host)?.period.days() else 0 }
pub fn Schedule.milkings_at(self, host: Side) -> Int { @at(host)?.milkings() else 0 }

// How many of each visit's milkings weren't done. They're kept apart from its dates, since they
// change no sizing.
pub data Missed { at_proposer: Size = 0, at_partner: Size = 0 }

pub fn Missed.at(self, host: Side) -> Size {
  // The rules and the code both call this, so only this claim would notice a mistake in it.
  claim (host, result) == (Side.proposer, @at_proposer)
    or (host, result) == (Side.partner, @at_partner)

  if host is :proposer { @at_proposer } else { @at_partner }
}

pub fn Schedule.counted_at(self, host: Side, missed: Missed) -> Int {
  @milkings_at(host) - missed.at(host)
}

// How many more milkings this farmer gives than they get. It's negative if they get more.
pub fn Schedule.remainder(self, side: Side, missed: Missed = Missed {}) -> Int {
  claim result
    == (
      (milkings_in(@at_partner) - missed.at_partner)
        - (milkings_in(@at_proposer) - missed.at_proposer)
    ) * (if side is :proposer { 1 } else { -1 })

  // Until it's cut or milkings are missed, nobody is short by as much as a day of the return visit.
  claim @is_cut
    or @is_payback
    or missed != Missed {}
    or (@at_partner is some(back) and -back.milkings_per_day < result < back.milkings_per_day)

  @counted_at(side.other(), missed) - @counted_at(side, missed)
}

spec fn milkings_in(kept: Visit?) -> Int {
  visit = kept else return 0
  (visit.period.last - visit.period.first + 1) * visit.milkings_per_day
}

pub fn Schedule.has_begun(self, today: Day) -> Bool {
  @at_proposer?.has_begun(today) == true or @at_partner?.has_begun(today) == true
}

pub fn Schedule.is_over(self, today: Day) -> Bool {
  @at_proposer?.is_over(today) != false and @at_partner?.is_over(today) != false
}

// Whether either visit has a day in this period.
pub fn Schedule.overlaps(self, period: Period) -> Bool {
  @at_proposer?.period.overlaps(period) == true or @at_partner?.period.overlaps(period) == true
}

// The same schedule, with another first day for one visit.
pub fn Schedule.moved(self, host: Side, first: Day) -> Schedule? {
  visit = try @at(host)
  period = try periods.between(first, first + visit.period.days() - 1)
  match host {
    :proposer => Schedule { ..self, at_proposer: Visit { ..visit, period } }
    :partner => Schedule { ..self, at_partner: Visit { ..visit, period } }
  }
}

// ## Giving up days

pub type Cut = end_on(host: Side, last: Day) | drop(host: Side)

// How many times the helper milks at this farm on this day.
pub spec fn Schedule.milkings_on(self, host: Side, day: Int) -> Int {
  if @at(host) is some(visit) and visit.period.first <= day <= visit.period.last {
    visit.milkings_per_day
  } else {
    0
  }
}

// What's left after a cut, or none if it takes nothing away or leaves no visit. Whether it's too
// early or too late for it is up to the caller.
pub fn Schedule.after(self, cut: Cut) -> Schedule? {
  // No day is added, moved or counted differently.
  claim if result is some(left) {
    every host: Side {
      every day: Int {
        left.milkings_on(host, day) == 0 or left.milkings_on(host, day) == @milkings_on(host, day)
      }
    }
  }

  claim if cut is :drop(host) {
    (result is some(left) and left.at(host) is none and left.at(host.other()) == @at(host.other()))
      == (@at_proposer is not none and @at_partner is not none)
  }

  claim if cut is :end_on(host, last) {
    (result is not none) == (@milkings_on(host, last) > 0 and @milkings_on(host, last + 1) > 0)
  }

  claim if cut is :end_on(host, last) and result is some(left) and left.at(host) is some(ended) {
    ended.period.last == last and match (@at(host.other()), left.at(host.other())) {
      (some(was), some(other)) if was.period.first > last => other.period.first == was.period.first
        and other.period.days()
          == min(was.period.days(), plans.return_days(ended, was.milkings_per_day))
      (was, other) => other == was
    }
  }

  match cut {
    :drop(host) => if @at(host) is none {
      none
    } else {
      @cut_down(host, none, try @at(host.other()))
    }
    :end_on(host, last) => {
      visit = try @at(host)
      if not visit.period.first <= last < visit.period.last { return none }
      ended = Visit { ..visit, period: Period { first: visit.period.first, last } }
      @cut_down(host, ended, @at(host.other()).map(other => shrunk_to_match(other, ended)))
    }
  }
}

fn Schedule.cut_down(self, host: Side, at_host: Visit?, at_other: Visit?) -> Schedule {
  match host {
    :proposer => Schedule { ..self, at_proposer: at_host, at_partner: at_other, is_cut: true }
    :partner => Schedule { ..self, at_proposer: at_other, at_partner: at_host, is_cut: true }
  }
}

// Only a visit that comes later shrinks, and it never grows.
fn shrunk_to_match(other: Visit, ended: Visit) -> Visit {
  days = plans.return_days(ended, other.milkings_per_day)
  if other.period.first <= ended.period.last or other.period.days() <= days { return other }
  Visit {
    ..other,
    period: Period { first: other.period.first, last: other.period.first + days - 1 },
  }
}

// The cut that would leave just `wanted`, if there's one.
pub fn Schedule.cut_to(self, wanted: Schedule) -> Cut? {
  claim every cut: Cut { (result == cut) == (@after(cut) == wanted) }

  @cut_at(:proposer, wanted) else @cut_at(:partner, wanted)
}

fn Schedule.cut_at(self, host: Side, wanted: Schedule) -> Cut? {
  cut: Cut = if wanted.at(host) is some(kept) {
    :end_on(host, kept.period.last)
  } else {
    :drop(host)
  }

  if @after(cut) == wanted { cut } else { none }
}
