// Finds the farmers who can each cover for the other.
import server/backend { Now, User }
import ../share/departments
import ../share/openings { Opening, Openings, days_off }
import ../share/periods { Day, Period }
import ../share/plans { Plan, Side, Visit }
import ./access
import ./booking
import ./calendar
import ./cover
import ./fairness { are_approved, can_visit, has_no_visit, is_fair }
import ./farms { FarmCard }
import ./guarantees { dry_periods_are_apart }
import ./state { Exchange, State }

pub type Fit = good(Openings) | cannot_run_theirs | cannot_run_yours | no_dates

// Another farm, as a partner for the reader's.
pub data Candidate { farm: FarmCard, km: Int, fit: Fit, open_proposal: Text? }

// A farm is a match if the reader has any fair dates to propose, and it then offers just those.
pub spec fn is_rightly_judged(db: State, user_id: Str, judged: Candidate, today: Int) -> Bool {
  match judged.fit {
    :good(free) => (any plan: Plan { free.offer(plan) }) and every plan: Plan {
      free.offer(plan) == is_fair(db, user_id, judged.farm.id, plan, today, none)
    }
    else => every plan: Plan { not is_fair(db, user_id, judged.farm.id, plan, today, none) }
  }
}

// The page says "Up to N days off" and opens the planner on a suggestion, both from `free` alone.
pub proof fn match_keeps_its_word(db: State, user_id: Str, shown: Candidate, today: Int) {
  require is_rightly_judged(db, user_id, shown, today)

  claim if shown.fit is :good(free) and free.longest_vacation() returns most {
    (any plan: Plan {
      is_fair(db, user_id, shown.farm.id, plan, today, none) and days_off(plan) == most
    })
      and every plan: Plan {
        if is_fair(db, user_id, shown.farm.id, plan, today, none) { days_off(plan) <= most }
      }
  }

  claim if shown.fit is :good(free) {
    free.suggestion() is some(plan) and is_fair(db, user_id, shown.farm.id, plan, today, none)
  }
}

// A search lists a match if `plan_for` has a plan, and the planner opens on that plan.
pub proof fn search_keeps_its_word(
  db: State,
  user_id: Str,
  shown: Candidate,
  vacation: Period,
  today: Int,
) {
  require is_rightly_judged(db, user_id, shown, today)

  // What the planner opens on is that vacation, and can be proposed.
  claim if shown.fit is :good(free) and free.plan_for(vacation) is some(plan) {
    plan.at_proposer.period == vacation and is_fair(db, user_id, shown.farm.id, plan, today, none)
  }

  // Nobody to whom it could be proposed is left out.
  claim every plan: Plan {
    if is_fair(db, user_id, shown.farm.id, plan, today, none)
        and plan.at_proposer.period == vacation {
      shown.fit is :good(free) and free.plan_for(vacation) is not none
    }
  }

  // There's no day of it on which whoever is listed would leave the herd unmilked.
  claim if shown.fit is :good(free) and free.plan_for(vacation) is not none {
    db.farms.row(shown.farm.id) is some(helper)
      and db.farms.row(user_id) is some(host)
      and helper.profile.can_run.has(host.profile.parlor)
      and every day in vacation.first..=vacation.last {
        day > today and cover.is_dry(helper, day) and not is_away(db, shown.farm.id, day)
      }
  }
}

// Whether a farmer has agreed to be away on this day, to milk or on vacation.
spec fn is_away(db: State, farmer_id: Str, day: Int) -> Bool {
  any id: Text {
    db.exchanges.row(id) is some(exchange)
      and exchange.side_of(farmer_id) is not none
      and any host: Side { exchange.terms.agreed_visit(host)?.period.has(day) == true }
  }
}

// Every other approved farm, nearest first.
export query candidates(user: User, db: State, now: Now) -> List<Candidate> {
  claim succeeds and every id: Text {
    (any it in result { it.farm.id == id }) == are_approved(db, user.id, id)
  }

  claim if succeeds and dry_periods_are_apart(db) {
    every it in result { is_rightly_judged(db, user.id, it, calendar.today(now)) }
  }

  found = access.other_farm_ids(db, user.id).map(id => assess(db, user.id, id, calendar.today(now)))
  found.sorted_by(it => (it.km, it.farm.profile.name[..]))
}

export query candidate(user: User, db: State, now: Now, id: Text) -> Candidate {
  claim succeeds == are_approved(db, user.id, id)
  claim if succeeds and dry_periods_are_apart(db) {
    result.farm.id == id and is_rightly_judged(db, user.id, result, calendar.today(now))
  }

  assess(db, user.id, id, calendar.today(now))
}

fn assess(db: State, user_id: Str, other_id: Str, today: Day) -> Candidate {
  claim succeeds == are_approved(db, user_id, other_id)
  claim if succeeds { result.farm.id == other_id }
  claim if succeeds and dry_periods_are_apart(db) { is_rightly_judged(db, user_id, result, today) }

  (own, other) = access.pair(db, user_id, other_id)
  free = openings_between(db, user_id, other_id, today)
  fit: Fit = if free.longest_vacation() == 0 {
    :no_dates
  } else if not cover.knows_parlor(own, other) {
    :cannot_run_theirs
  } else if not cover.knows_parlor(other, own) {
    :cannot_run_yours
  } else {
    :good(free)
  }

  Candidate {
    farm: farms.card(db, other_id, other, today),
    km: departments.km_between(own.profile.department, other.profile.department),
    fit,
    open_proposal: db.open_proposal(user_id, other_id),
  }
}

// The days of the caller's agreed visits, whether they're the host or the helper.
export query own_visits(user: User, db: State) -> List<Period> {
  claim succeeds and every period: Period {
    cover.avoids(period, result) == has_no_visit(db, user.id, period, none)
  }

  booked_days(db, user.id, none)
}

// The days that an exchange's visits could be moved to.
export query room_to_move(user: User, db: State, now: Now, id: Text) -> Openings {
  claim if succeeds
      and dry_periods_are_apart(db)
      and db.exchanges.row(id) is some(moving)
      and not moving.terms.schedule.is_payback
      and moving.terms.agreed_schedule()?.has_begun(calendar.today(now)) != true {
    every plan: Plan {
      result.offer(plan)
        == is_fair(db, moving.proposer_id, moving.partner_id, plan, calendar.today(now), some(id))
    }
  }

  // Either farmer is sent those days, whenever there are any.
  claim if db.exchanges.row(id) is some(moving)
      and moving.side_of(user.id) is not none
      and moving.terms.is_open(calendar.today(now)) {
    succeeds or every plan: Plan {
      not is_fair(db, moving.proposer_id, moving.partner_id, plan, calendar.today(now), some(id))
    }
  }

  today = calendar.today(now)
  (exchange, side) = access.open_exchange(db, user.id, id, today)
  (own, other) = access.pair(db, user.id, exchange.farmer(side.other()))

  // A parlor no longer matters once its visit has begun, and an agreed visit always suits its own.
  if exchange.terms.agreed_schedule()?.has_begun(today) != true {
    // In a payback, one of the two milks for nobody.
    only_host = exchange.terms.schedule.as_payback()?.host
    if only_host != side and not cover.knows_parlor(own, other) {
      fail booking.explain(:unknown_parlor, is_host: false)
    }

    if only_host != side.other() and not cover.knows_parlor(other, own) {
      fail booking.explain(:unknown_parlor, is_host: true)
    }
  }

  free = openings_between(db, exchange.proposer_id, exchange.partner_id, today, apart_from: id)
  Openings {
    at_proposer: if_begun(exchange.terms.agreed_visit(:proposer), today) else free.at_proposer,
    at_partner: if_begun(exchange.terms.agreed_visit(:partner), today) else free.at_partner,
  }
}

// The runs of days that one of an exchange's visits could be moved to.
pub fn windows_to_move(
  db: State,
  id: Str,
  exchange: Exchange,
  at: Side,
  today: Day,
) -> List<Period> {
  (proposer_id, partner_id) = (exchange.proposer_id, exchange.partner_id)
  if db.approved_farm(proposer_id) is none or db.approved_farm(partner_id) is none { return [] }
  openings_between(db, proposer_id, partner_id, today, apart_from: id).at(at).windows
}

// A visit that has begun stays as it was, even if its farm is now milked more or less often.
fn if_begun(agreed: Visit?, today: Day) -> Opening? {
  visit = try agreed
  if not visit.has_begun(today) { return none }
  Opening { windows: [visit.period], milkings_per_day: visit.milkings_per_day }
}

// Whether nothing but dates could stand in the way.
spec fn could_trade(db: State, one_id: Str, other_id: Str) -> Bool {
  are_approved(db, one_id, other_id)
    and can_run(db, one_id, other_id)
    and can_run(db, other_id, one_id)
}

spec fn can_run(db: State, helper_id: Str, host_id: Str) -> Bool {
  db.farms.row(helper_id) is some(helper)
    and db.farms.row(host_id) is some(host)
    and helper.profile.can_run.has(host.profile.parlor)
}

pub fn openings_between(
  db: State,
  proposer_id: Str,
  partner_id: Str,
  today: Day,
  apart_from: Text? = none,
) -> Openings {
  // The gaps in these days tell when a farmer is away, so they're only for two approved farms.
  proved require are_approved(db, proposer_id, partner_id)

  claim if dry_periods_are_apart(db) and could_trade(db, proposer_id, partner_id) {
    every plan: Plan {
      result.offer(plan) == is_fair(db, proposer_id, partner_id, plan, today, apart_from)
    }
  }

  // A payback needs just one of the two.
  claim if dry_periods_are_apart(db) and can_run(db, partner_id, proposer_id) {
    every visit: Visit {
      result.at_proposer.offers(visit)
        == can_visit(db, partner_id, proposer_id, visit, today, apart_from)
    }
  }

  (some(proposer), some(partner)) =
    (db.farms.get(proposer_id), db.farms.get(partner_id)) else panic("a farm is never removed")
  booked = booked_days(db, proposer_id, apart_from) + booked_days(db, partner_id, apart_from)
  Openings {
    at_proposer: Opening {
      windows: cover.windows(partner, proposer, booked, today),
      milkings_per_day: proposer.profile.milkings_per_day,
    },
    at_partner: Opening {
      windows: cover.windows(proposer, partner, booked, today),
      milkings_per_day: partner.profile.milkings_per_day,
    },
  }
}

fn booked_days(db: State, farmer_id: Str, apart_from: Text?) -> List<Period> {
  claim every period: Period {
    cover.avoids(period, result) == has_no_visit(db, farmer_id, period, apart_from)
  }

  var booked = List<Period>()
  own = db.exchanges_of(farmer_id)
  for done, (id, exchange) in own {
    invariant every period: Period {
      cover.avoids(period, booked) == every it in own[..done] {
        apart_from == it.0 or it.1.terms.agreed_schedule()?.overlaps(period) != true
      }
    }

    if apart_from != id and exchange.terms.agreed_schedule() is some(agreed) {
      booked.extend(agreed.visits().map(visit => visit.period))
    }
  }

  booked
}
