// Finds the farmers who can each cover for the other.
import server/backend { Now, User }
import ../share/departments
import ../share/openings { Opening, Openings }
import ../share/periods { Day, Period }
import ../share/plans { Visit }
import ./access
import ./calendar
import ./cover
import ./farms { FarmCard }
import ./state { State }

pub type Fit = good(Openings) | cannot_run_theirs | cannot_run_yours | no_dates

// Another farm, as a partner for the reader's.
pub data Candidate { farm: FarmCard, km: Int, fit: Fit, open_proposal: Text? }

// Every other approved farm, nearest first.
export query candidates(user: User, db: State, now: Now) -> List<Candidate> {
  found = access.other_farm_ids(db, user.id).map(id => assess(db, user.id, id, calendar.today(now)))
  found.sorted_by(it => (it.km, it.farm.profile.name[..]))
}

export query candidate(user: User, db: State, now: Now, id: Text) -> Candidate {
  assess(db, user.id, id, calendar.today(now))
}

fn assess(db: State, user_id: Str, other_id: Str, today: Day) -> Candidate {
  (own, other) = access.pair(db, user_id, other_id)
  free = openings_between(db, user_id, other_id, today)
  fit: Fit = if free.longest_vacation() == 0 {
    :no_dates
  } else if not cover.knows_parlor(own, other) {
    :cannot_run_theirs
  } else if not cover.knows_parlor(other, own) {
    :cannot_run_yours
  } else {
    :good(free)
  }

  Candidate {
    farm: farms.card(db, other_id, other, today),
    km: departments.km_between(own.profile.department, other.profile.department),
    fit,
    open_proposal: db.open_proposal(user_id, other_id),
  }
}

// The days that an exchange's visits could be moved to.
export query room_to_move(user: User, db: State, now: Now, id: Text) -> Openings {
  today = calendar.today(now)
  (exchange, _) = access.open_exchange(db, user.id, id, today)
  free = openings_between(db, exchange.proposer_id, exchange.partner_id, today, apart_from: id)
  Openings {
    at_proposer: if_begun(exchange.terms.agreed_visit(:proposer), today) else free.at_proposer,
    at_partner: if_begun(exchange.terms.agreed_visit(:partner), today) else free.at_partner,
  }
}

// A visit that has begun stays as it was, even if its farm is now milked more or less often.
fn if_begun(agreed: Visit?, today: Day) -> Opening? {
  visit = try agreed
  if not visit.has_begun(today) { return none }
  Opening { windows: [visit.period], milkings_per_day: visit.milkings_per_day }
}

fn openings_between(
  db: State,
  proposer_id: Str,
  partner_id: Str,
  today: Day,
  apart_from: Str = "",
) -> Openings {
  (some(proposer), some(partner)) =
    (db.farms.get(proposer_id), db.farms.get(partner_id)) else panic("a farm is never removed")
  booked = booked_days(db, proposer_id, apart_from) + booked_days(db, partner_id, apart_from)
  Openings {
    at_proposer: Opening {
      windows: cover.windows(partner, proposer, booked, today),
      milkings_per_day: proposer.profile.milkings_per_day,
    },
    at_partner: Opening {
      windows: cover.windows(proposer, partner, booked, today),
      milkings_per_day: partner.profile.milkings_per_day,
    },
  }
}

fn booked_days(db: State, farmer_id: Str, apart_from: Str) -> List<Period> {
  var booked = List<Period>()
  for (id, exchange) in db.exchanges_of(farmer_id) {
    if id != apart_from and exchange.terms.agreed_plan() is some(plan) {
      booked.extend([plan.at_proposer.period, plan.at_partner.period])
    }
  }

  booked
}
