// What two farmers have to be able to agree to, taken from the rules in NOTES.md: dates, paybacks,
// cuts and counts of missed milkings. Both what's offered and what's allowed are proved against
// this, so they can't drift apart.
import ../share/periods { Period }
import ../share/plans { Payback, Plan, Visit }
import ../share/schedules { Cut, Schedule }
import ../share/terms { MissedCount, Terms }
import ./cover
import ./guarantees { has_a_day_in, takes_part }
import ./state { Exchange, State }
import ./true_debts { is_within_debt }

// `replacing` is the exchange, if any, whose own days don't count as taken.
pub spec fn is_fair(
  db: State,
  proposer_id: Str,
  partner_id: Str,
  plan: Plan,
  today: Int,
  replacing: Text?,
) -> Bool {
  can_visit(db, partner_id, proposer_id, plan.at_proposer, today, replacing)
    and can_visit(db, proposer_id, partner_id, plan.at_partner, today, replacing)
}

pub spec fn is_fair_payback(
  db: State,
  helper_id: Str,
  host_id: Str,
  visit: Visit,
  today: Int,
  replacing: Text?,
) -> Bool {
  can_visit(db, helper_id, host_id, visit, today, replacing)
    and is_within_debt(db, helper_id, host_id, visit, today)
}

// Whether an exchange is a proposal, and these dates are fair for the kind that it is.
pub spec fn is_fair_proposal(
  db: State,
  exchange: Exchange,
  dates: Schedule,
  today: Int,
  replacing: Text?,
) -> Bool {
  exchange.terms.status == :proposed
    and if exchange.terms.schedule.is_payback {
      not dates.is_cut
        and dates.as_payback() is some(Payback { host, visit })
        and is_fair_payback(
          db,
          exchange.farmer(host.other()),
          exchange.farmer(host),
          visit,
          today,
          replacing,
        )
    } else {
      dates.as_plan() is some(plan)
        and is_fair(db, exchange.proposer_id, exchange.partner_id, plan, today, replacing)
    }
}

// Whether these are two farms, and both are approved.
pub spec fn are_approved(db: State, one_id: Str, other_id: Str) -> Bool {
  one_id != other_id
    and db.farms.row(one_id)?.review == :approved
    and db.farms.row(other_id)?.review == :approved
}

pub spec fn can_visit(
  db: State,
  helper_id: Str,
  host_id: Str,
  visit: Visit,
  today: Int,
  replacing: Text?,
) -> Bool {
  are_approved(db, helper_id, host_id)
    and db.farms.row(helper_id) is some(helper)
    and db.farms.row(host_id) is some(host)
    and cover.is_sound(helper, host, visit)
    and visit.period.first > today
    and has_no_visit(db, helper_id, visit.period, replacing)
    and has_no_visit(db, host_id, visit.period, replacing)
}

pub spec fn has_no_visit(db: State, farmer_id: Str, period: Period, replacing: Text?) -> Bool {
  every id: Text {
    if replacing != id
        and db.exchanges.row(id) is some(exchange)
        and exchange.terms.status == :agreed
        and takes_part(exchange, farmer_id) {
      not has_a_day_in(exchange.terms.schedule, period)
    }
  }
}

pub spec fn are_negotiating(db: State, one_id: Str, other_id: Str) -> Bool {
  any id: Text {
    db.exchanges.row(id) is some(exchange)
      and exchange.terms.status == :proposed
      and takes_part(exchange, one_id)
      and takes_part(exchange, other_id)
  }
}

// Whether `wanted` is what's left of an agreed exchange after a cut that's allowed today.
pub spec fn is_fair_cut(terms: Terms, wanted: Schedule?, today: Int) -> Bool {
  terms.status == :agreed and wanted is not none and any cut: Cut {
    terms.schedule.after(cut) == wanted and match cut {
      :end_on(host, last) => terms.schedule.milkings_on(host, today) > 0 and today <= last
      :drop(host) => terms.schedule.at(host.other()) is some(begun)
        and terms.schedule.at(host) is some(dropped)
        and begun.period.first <= today < dropped.period.first
    }
  }
}

// Whether this is a new number of missed milkings, for an agreed visit that has ended and had them.
pub spec fn is_fair_count(terms: Terms, count: MissedCount, today: Int) -> Bool {
  terms.agreed_visit(count.host) is some(visit)
    and visit.period.last < today
    and count.milkings <= visit.milkings()
    and count.milkings != terms.missed.at(count.host)
}
