// The dates on which a farmer's herd rests.
import calls { CallError }
import time { Date }
import server/backend { Tx }
import ../share/periods { Day, Period }
import ./access
import ./calendar
import ./commitments
import ./state { Farm, State }

const max_days = 366
const max_days_ahead = 731
const max_unfinished = 12

export mutation add(edit db: State, edit tx: Tx, first: Date, last: Date) {
  (farm, today) = (access.own_farm(db, tx.user_id), calendar.today(tx.now))
  dry_periods = with_dates(farm.dry_periods, first, last, today)
  commitments.save_farm(edit db, tx.user_id, Farm { ..farm, dry_periods }, today)
}

// A period is known by its dates, so a screen that's out of date can't change the wrong one.
export mutation change(edit db: State, edit tx: Tx, period: Period, first: Date, last: Date) {
  (farm, today) = (access.own_farm(db, tx.user_id), calendar.today(tx.now))
  dry_periods = with_dates(all_but(farm.dry_periods, period), first, last, today)
  commitments.save_farm(edit db, tx.user_id, Farm { ..farm, dry_periods }, today)
}

export mutation remove(edit db: State, edit tx: Tx, period: Period) {
  (farm, today) = (access.own_farm(db, tx.user_id), calendar.today(tx.now))
  dry_periods = all_but(farm.dry_periods, period)
  commitments.save_farm(edit db, tx.user_id, Farm { ..farm, dry_periods }, today)
}

fn all_but(saved: [Period], period: Period) -> List<Period> {
  if not saved.has(period) {
    fail calls.invalid("That dry period has been changed or removed since you saw it.")
  }

  saved.filter(other => other != period)
}

// Those that are over are dropped. The farmer can't see them, so they mustn't get in the way.
fn with_dates(saved: [Period], first: Date, last: Date, today: Day) -> List<Period> {
  claim if succeeds {
    every kept in saved { kept.last < today or result.has(kept) }
  }

  others = periods.unfinished(saved, today)
  period = periods.between_dates(first, last)
    else fail calls.invalid("The last day can't be before the first.")
  if refusal(others, period, today) is some(found) { fail found }
  in_order(others, period)
}

// Returns why a farm can't have this dry period beside the others that haven't ended.
pub fn refusal(others: [Period], period: Period, today: Day) -> CallError? {
  if period.last < today { return calls.invalid("That dry period is already over.") }
  if period.days() > max_days {
    return calls.invalid("A dry period can't be longer than a year.")
  }

  if period.last > today + max_days_ahead {
    return calls.invalid("Enter dates within the next two years.")
  }

  if others.any(other => other.touches(period)) {
    return calls.invalid("That runs into another of your dry periods. Change that one instead.")
  }

  if others.size >= max_unfinished {
    return calls.invalid("You can't have more than twelve dry periods to come.")
  }

  none
}

pub fn in_order(others: [Period], added: Period) -> List<Period> {
  (others + [added]).sorted_by(it => it.first)
}
