// The dates on which a farmer's herd rests.
import calls
import time { Date }
import server/backend { Tx }
import ../share/periods { Day, Period }
import ./access
import ./calendar
import ./commitments
import ./state { Farm, State }

const max_days = 366
const max_days_ahead = 731
const max_unfinished = 12

export mutation add(edit db: State, edit tx: Tx, first: Date, last: Date) {
  (farm, today) = (access.own_farm(db, tx.user_id), calendar.today(tx.now))
  dry_periods = with_dates(farm.dry_periods, first, last, today)
  commitments.save_farm(edit db, tx.user_id, Farm { ..farm, dry_periods }, today)
}

// A period is known by its dates, so a screen that's out of date can't change the wrong one.
export mutation change(edit db: State, edit tx: Tx, period: Period, first: Date, last: Date) {
  (farm, today) = (access.own_farm(db, tx.user_id), calendar.today(tx.now))
  dry_periods = with_dates(all_but(farm.dry_periods, period), first, last, today)
  together = with_old_and_new(farm.dry_periods, period, first, last, today)
  commitments.save_farm(
    edit db,
    tx.user_id,
    Farm { ..farm, dry_periods },
    today,
    together: together,
  )
}

export mutation remove(edit db: State, edit tx: Tx, period: Period) {
  (farm, today) = (access.own_farm(db, tx.user_id), calendar.today(tx.now))
  dry_periods = all_but(farm.dry_periods, period)
  commitments.save_farm(edit db, tx.user_id, Farm { ..farm, dry_periods }, today)
}

fn all_but(saved: [Period], period: Period) -> List<Period> {
  if not saved.has(period) {
    fail calls.invalid("That dry period has been changed or removed since you saw it.")
  }

  saved.filter(other => other != period)
}

// What the farmer would have if they kept a period's old days beside its new ones, or none if that
// would go over a limit.
fn with_old_and_new(
  saved: [Period],
  period: Period,
  first: Date,
  last: Date,
  today: Day,
) -> List<Period>? {
  wanted = try periods.between_dates(first, last)
  {
    if not wanted.touches(period) { return with_dates(saved, first, last, today) }
    (from, to) = (Date.from_day_number(period.first), Date.from_day_number(period.last))
    with_dates(all_but(saved, period), min(from, first), max(to, last), today)
  } catch _ {
    none
  }
}

// Those that are over are dropped. The farmer can't see them, so they mustn't get in the way.
fn with_dates(saved: [Period], first: Date, last: Date, today: Day) -> List<Period> {
  claim if succeeds {
    every kept in saved { kept.last < today or result.has(kept) }
  }

  others = periods.unfinished(saved, today)
  period = periods.between_dates(first, last)
    else fail calls.invalid("The last day can't be before the first.")
  if period.last < today { fail calls.invalid("That dry period is already over.") }
  if period.days() > max_days {
    fail calls.invalid("A dry period can't be longer than a year.")
  }

  if period.last > today + max_days_ahead {
    fail calls.invalid("Enter dates within the next two years.")
  }

  if others.any(other => other.touches(period)) {
    fail calls.invalid("That runs into another of your dry periods. Change that one instead.")
  }

  if others.size >= max_unfinished {
    fail calls.invalid("You can't have more than twelve dry periods to come.")
  }

  (others + [period]).sorted_by(it => it.first)
}
