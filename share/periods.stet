// Runs of whole days. A day is kept as a number, so that rules about dates are plain arithmetic.
import time { Date }

pub type Day = time.DayNumber

// Both the first day and the last are part of the period.
pub data Period { first: Day, last: Day }
  where first <= last, "The last day can't be before the first."

// Returns none if the days are in the wrong order, or aren't in the calendar.
pub fn between(first: Int, last: Int) -> Period? {
  if first > last { return none }
  Period { first: try Day.of(first), last: try Day.of(last) }
}

pub fn between_dates(first: Date, last: Date) -> Period? {
  between(first.day_number(), last.day_number())
}

pub fn unfinished(all: [Period], today: Day) -> List<Period> {
  all.filter(period => period.last >= today)
}

pub fn Period.days(self) -> Int { @last - @first + 1 }
pub fn Period.has(self, day: Int) -> Bool { @first <= day <= @last }

pub fn Period.contains(self, other: Period) -> Bool {
  @first <= other.first and other.last <= @last
}

pub fn Period.overlaps(self, other: Period) -> Bool {
  claim result == (@has(other.first) or other.has(@first))

  @first <= other.last and other.first <= @last
}

// Whether the two overlap, or follow each other with no day in between.
pub fn Period.touches(self, other: Period) -> Bool {
  @first <= other.last + 1 and other.first <= @last + 1
}

// The days that are left once `other`'s are taken out, which make up to two periods.
pub fn Period.without(self, other: Period) -> List<Period> {
  claim every period: Period {
    (any part in result { part.contains(period) })
      == (@contains(period) and not period.overlaps(other))
  }

  earlier = between(@first, min(@last, other.first - 1))
  later = between(max(@first, other.last + 1), @last)
  [earlier, later].filter_map(part => part)
}
