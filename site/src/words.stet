// The wording that several screens share. A fixed sentence goes through `translate`, and one that
// has values in it is a row of its file's `Say` table.
import locale
import messages { translate }
import time { Date }
import ../../share/departments
import ../../share/periods { Period }
import ../../share/profile { Parlor, Profile }

table Say                           | text: Literal? {
  milkings_per_day(count: Int)      | `{count, plural, one {# milking a day} other {# milkings a day}}`
  days(count: Int)                  | `{count, plural, one {# day} other {# days}}`
  goats(count: Int)                 | `{count, plural, one {# goat} other {# goats}}`
  milkings(count: Int)              | `{count, plural, one {# milking} other {# milkings}}`
  missed(count: Int)                | `{count, plural, one {# milking missed} other {# milkings missed}}`
  in_paybacks(count: Int)           | `Paybacks: {count} of these`
  km(count: Int)                    | `About {count} km`
  weekdays(first: Text, last: Text) | `{first} to {last}`
}

Say is translated

pub fn milkings_per_day(count: Int) -> Text { say(:milkings_per_day(count)) }

pub fn days(count: Int) -> Text { say(:days(count)) }
pub fn milkings(count: Int) -> Text { say(:milkings(count)) }
pub fn in_paybacks(count: Int) -> Text { say(:in_paybacks(count)) }
pub fn missed(count: Int) -> Text { say(:missed(count)) }
pub fn goats(count: Int) -> Text { say(:goats(count)) }

pub fn place(farm: Profile) -> Text { "{farm.town}, {departments.with_code(farm.department).name}" }

pub fn distance(km: Int) -> Text {
  if km == 0 { translate("Same department") } else { say(:km(km)) }
}

pub fn period(dates: Period) -> Text {
  (first, last) = (Date.from_day_number(dates.first), Date.from_day_number(dates.last))
  if first == last { return locale.date(first) }
  start = locale.date(first, if first.year == last.year { :month_and_day } else { :medium })
  "{start} – {locale.date(last)}"
}

pub fn weekdays(dates: Period) -> Text {
  first = locale.date(Date.from_day_number(dates.first), :weekday)
  last = locale.date(Date.from_day_number(dates.last), :weekday)
  if dates.days() == 1 { first } else { say(:weekdays(first, last)) }
}

pub fn parlor(kind: Parlor) -> Text {
  match kind {
    :by_hand => translate("Hand milking")
    :bucket => translate("Bucket milker")
    :parallel => translate("Parallel parlor")
    :herringbone => translate("Herringbone parlor")
    :tunnel => translate("Tunnel parlor")
    :rotary => translate("Rotary parlor")
  }
}
