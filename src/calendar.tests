import time
import ../share/periods { Period }

// Scenes start on March 1, 2027, so a date in that year can be just "07-14".
pub fn date(text: Str) -> time.Date {
  time.Date.parse(text) else time.Date.parse("2027-{text}") else panic("not a date")
}

pub fn day(text: Str) -> Day { date(text).day_number() }
pub fn period(first: Str, last: Str) -> Period { Period { first: day(first), last: day(last) } }

pub const until_just_before_midnight = 13h + 55m  // in Paris, from a scene's start

fn today_at(moment: Str) -> Day { today(time.parse(moment) else panic("not a time")) }

test "the day changes at midnight in Paris, in winter and in summer" {
  expect today_at("2027-01-08T22:59:59Z") == day("01-08")
  expect today_at("2027-01-08T23:00:00Z") == day("01-09")
  expect today_at("2027-07-08T21:59:59Z") == day("07-08")
  expect today_at("2027-07-08T22:00:00Z") == day("07-09")
}
