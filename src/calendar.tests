import time
import ./fixtures { day }

fn today_at(moment: Str) -> Day { today(time.parse(moment) else panic("not a time")) }

test "the day changes at midnight in Paris, in winter and in summer" {
  expect today_at("2027-01-08T22:59:59Z") == day("01-08")
  expect today_at("2027-01-08T23:00:00Z") == day("01-09")
  expect today_at("2027-07-08T21:59:59Z") == day("07-08")
  expect today_at("2027-07-08T22:00:00Z") == day("07-09")
}
