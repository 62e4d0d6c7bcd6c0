// Compares what a search says with a plain model that goes one day at a time.
import test_tabs { css }
import time { Date }
import server/scenarios
import ../share/periods { Period }
import ./fixtures {
  add_dry, agreed, ann_and_bo, approved_farmer, ask_for, period, plan_of, play, proposed, say_yes,
  summer_plan_of, summer_profile, winter_farmer,
}

with scenarios, test_tabs

// Ann's own dates, earliest first, with how the page writes them.
fn own_visits() -> List<(Period, Text)> {
  [
    (period("07-10", "07-16"), "Jul 10 – Jul 16, 2027"),
    (period("08-10", "08-12"), "Aug 10 – Aug 12, 2027"),
    (period("10-05", "10-07"), "Oct 5 – Oct 7, 2027"),
    (period("11-08", "11-12"), "Nov 8 – Nov 12, 2027"),
    (period("12-01", "12-02"), "Dec 1 – Dec 2, 2027"),
    (period("12-20", "12-21"), "Dec 20 – Dec 21, 2027"),
  ]
}

fn own_dry_periods() -> List<(Period, Text)> {
  [
    (period("04-01", "04-10"), "Apr 1 – Apr 10, 2027"),
    (period("05-01", "05-02"), "May 1 – May 2, 2027"),
    (period("11-01", "12-31"), "Nov 1 – Dec 31, 2027"),
  ]
}

// `room` is the longest run of days on which Ann could pay them back.
data Helper { dry: Period, busy: Period?, room: Int }

fn expected(vacation: Period) -> List<Text> {
  days = List.filled_by(vacation.days(), i => vacation.first + i)
  for (kind, own) in [("agreed visit", own_visits()), ("dry period", own_dry_periods())] {
    for (taken, dates) in own {
      if days.any(day => taken.has(day)) { return ["Your own {kind} is in the way: {dates}."] }
    }
  }

  helpers = [
    Helper { dry: period("07-01", "08-31"), busy: period("08-28", "08-29"), room: 18 },
    Helper { dry: period("08-13", "11-15"), busy: none, room: 17 },
  ]

  free = helpers.filter(it => days.all(day => it.dry.has(day) and it.busy?.has(day) != true))
  listed = free.count(it => (2 * days.size + 1) / 3 <= it.room)
  if free.is_empty() { return ["No match can come on those days."] }
  if listed > 0 { return ["{listed} of 2 matches"] }
  ["1 match is free then, but there's no room for a return visit that long. Try fewer days."]
}

test "a search blames the matches only if none is free and the farmer's own dates are clear" {
  set_time_limit(5m)
  play(() => {
    (ann, bo) = ann_and_bo()
    cy = approved_farmer("cy", summer_profile("cy"), "08-13", "11-15")
    add_dry(ann, "05-01", "05-02")
    add_dry(ann, "04-01", "04-10")

    // Her visits are agreed out of order, and one was her partner's idea.
    _ = agreed(cy, ann, summer_plan_of("12-20", "12-21", "10-05"))
    _ = agreed(ann, bo, plan_of("08-10", "08-12", "12-01"))
    _ = agreed(ann, bo)

    // None of these is a visit of hers.
    called_off = agreed(ann, bo, plan_of("07-25", "07-27", "11-20"))
    ask_for(ann, called_off, none)
    say_yes(bo, called_off)
    _ = proposed(ann, bo, plan_of("08-20", "08-22", "11-20"))
    _ = agreed(winter_farmer("di"), bo, plan_of("08-28", "08-29", "11-01"))

    // The days on both sides of each edge.
    edges = [
      "03-31", "04-01", "04-10", "04-11", "05-02", "07-09", "07-10", "07-16", "07-17", "07-26",
      "08-09", "08-13", "08-21", "08-28", "09-07", "09-08", "10-04", "10-05", "10-08", "10-31",
      "11-01", "11-07", "11-12", "11-13", "12-31", "2028-01-01",
    ]

    tab = ann.open_tab("/partners")
    for i, first in edges {
      for last in edges[i..] {
        vacation = period(first, last)
        tab.type("First day", "{Date.from_day_number(vacation.first)}")
        tab.type("Last day", "{Date.from_day_number(vacation.last)}")
        expect (first, last, tab.texts(css("[role=search] [role=status] p")))
          == (first, last, expected(vacation))
      }
    }
  })
}
