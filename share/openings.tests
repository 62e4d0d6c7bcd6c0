// Windows of these lengths, a hundred days apart.
fn opening(lengths: [Int], milkings_per_day: MilkingsPerDay) -> Opening {
  windows =
    List.filled_by(lengths.size, i => Period { first: i * 100 + 1, last: i * 100 + lengths[i] })
  Opening { windows, milkings_per_day }
}

fn longest_with(
  own: [Int],
  own_milkings: MilkingsPerDay,
  theirs: [Int],
  their_milkings: MilkingsPerDay,
) -> Int {
  Openings {
    at_proposer: opening(own, own_milkings),
    at_partner: opening(theirs, their_milkings),
  }.longest_vacation()
}

test "the longest vacation fits in one window, and is paid back in one" {
  expect longest_with([3, 9, 4], 2, [20], 2) == 9
  expect longest_with([20], 2, [3, 5, 4], 2) == 5
  expect longest_with([], 2, [20], 2) == 0 and longest_with([20], 2, [], 2) == 0
}

test "the longest vacation makes use of the remainder" {
  expect longest_with([20], 1, [3], 2) == 7
  expect longest_with([20], 2, [3], 3) == 5
}

test "with a single day each, only the farmer who milks less may be able to propose" {
  expect longest_with([1], 1, [1], 3) == 1
  expect longest_with([1], 3, [1], 1) == 0
}

test "the suggestion is a week, and each visit is in the middle of its longest window" {
  plan = Openings { at_proposer: opening([8, 11], 2), at_partner: opening([9, 6], 3) }.suggestion()
  expect plan?.at_proposer.period == Period { first: 103, last: 109 }
  expect plan?.at_partner.period == Period { first: 3, last: 7 }
}

fn return_visit_for(free: Openings, first: periods.Day, last: periods.Day) -> Period? {
  plan = try free.plan_for(Period { first, last })
  expect plan.at_proposer.period == Period { first, last }
  plan.at_partner.period
}

test "a chosen vacation has to fit in one window, which needn't be the longest" {
  free = Openings { at_proposer: opening([6, 11], 2), at_partner: opening([3, 10], 3) }
  expect return_visit_for(free, 1, 6) == Period { first: 104, last: 107 }
  expect return_visit_for(free, 111, 111) == Period { first: 105, last: 105 }
  for (first, last) in [(0, 3), (4, 7), (6, 101), (50, 50)] {
    expect return_visit_for(free, first, last) is none
  }
}

test "a chosen vacation has no plan unless it can be paid back in one window" {
  free = Openings { at_proposer: opening([20], 2), at_partner: opening([2, 3], 3) }
  expect return_visit_for(free, 1, 5) == Period { first: 101, last: 103 }
  expect return_visit_for(free, 1, 6) is none
  expect return_visit_for(Openings { ..free, at_partner: opening([], 3) }, 1, 1) is none
}
