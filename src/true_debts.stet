// What a debt is, taken from the rules in NOTES.md and added up over all the saved rows. The code
// only walks one farmer's exchanges, and is proved against this.
import ../share/plans { Visit }
import ./state { Exchange, State }

// How many more milkings a farmer has given another than they've had from them.
pub spec fn truly_owed(db: State, farmer_id: Str, by: Str, today: Int) -> Int {
  db.exchanges.entries().sum(row => difference(row.1, farmer_id, by, today))
}

pub spec fn difference(exchange: Exchange, farmer_id: Str, by: Str, today: Int) -> Int {
  given(exchange, farmer_id, by, today) - given(exchange, by, farmer_id, today)
}

spec fn given(exchange: Exchange, helper_id: Str, host_id: Str, today: Int) -> Int {
  Exchange { proposer_id, partner_id, terms } = exchange
  is_completed =
    is_past(terms.schedule.at_proposer, today) and is_past(terms.schedule.at_partner, today)
  if terms.status != :agreed or not (is_completed or terms.schedule.is_payback) { return 0 }
  if proposer_id == host_id and partner_id == helper_id {
    planned(terms.schedule.at_proposer) - terms.missed.at_proposer
  } else if partner_id == host_id and proposer_id == helper_id {
    planned(terms.schedule.at_partner) - terms.missed.at_partner
  } else {
    0
  }
}

spec fn is_past(kept: Visit?, today: Int) -> Bool {
  visit = kept else return true
  visit.period.last < today
}

spec fn planned(kept: Visit?) -> Int {
  visit = kept else return 0
  (visit.period.last - visit.period.first + 1) * visit.milkings_per_day
}

// Whether the helper owes the host, and even the visit's last day brings that debt closer to zero.
pub spec fn is_within_debt(
  db: State,
  helper_id: Str,
  host_id: Str,
  visit: Visit,
  today: Int,
) -> Bool {
  owed = truly_owed(db, host_id, helper_id, today)
  left = owed - planned(visit)
  day_before = left + visit.milkings_per_day
  owed > 0 and max(left, -left) < max(day_before, -day_before)
}

pub proof fn both_see_the_same(db: State, one_id: Str, other_id: Str, today: Int) {
  claim truly_owed(db, one_id, other_id, today) == -truly_owed(db, other_id, one_id, today)
}

pub spec fn has_no_id_twice(rows: [(Text, Exchange)]) -> Bool {
  every i in 0..rows.size {
    every j in 0..i { rows[j].0 != rows[i].0 }
  }
}

// Leaving out rows that add nothing changes no sum, whatever order the rest are in.
pub proof fn adds_up_alike(
  some_rows: [(Text, Exchange)],
  all_rows: [(Text, Exchange)],
  amount: fn((Text, Exchange)) -> Int,
) {
  require has_no_id_twice(some_rows), has_no_id_twice(all_rows)
  require every row in some_rows {
    any other in all_rows { identical(other, row) }
  }

  require every row in all_rows {
    amount(row) == 0 or any other in some_rows { identical(other, row) }
  }

  claim some_rows.sum(amount) == all_rows.sum(amount)

  if all_rows.size > 0 {
    (rest, last) = (all_rows[..all_rows.size - 1], all_rows[all_rows.size - 1])
    if some_rows.find_where(row => identical(row, last)) is some(at) {
      // Taking the same row out of both lists takes the same amount off both sums.
      sum_without(some_rows, at, amount)
      adds_up_alike(some_rows.without(at), rest, amount)
    } else {
      adds_up_alike(some_rows, rest, amount)
    }
  }
}
