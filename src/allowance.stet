// How much one farmer may send in a day. What they send is kept for good, and is mailed to someone
// who may not want it. Answers aren't counted, since each closes a request that was.
import calls
import server/backend { Tx }
import ./calendar
import ./state { State, Tally }

const max_per_day = 100

// Counts a proposal, a request or a message, or else refuses it, which undoes the whole change.
pub fn spend(edit db: State, tx: Tx) {
  day = calendar.today(tx.now)
  sent = if db.tallies.get(tx.user_id) is some(tally) and tally.day == day {
    tally.count
  } else {
    0
  }

  if sent >= max_per_day {
    fail calls.invalid("You've sent 100 requests and messages today. You can send more tomorrow.")
  }

  db.tallies.put(tx.user_id, Tally { day, count: sent + 1 })
}
