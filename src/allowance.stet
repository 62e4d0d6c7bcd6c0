// How much one farmer may send in a day. What they send is kept for good, and is mailed to someone
// who may not want it. Answers aren't counted, since each closes a request that was.
import calls
import server/backend { Tx }
import ./calendar
import ./state { State, DailyCount }

const max_per_day = 100

// Counts a proposal, a request or a message, or else refuses it, which undoes the whole change.
pub fn spend(edit db: State, tx: Tx) {
  day = calendar.today(tx.now)
  sent = if db.daily_counts.get(tx.user_id) is some(latest) and latest.day == day {
    latest.count
  } else {
    0
  }

  if sent >= max_per_day {
    fail calls.invalid("You've sent 100 requests and messages today. You can send more tomorrow.")
  }

  db.daily_counts.put(tx.user_id, DailyCount { day, count: sent + 1 })
}
