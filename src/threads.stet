// An exchange's thread has its two farmers' messages, and a record of each step that they took.
import server/backend { Tx, User }
import server/private_rows { Private }
import ../share/plans { Side }
import ../share/schedules { Schedule }
import ./access
import ./allowance
import ./calendar
import ./notices
import ./state { Entry, Message, State }
import ./thread_rules

pub type Event = state.Event

pub data ShownEntry { is_own: Bool, at: Moment, event: Event, was_replaced: Bool }

// Oldest first.
export query entries(user: User, db: State, id: Text) -> List<ShownEntry> {
  (_, side) = access.exchange(db, user.id, id)
  thread = access.thread(db, user, id)
  replaced = replaced_requests(thread)
  List.filled_by(thread.size, i => ShownEntry {
    is_own: thread[i].by == side,
    at: thread[i].at,
    event: thread[i].event,
    was_replaced: replaced.has(i),
  })
}

// The positions of the requests that were still open, on an agreed exchange, when the next step
// did something other than answer them.
fn replaced_requests(thread: [Entry]) -> Set<Int> {
  var replaced = Set<Int>()
  var agreed: Schedule? = none
  var unanswered: Int? = none
  for i, entry in thread {
    if entry.event is :wrote(_) { continue }
    if unanswered.take() is some(at) {
      request = thread[at].event
      if entry.event is :accepted | :declined | :withdrew {
        if entry.event is :accepted and request is :asked(some(plan)) | :asked_to_cut(_, plan) {
          agreed = plan
        }

        continue
      }

      // Only a count of missed milkings stays open once the exchange is over.
      if agreed is some(plan)
          and (request is :asked_to_record(_, _) or not plan.is_over(calendar.today(entry.at))) {
        replaced.add(at)
      }
    }

    match entry.event {
      :asked(_) | :asked_to_cut(_, _) | :asked_to_record(_, _) => unanswered = i
      :cut_alone(_, kept) => agreed = kept
      :called_off_alone | :accepted | :declined | :withdrew | :wrote(_) => {}
    }
  }

  replaced
}

export mutation write(user: User, edit db: State, edit tx: Tx, id: Text, message: Message) {
  (exchange, side) = access.exchange(db, tx.user_id, id)
  allowance.spend(edit db, tx)
  was_just_told = access.thread(db, user, id).last() is some(previous)
    and previous.by == side
    and tx.now - previous.at < 1h
  add_entry(edit db, edit tx, id, side, :wrote(message))
  if not was_just_told {
    notices.add(edit tx, exchange.farmer(side.other()), :exchange(id))
  }
}

// Records a step that the caller has just taken, and tells their partner.
pub fn record(edit db: State, edit tx: Tx, id: Str, take event: Event) {
  (exchange, side) = access.exchange(db, tx.user_id, id)
  add_entry(edit db, edit tx, id, side, event)
  notices.add(edit tx, exchange.farmer(side.other()), :exchange(id))
}

fn add_entry(edit db: State, edit tx: Tx, id: Str, by: Side, take event: Event) {
  proved require db.exchanges.row(id)?.side_of(tx.user_id) == by

  claim every key: (Text, Text) {
    if db.threads.row(key) is some(entry) and (old db).threads.row(key) is none {
      thread_rules.is_in_own_name(db, key.0, entry, tx.user_id, tx.now)
    }
  }

  db.threads.insert((id, tx.new_id()), Private(id, Entry { by, at: tx.now, event }))
}
