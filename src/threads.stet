// An exchange's thread has its two farmers' messages, and a record of each step that they took.
import server/backend { Tx, User }
import server/private_rows { Private }
import ../share/plans { Side }
import ./access
import ./allowance
import ./notices
import ./state { Entry, Message, State }
import ./thread_rules

pub type Event = state.Event

pub data ShownEntry { is_own: Bool, at: Moment, event: Event }

// Oldest first.
export query entries(user: User, db: State, id: Text) -> List<ShownEntry> {
  (_, side) = access.exchange(db, user.id, id)
  access.thread(db, user, id)
    .map(entry => ShownEntry { is_own: entry.by == side, at: entry.at, event: entry.event })
}

export mutation write(user: User, edit db: State, edit tx: Tx, id: Text, message: Message) {
  (exchange, side) = access.exchange(db, tx.user_id, id)
  allowance.spend(edit db, tx)
  was_just_told = access.thread(db, user, id).last() is some(previous)
    and previous.by == side
    and tx.now - previous.at < 1h
  add_entry(edit db, edit tx, id, side, :wrote(message))
  if not was_just_told {
    notices.add(edit tx, exchange.farmer(side.other()), :exchange(id))
  }
}

// Records a step that the caller has just taken, and tells their partner.
pub fn record(edit db: State, edit tx: Tx, id: Str, take event: Event) {
  (exchange, side) = access.exchange(db, tx.user_id, id)
  add_entry(edit db, edit tx, id, side, event)
  notices.add(edit tx, exchange.farmer(side.other()), :exchange(id))
}

fn add_entry(edit db: State, edit tx: Tx, id: Str, by: Side, take event: Event) {
  proved require db.exchanges.row(id)?.side_of(tx.user_id) == by

  claim every key: (Text, Text) {
    if db.threads.row(key) is some(entry) and (old db).threads.row(key) is none {
      thread_rules.is_in_own_name(db, key.0, entry, tx.user_id, tx.now)
    }
  }

  db.threads.insert((id, tx.new_id()), Private(id, Entry { by, at: tx.now, event }))
}
