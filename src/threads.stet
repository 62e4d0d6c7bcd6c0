// An exchange's thread has its two farmers' messages, and a record of each step that they took.
import server/backend { Tx, User }
import server/private_rows { Private }
import ../share/plans { Side }
import ./access
import ./state { Entry, Message, State }

pub type Event = state.Event

pub data ShownEntry { is_own: Bool, at: Moment, event: Event }

// Oldest first.
export query entries(user: User, db: State, id: Text) -> List<ShownEntry> {
  (_, side) = access.exchange(db, user.id, id)
  access.thread(db, user, id)
    .map(entry => ShownEntry { is_own: entry.by == side, at: entry.at, event: entry.event })
}

export mutation write(edit db: State, edit tx: Tx, id: Text, message: Message) {
  (_, side) = access.exchange(db, tx.user_id, id)
  record(edit db, edit tx, id, side, :wrote(message))
}

pub fn record(edit db: State, edit tx: Tx, id: Str, by: Side, take event: Event) {
  db.threads.insert((id, tx.new_id()), Private(id, Entry { by, at: tx.now, event }))
}
