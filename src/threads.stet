// An exchange's thread has its two farmers' messages, and a record of each step that they took.
import server/backend { Tx, User }
import server/private_rows { Private }
import ../share/plans { Side }
import ../share/terms { MissedCount, Request, Terms }
import ./access
import ./allowance
import ./calendar
import ./notices
import ./state { Entry, Message, State }
import ./thread_rules

pub type Event = state.Event

pub data ShownEntry { is_own: Bool, at: Moment, event: Event, was_replaced: Bool }

// Oldest first.
export query entries(user: User, db: State, id: Text) -> List<ShownEntry> {
  (exchange, side) = access.exchange(db, user.id, id)
  thread = access.thread(db, user, id)
  replaced = replaced_requests(exchange.terms, thread)
  List.filled_by(thread.size, i => ShownEntry {
    is_own: thread[i].by == side,
    at: thread[i].at,
    event: thread[i].event,
    was_replaced: replaced.has(i),
  })
}

// The positions of the requests that were replaced. That isn't saved, so this replays the thread,
// to see what was at stake at each step.
fn replaced_requests(current: Terms, thread: [Entry]) -> Set<Int> {
  var replaced = Set<Int>()

  // The first entry sets its dates.
  var replayed = Terms { status: :proposed, schedule: current.schedule }
  var last_step = 0
  for i, entry in thread {
    if entry.event is :wrote(_) { continue }
    is_answer = entry.event is :accepted | :declined | :withdrew
    if not is_answer and replayed.request_at_stake(calendar.today(entry.at)) is not none {
      replaced.add(last_step)
    }

    replayed = after_entry(replayed, entry)
    last_step = i
  }

  replaced
}

fn after_entry(before: Terms, entry: Entry) -> Terms {
  by = entry.by
  match entry.event {
    :wrote(_) => before
    :asked(wanted) => before.with_request(Request { by, change: before.change_to(wanted) })
    :asked_to_cut(cut, kept) => before.with_request(Request { by, change: :cut(cut, kept) })
    :asked_to_record(visit, milkings) => {
      host: Side = if before.schedule.at_proposer == visit { :proposer } else { :partner }
      before.with_request(Request { by, change: :record(MissedCount { host, milkings }) })
    }
    :accepted => before.after(before.request?.change else panic("only a request is accepted"))
    :declined => before.without_request(:declined)
    :withdrew => before.without_request(:withdrawn)
    :called_off_alone => before.after(:call_off)
    :cut_alone(cut, kept) => before.after(:cut(cut, kept))
  }
}

export mutation write(user: User, edit db: State, edit tx: Tx, id: Text, message: Message) {
  (exchange, side) = access.exchange(db, tx.user_id, id)
  allowance.spend(edit db, tx)
  was_just_told = access.thread(db, user, id).last() is some(previous)
    and previous.by == side
    and tx.now - previous.at < 1h
  add_entry(edit db, edit tx, id, side, :wrote(message))
  if not was_just_told {
    notices.add(edit tx, exchange.farmer(side.other()), :exchange(id))
  }
}

// Records a step that the caller has just taken, and tells their partner.
pub fn record(edit db: State, edit tx: Tx, id: Str, take event: Event) {
  (exchange, side) = access.exchange(db, tx.user_id, id)
  add_entry(edit db, edit tx, id, side, event)
  notices.add(edit tx, exchange.farmer(side.other()), :exchange(id))
}

fn add_entry(edit db: State, edit tx: Tx, id: Str, by: Side, take event: Event) {
  proved require db.exchanges.row(id)?.side_of(tx.user_id) == by

  claim every key: (Text, Text) {
    if db.threads.row(key) is some(entry) and (old db).threads.row(key) is none {
      thread_rules.is_in_own_name(db, key.0, entry, tx.user_id, tx.now)
    }
  }

  db.threads.insert((id, tx.new_id()), Private(id, Entry { by, at: tx.now, event }))
}
