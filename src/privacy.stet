// Proves that the queries which show handover notes give nothing away. Nothing calls this code.
import server/backend { Now, User }
import server/private_rows { Private }
import ../share/handover { Handover }
import ./calendar
import ./handovers
import ./state { FarmSecrets, State }

type Outcome<T, E> = replied(T) | refused(E)

fn outcome<T, E>(ask: fn() -> T fails E) -> Outcome<T, E> {
  :replied(ask() catch refusal { return :refused(refusal) })
}

// Writing a farmer's notes changes neither reply to another user, unless the exchange that they ask
// about is between the two of them, is agreed, and has a day left.
pub fn notes_change_no_reply(
  user: User,
  edit db: State,
  now: Now,
  exchange_id: Text,
  farmer_id: Text,
  handover: Handover,
) -> ProofOnly<Bool> fails nothing {
  claim result

  is_partner = db.exchanges.get(exchange_id) is some(exchange)
    and exchange.side_of(user.id) is not none
    and exchange.side_of(farmer_id) is not none
    and exchange.terms.agreed_schedule() is some(schedule)
    and schedule.visits().any(visit => calendar.today(now) <= visit.period.last)
  if user.id == farmer_id or is_partner { return proof_only(true) }

  before = (
    outcome(() => handovers.mine(user, db)),
    outcome(() => handovers.of_partner(user, db, now, exchange_id)),
  )
  db.handovers.put(farmer_id, Private(farmer_id, FarmSecrets { handover }))
  after = (
    outcome(() => handovers.mine(user, db)),
    outcome(() => handovers.of_partner(user, db, now, exchange_id)),
  )
  proof_only(identical(before, after))
}
