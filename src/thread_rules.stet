// What may be added to a thread. `State.rules` asks this about each entry that a change adds.
import server/private_rows { Private }
import ./state { Entry, State }

// An entry is added by one of its exchange's two farmers, and says truly who that was and when. It
// belongs to that exchange, so both can read it.
pub fn is_in_own_name(
  db: State,
  exchange_id: Str,
  stored: Private<Entry>,
  user_id: Str,
  now: Moment,
) -> Bool {
  claim before private_rows.read_as(owner) { db.exchanges.row(owner)?.side_of(user_id) is not none }

  side = db.exchanges.get(exchange_id)?.side_of(user_id) else return false
  entry = stored.read(private_rows.read_as(exchange_id)) else return false
  entry.by == side and entry.at == now
}
