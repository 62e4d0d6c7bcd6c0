// An edit to a farm mustn't spoil a visit that's already agreed.
import calls { CallError }
import ../share/periods { Day, Period }
import ../share/plans { Side, Visit }
import ./access
import ./cover
import ./matching
import ./state { Exchange, Farm, State }

// Saves a farmer's edit, or else refuses it, which undoes the whole change.
pub fn save_farm(edit db: State, id: Str, take farm: Farm, today: Day) {
  is_moving =
    db.farms.get(id) is some(saved) and saved.profile.department != farm.profile.department
  if is_moving and expects_helper(db, id, today) {
    fail calls.invalid("A farm can't change department until every agreed visit to it has ended.")
  }

  if is_moving and db.exchanges_of(id).any(((_, exchange)) => exchange.terms.status is :proposed) {
    fail calls.invalid(
      "A farm can't change department while it has an open proposal. Settle that one first."
    )
  }

  db.farms.put(id, farm)
  if not are_kept(db, id, today) { fail refusal(db, id, today) }
}

fn expects_helper(db: State, farmer_id: Str, today: Day) -> Bool {
  db.exchanges_of(farmer_id).any(((_, exchange)) => {
    exchange.side_of(farmer_id) is some(host)
      and exchange.terms.agreed_visit(host) is some(visit)
      and not visit.is_over(today)
  })
}

// Whether each of this farmer's agreed visits is over, or still suits both farms.
pub fn are_kept(db: State, farmer_id: Str, today: Day) -> Bool {
  db.exchanges_of(farmer_id).all(((_, exchange)) => {
    still_suits(db, exchange, :proposer, today) and still_suits(db, exchange, :partner, today)
  })
}

fn still_suits(db: State, exchange: Exchange, at: Side, today: Day) -> Bool {
  visit = exchange.terms.agreed_visit(at) else return true
  visit.is_over(today) or suits(db, exchange, at, visit)
}

fn suits(db: State, exchange: Exchange, at: Side, visit: Visit) -> Bool {
  db.farms.get(exchange.farmer(at.other())) is some(helper)
    and db.farms.get(exchange.farmer(at)) is some(host)
    and cover.obstacle(helper, host, visit) is none
}

// ## What a farmer can do about it
// `db` has the edit in it, so these see whether a way out would let it through.

type WayOut =
  | move_or_call_off
  | call_off
  | move_or_drop
  | drop
  | cut_short
  | cut_short_and_wait
  | wait

fn refusal(db: State, farmer_id: Str, today: Day) -> CallError {
  for (id, exchange) in db.exchanges_of(farmer_id) {
    for at in Side.all {
      if not still_suits(db, exchange, at, today) {
        side = exchange.side_of(farmer_id) else panic("it's one of theirs")
        is_alone = access.is_partner_disabled(db, exchange, side)
        return explain(way_out(db, id, exchange, at, today), is_alone)
      }
    }
  }

  panic("a visit is spoiled")
}

fn way_out(db: State, id: Str, exchange: Exchange, at: Side, today: Day) -> WayOut {
  visit = exchange.terms.agreed_visit(at) else panic("only an agreed visit is spoiled")
  if visit.period.last == today { return :wait }
  if visit.has_begun(today) {
    so_far = Visit { ..visit, period: Period { first: visit.period.first, last: today } }
    return if suits(db, exchange, at, so_far) { :cut_short } else { :cut_short_and_wait }
  }

  can_move = matching.has_room_elsewhere(db, id, exchange, at, visit.period.days(), today)
  if exchange.terms.plan.has_begun(today) {
    if can_move { :move_or_drop } else { :drop }
  } else {
    if can_move { :move_or_call_off } else { :call_off }
  }
}

// Each is written out in full, since that's how the page looks up its French.
fn explain(way: WayOut, is_alone: Bool) -> CallError {
  match way {
    :call_off if is_alone => calls.invalid(
      "That change doesn't fit a visit that you've agreed to. Call it off first, which you can do alone."
    )
    :drop if is_alone => calls.invalid(
      "That change doesn't fit a visit that you've agreed to. Drop it first, which you can do alone."
    )
    :cut_short if is_alone => calls.invalid(
      "That change doesn't fit a visit that you've agreed to. Cut it short first, which you can do alone."
    )
    :cut_short_and_wait if is_alone => calls.invalid(
      "That change doesn't fit a visit that you've agreed to. Cut it short, which you can do alone, and try again once it has ended."
    )
    :move_or_call_off => calls.invalid(
      "That change doesn't fit a visit that you've agreed to. First ask your partner to move it or call it off."
    )
    :call_off => calls.invalid(
      "That change doesn't fit a visit that you've agreed to. First ask your partner to call it off."
    )
    :move_or_drop => calls.invalid(
      "That change doesn't fit a visit that you've agreed to. First ask your partner to move it or drop it."
    )
    :drop => calls.invalid(
      "That change doesn't fit a visit that you've agreed to. First ask your partner to drop it."
    )
    :cut_short => calls.invalid(
      "That change doesn't fit a visit that you've agreed to. First ask your partner to cut it short."
    )
    :cut_short_and_wait => calls.invalid(
      "That change doesn't fit a visit that you've agreed to. Ask your partner to cut it short, and try again once it has ended."
    )
    :wait => calls.invalid(
      "That change doesn't fit a visit that you've agreed to. Try again tomorrow, once it has ended."
    )
  }
}
