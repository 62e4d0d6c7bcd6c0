// An edit to a farm mustn't spoil a visit that's already agreed.
import calls { CallError }
import ../share/periods { Day, Period }
import ../share/plans { Side, Visit }
import ./access
import ./cover
import ./matching
import ./state { Exchange, Farm, State }

// Saves a farmer's edit, or else refuses it, which undoes the whole change. If it changes a dry
// period, `together` has the old and new dry days, as the farmer could save them in the meantime.
pub fn save_farm(
  edit db: State,
  id: Str,
  take farm: Farm,
  today: Day,
  together: List<Period>? = none,
) {
  saved = db.farms.get(id) else copy farm
  is_moving = saved.profile.department != farm.profile.department
  if is_moving and expects_helper(db, id, today) {
    fail calls.invalid("A farm can't change department until every agreed visit to it has ended.")
  }

  if is_moving and db.exchanges_of(id).any(((_, exchange)) => exchange.terms.status is :proposed) {
    fail calls.invalid(
      "A farm can't change department while it has an open proposal. Settle that one first."
    )
  }

  db.farms.put(id, farm)
  if not are_kept(db, id, today) { fail refusal(db, id, saved, together, today) }
}

fn expects_helper(db: State, farmer_id: Str, today: Day) -> Bool {
  db.exchanges_of(farmer_id).any(((_, exchange)) => {
    exchange.side_of(farmer_id) is some(host)
      and exchange.terms.agreed_visit(host) is some(visit)
      and not visit.is_over(today)
  })
}

// Whether each of this farmer's agreed visits is over, or still suits both farms.
pub fn are_kept(db: State, farmer_id: Str, today: Day) -> Bool {
  db.exchanges_of(farmer_id).all(((_, exchange)) => {
    still_suits(db, exchange, :proposer, today) and still_suits(db, exchange, :partner, today)
  })
}

fn still_suits(db: State, exchange: Exchange, at: Side, today: Day) -> Bool {
  visit = exchange.terms.agreed_visit(at) else return true
  visit.is_over(today) or suits(db, exchange, at, visit)
}

fn suits(db: State, exchange: Exchange, at: Side, visit: Visit) -> Bool {
  db.farms.get(exchange.farmer(at.other())) is some(helper)
    and db.farms.get(exchange.farmer(at)) is some(host)
    and cover.obstacle(helper, host, visit) is none
}

// ## What a farmer can do about it
// `db` has the edit in it, so these see whether a way out would let it through. `saved` is the farm
// as it was.

// A visit may be moved straight away, or only once the old and new dry days are saved together.
type Move = now | within_one_period | between_two_periods

type WayOut = call_off(Move?) | drop(Move?) | cut_short | cut_short_and_wait | wait

fn refusal(
  db: State,
  farmer_id: Str,
  saved: Farm,
  together: List<Period>?,
  today: Day,
) -> CallError {
  for (id, exchange) in db.exchanges_of(farmer_id) {
    for at in Side.all {
      if not still_suits(db, exchange, at, today) {
        side = exchange.side_of(farmer_id) else panic("it's one of theirs")
        is_alone = access.is_partner_disabled(db, exchange, side)
        move = way_to_move(db, farmer_id, saved, together, id, at, today)
        return explain(way_out(db, exchange, at, move, today), is_alone)
      }
    }
  }

  panic("a visit is spoiled")
}

fn way_out(db: State, exchange: Exchange, at: Side, move: Move?, today: Day) -> WayOut {
  visit = exchange.terms.agreed_visit(at) else panic("only an agreed visit is spoiled")
  if visit.period.last == today { return :wait }
  if visit.has_begun(today) {
    so_far = Visit { ..visit, period: Period { first: visit.period.first, last: today } }
    return if suits(db, exchange, at, so_far) { :cut_short } else { :cut_short_and_wait }
  }

  if exchange.terms.plan.has_begun(today) { :drop(move) } else { :call_off(move) }
}

fn way_to_move(
  db: State,
  farmer_id: Str,
  saved: Farm,
  together: List<Period>?,
  id: Str,
  at: Side,
  today: Day,
) -> Move? {
  if has_room_in_both(db, with_farm(db, farmer_id, saved), id, at, today) { return :now }

  dry_periods = try together
  meanwhile = with_farm(db, farmer_id, Farm { ..saved, dry_periods })
  if not are_kept(meanwhile, farmer_id, today) { return none }
  if not has_room_in_both(db, meanwhile, id, at, today) { return none }
  is_added = dry_periods.size > periods.unfinished(saved.dry_periods, today).size
  if is_added { :between_two_periods } else { :within_one_period }
}

// A copy to look at, which is never saved.
fn with_farm(db: State, id: Str, farm: Farm) -> State {
  var trial = copy db
  trial.farms.put(id, farm)
  trial
}

// The move is agreed before the edit is saved, so its days have to suit the farm at both times.
fn has_room_in_both(db: State, meanwhile: State, id: Str, at: Side, today: Day) -> Bool {
  exchange = db.exchanges.get(id) else panic("an exchange is never removed")
  possible = matching.windows_to_move(meanwhile, id, exchange, at, today)
  matching.windows_to_move(db, id, exchange, at, today).any(wanted => possible.any(window => {
    shared = periods.between(max(wanted.first, window.first), min(wanted.last, window.last))
    (shared?.days() else 0) >= exchange.terms.plan.days_at(at)
  }))
}

// Each is written out in full, since that's how the page looks up its French.
fn explain(way: WayOut, is_alone: Bool) -> CallError {
  match way {
    :call_off(_) if is_alone => calls.invalid(
      "That change doesn't fit a visit that you've agreed to. Call it off first, which you can do alone."
    )
    :drop(_) if is_alone => calls.invalid(
      "That change doesn't fit a visit that you've agreed to. Drop it first, which you can do alone."
    )
    :cut_short if is_alone => calls.invalid(
      "That change doesn't fit a visit that you've agreed to. Cut it short first, which you can do alone."
    )
    :cut_short_and_wait if is_alone => calls.invalid(
      "That change doesn't fit a visit that you've agreed to. Cut it short, which you can do alone, and try again once it has ended."
    )
    :call_off(some(:now)) => calls.invalid(
      "That change doesn't fit a visit that you've agreed to. First ask your partner to move it or call it off."
    )
    :call_off(some(:within_one_period)) => calls.invalid(
      "That change doesn't fit a visit that you've agreed to. To keep it, save the old and new dry days together as one period, ask your partner to move the visit to the new days, and then take the old days off. Or ask your partner to call it off."
    )
    :call_off(some(:between_two_periods)) => calls.invalid(
      "That change doesn't fit a visit that you've agreed to. To keep it, save the old and new dry days together by adding a second period, ask your partner to move the visit to the new days, and then take the old days off. Or ask your partner to call it off."
    )
    :call_off(none) => calls.invalid(
      "That change doesn't fit a visit that you've agreed to. First ask your partner to call it off."
    )
    :drop(some(:now)) => calls.invalid(
      "That change doesn't fit a visit that you've agreed to. First ask your partner to move it or drop it."
    )
    :drop(some(:within_one_period)) => calls.invalid(
      "That change doesn't fit a visit that you've agreed to. To keep it, save the old and new dry days together as one period, ask your partner to move the visit to the new days, and then take the old days off. Or ask your partner to drop it."
    )
    :drop(some(:between_two_periods)) => calls.invalid(
      "That change doesn't fit a visit that you've agreed to. To keep it, save the old and new dry days together by adding a second period, ask your partner to move the visit to the new days, and then take the old days off. Or ask your partner to drop it."
    )
    :drop(none) => calls.invalid(
      "That change doesn't fit a visit that you've agreed to. First ask your partner to drop it."
    )
    :cut_short => calls.invalid(
      "That change doesn't fit a visit that you've agreed to. First ask your partner to cut it short."
    )
    :cut_short_and_wait => calls.invalid(
      "That change doesn't fit a visit that you've agreed to. Ask your partner to cut it short, and try again once it has ended."
    )
    :wait => calls.invalid(
      "That change doesn't fit a visit that you've agreed to. Try again tomorrow, once it has ended."
    )
  }
}
