// What to tell a farmer whose edit would spoil an agreed visit. It names only the ways out that are
// open to them.
import calls { CallError }
import ../share/periods { Day, Period }
import ../share/plans { Side, Visit }
import ./access
import ./commitments
import ./dry_periods
import ./matching
import ./state { Exchange, Farm, State }

// A visit may be moved straight away, or only once the old and new dry days are saved together.
type Move = now | within_one_period | between_two_periods

type WayOut = call_off(Move?) | drop(Move?) | cut_short | cut_short_and_wait | wait

// The visit that's in the way of a farmer's edit.
data Clash { farmer_id: Text, exchange_id: Text, exchange: Exchange, host: Side }

// `db` has the edit in it, and `unedited` is the farm as it was.
pub fn refusal(db: State, farmer_id: Str, unedited: Farm, today: Day) -> CallError {
  clash = first_clash(db, farmer_id, today) else panic("a visit is spoiled")
  side = clash.exchange.side_of(farmer_id) else panic("it's one of theirs")
  is_alone = access.is_partner_disabled(db, clash.exchange, side)
  explain(way_out(db, clash, unedited, today), is_alone)
}

fn first_clash(db: State, farmer_id: Str, today: Day) -> Clash? {
  for (exchange_id, exchange) in db.exchanges_of(farmer_id) {
    for host in Side.all {
      if not commitments.still_suits(db, exchange, host, today) {
        return Clash { farmer_id, exchange_id, exchange, host }
      }
    }
  }

  none
}

fn way_out(db: State, clash: Clash, unedited: Farm, today: Day) -> WayOut {
  Clash { exchange, host, .. } = clash
  visit = exchange.terms.agreed_visit(host) else panic("only an agreed visit is spoiled")
  if visit.period.last == today { return :wait }
  if visit.has_begun(today) {
    so_far = Visit { ..visit, period: Period { first: visit.period.first, last: today } }
    return if commitments.suits(db, exchange, host, so_far) {
      :cut_short
    } else {
      :cut_short_and_wait
    }
  }

  move = way_to_move(db, clash, unedited, today)
  if exchange.terms.schedule.has_begun(today) { :drop(move) } else { :call_off(move) }
}

// A move is agreed before the edit is saved, so its days have to suit both the edited farm and the
// one that the farmer has until then.
fn way_to_move(db: State, clash: Clash, unedited: Farm, today: Day) -> Move? {
  edited = db.farms.get(clash.farmer_id) else panic("it was just edited")
  wanted = clash.windows(db, edited, today)
  if clash.fits_both(wanted, clash.windows(db, unedited, today)) { return :now }

  (widened, move) = try with_old_and_new_days(unedited, edited, today)
  if not clash.could_save(db, widened, today) { return none }
  if clash.fits_both(wanted, clash.windows(db, widened, today)) { move } else { none }
}

// If the edit shifts a dry period, this is the farm with both its old days and its new ones, unless
// that would go over a limit.
fn with_old_and_new_days(unedited: Farm, edited: Farm, today: Day) -> (Farm, Move)? {
  kept = periods.unfinished(unedited.dry_periods, today)
  old_days = try kept.first_where(it => not edited.dry_periods.has(it))
  new_days = try edited.dry_periods.first_where(it => not unedited.dry_periods.has(it))
  (others, added, move) = if new_days.touches(old_days) {
    joined = Period {
      first: min(old_days.first, new_days.first),
      last: max(old_days.last, new_days.last),
    }

    (kept.filter(it => it != old_days), joined, Move.within_one_period)
  } else {
    (copy kept, copy new_days, Move.between_two_periods)
  }

  if dry_periods.refusal(others, added, today) is not none { return none }
  (Farm { ..unedited, dry_periods: dry_periods.in_order(others, added) }, move)
}

fn Clash.could_save(self, db: State, farm: Farm, today: Day) -> Bool {
  commitments.are_kept(@supposing(db, farm), @farmer_id, today)
}

// Whether the whole visit fits in days that are in both lists.
fn Clash.fits_both(self, windows: [Period], others: [Period]) -> Bool {
  windows.any(one => others.any(other => {
    shared = periods.between(max(one.first, other.first), min(one.last, other.last))
    (shared?.days() else 0) >= @exchange.terms.schedule.days_at(@host)
  }))
}

// The runs of days that the visit could be moved to, if the farmer had this farm.
fn Clash.windows(self, db: State, farm: Farm, today: Day) -> List<Period> {
  matching.windows_to_move(@supposing(db, farm), @exchange_id, @exchange, @host, today)
}

// A copy to look at, which is never saved.
fn Clash.supposing(self, db: State, farm: Farm) -> State {
  var trial = copy db
  trial.farms.put(@farmer_id, farm)
  trial
}

// The page looks up the French for the whole message. The build can't list one that's put together,
// so advice.tests checks that the catalog has them all.
fn explain(way: WayOut, is_alone: Bool) -> CallError {
  calls.invalid(
    "That change doesn't fit a visit that you've agreed to. {what_to_do(way, is_alone)}"
  )
}

fn what_to_do(way: WayOut, is_alone: Bool) -> Text {
  match way {
    :call_off(_) if is_alone => "Call it off first, which you can do alone."
    :call_off(move) => ask_to_move_or("call it off", move)
    :drop(_) if is_alone => "Drop it first, which you can do alone."
    :drop(move) => ask_to_move_or("drop it", move)
    :cut_short if is_alone => "Cut it short first, which you can do alone."
    :cut_short => "First ask your partner to cut it short."
    :cut_short_and_wait if is_alone =>
      "Cut it short, which you can do alone, and try again once it has ended."
    :cut_short_and_wait => "Ask your partner to cut it short, and try again once it has ended."
    :wait => "Try again tomorrow, once it has ended."
  }
}

fn ask_to_move_or(give_up: Str, move: Move?) -> Text {
  how = match move {
    none => return "First ask your partner to {give_up}."
    some(:now) => return "First ask your partner to move it or {give_up}."
    some(:within_one_period) => "as one period"
    some(:between_two_periods) => "by adding a second period"
  }

  "To keep it, save the old and new dry days together {how}, ask your partner to move the visit to "
    + "the new days, and then take the old days off. Or ask your partner to {give_up}."
}
