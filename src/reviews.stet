// An adviser's review of the farms.
import calls { Seen }
import server/backend { Now, Staff, Tx }
import ./access
import ./calendar
import ./farms { ReviewedFarm }
import ./notices
import ./state { Farm, Reason, Review, State }

pub data FarmToReview { farm: ReviewedFarm, may_review: Bool }

export query all(_: Staff, db: State, now: Now) -> List<ReviewedFarm> {
  db.farms.all().map(row => farms.reviewed(db, row.key(), row.value(), calendar.today(now)))
}

export query one(staff: Staff, db: State, now: Now, id: Text) -> FarmToReview {
  farm = access.any_farm(db, staff, id)
  FarmToReview {
    farm: farms.reviewed(db, id, farm, calendar.today(now)),
    may_review: access.review_refusal(staff.id, id, farm) is none,
  }
}

export mutation approve(staff: Staff, edit db: State, edit tx: Tx, seen: Seen<ReviewedFarm>) {
  decide(staff, edit db, edit tx, seen, :approved)
}

export mutation send_back(
  staff: Staff,
  edit db: State,
  edit tx: Tx,
  seen: Seen<ReviewedFarm>,
  reason: Reason,
) {
  decide(staff, edit db, edit tx, seen, :sent_back(reason))
}

fn decide(staff: Staff, edit db: State, edit tx: Tx, seen: Seen<ReviewedFarm>, review: Review) {
  id = seen.value.card.id
  farm = access.any_farm(db, staff, id)
  if access.review_refusal(tx.user_id, id, farm) is some(refusal) { fail refusal }
  seen.check_unchanged(farms.reviewed(db, id, farm, calendar.today(tx.now)))
  db.farms.put(id, Farm { ..farm, review })
  notices.add(edit tx, id, :review)
  if review is :sent_back(_) { warn_partners(db, edit tx, id) }
}

// A farmer who can't sign in can't answer a proposal, so their farm is closed along with their
// account.
pub fn set_closed(edit db: State, edit tx: Tx, id: Str, is_closed: Bool) {
  farm = db.farms.get(id) else return
  if is_closed == (farm.review is :closed) { return }
  if is_closed {
    db.ids_at_disabling.put(id, tx.new_id())
    warn_partners(db, edit tx, id)
  } else {
    tell_what_was_lost(db, edit tx, id)
    db.ids_at_disabling.remove(id)
  }

  db.farms.put(id, Farm { ..farm, review: if is_closed { :closed } else { :waiting } })
}

// They got no email while they were disabled, and may still be counting on those days.
fn tell_what_was_lost(db: State, edit tx: Tx, farmer_id: Str) {
  for (id, _) in db.exchanges_of(farmer_id) {
    if access.has_lost_days(db, farmer_id, id) { notices.add(edit tx, farmer_id, :days_lost(id)) }
  }
}

// Each farmer who's counting on this one gets one email, however many exchanges they have together.
fn warn_partners(db: State, edit tx: Tx, farmer_id: Str) {
  var warned = Set<Text>()
  for (id, exchange) in db.exchanges_of(farmer_id) {
    side = exchange.side_of(farmer_id) else panic("it's one of theirs")
    partner_id = exchange.farmer(side.other())
    is_counted_on = exchange.terms.agreed_schedule()?.is_over(calendar.today(tx.now)) == false
    if is_counted_on and not warned.has(partner_id) {
      notices.add(edit tx, partner_id, :exchange(id))
      warned.add(partner_id)
    }
  }
}
