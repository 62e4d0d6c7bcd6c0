// Who may see and do what. Queries and mutations get their rows from these functions, and don't
// test the caller themselves.
import calls { CallError }
import server/backend { Staff, User }
import server/private_rows
import ../share/handover { Handover }
import ../share/periods { Day }
import ../share/plans { Side }
import ./state { Entry, Exchange, Farm, State }

// ## Farms

pub fn find_own_farm(db: State, user_id: Str) -> Farm? { db.farms.get(user_id) }

pub fn own_farm(db: State, user_id: Str) -> Farm {
  find_own_farm(db, user_id) else fail calls.forbidden("Register your farm first.")
}

// Other farms are only for a farmer whose own is approved.
pub fn other_farm_ids(db: State, user_id: Str) -> List<Text> {
  if db.approved_farm(user_id) is none { return [] }
  db.farms.all().keys().filter(id => id != user_id and db.approved_farm(id) is not none)
}

// Returns the caller's farm and another, if both are approved.
pub fn pair(db: State, user_id: Str, other_id: Str) -> (Farm, Farm) {
  own = db.approved_farm(user_id)
    else fail calls.forbidden("An adviser has to approve your farm first.")
  if other_id == user_id { fail calls.invalid("That's your own farm.") }
  (own, db.approved_farm(other_id) else fail calls.not_found("That farm isn't open to exchanges."))
}

pub fn any_farm(db: State, _adviser: Staff, id: Str) -> Farm {
  db.farms.get(id) else fail calls.not_found("There's no such farm.")
}

// The page asks this too, so it offers only what the server would allow.
pub fn review_refusal(adviser_id: Str, farm_id: Str, farm: Farm) -> CallError? {
  if adviser_id == farm_id {
    return calls.forbidden("Another adviser has to review your own farm.")
  }

  if farm.review is :closed { return calls.invalid("This farmer's account is disabled.") }
  none
}

// ## Exchanges

// Returns one of the caller's exchanges, and their side of it.
pub fn exchange(db: State, user_id: Str, id: Str) -> (Exchange, Side) {
  if db.exchanges.get(id) is some(found) and found.side_of(user_id) is some(side) {
    return (found, side)
  }

  fail calls.not_found("There's no such exchange.")
}

// The same, for one that can still be changed.
pub fn open_exchange(db: State, user_id: Str, id: Str, today: Day) -> (Exchange, Side) {
  (found, side) = exchange(db, user_id, id)
  if not found.terms.is_open(today) { fail calls.invalid("This exchange is over.") }
  (found, side)
}

// A farmer can always see the other farm in each of their exchanges.
pub fn partner_farm(db: State, user_id: Str, partner_id: Str) -> Farm {
  is_partner = partner_id != user_id
    and db.exchanges_of(user_id).any(((_, shared)) => shared.side_of(partner_id) is not none)
  if is_partner and db.farms.get(partner_id) is some(farm) { return farm }
  fail calls.not_found("There's no such farm.")
}

// A farmer who's disabled can't answer, so their partner may give up days without them. A farm is
// closed for just as long as its farmer is disabled.
pub fn is_partner_disabled(db: State, found: Exchange, side: Side) -> Bool {
  db.farms.get(found.farmer(side.other()))?.review == :closed
}

// Otherwise an adviser could give themselves the right to act alone.
pub fn check_may_disable(db: State, staff_id: Str, farmer_id: Str, today: Day) {
  claim fails == any id: Text {
    db.exchanges.row(id) is some(shared)
      and shared.side_of(staff_id) is not none
      and shared.side_of(farmer_id) is not none
      and shared.terms.agreed_schedule()?.is_over(today) == false
  }

  is_partner = db.exchanges_of(farmer_id).any(((_, shared)) => {
    shared.side_of(staff_id) is not none and shared.terms.agreed_schedule()?.is_over(today) == false
  })

  if is_partner {
    fail calls.forbidden(
      "You have an agreed exchange with this farmer, so another adviser or admin has to disable them."
    )
  }
}

// ## Private rows
// These take the `User`, which only the server can supply, and not an id.

pub fn own_handover(db: State, user: User) -> Handover {
  claim before private_rows.read_as(owner) { owner == user.id }

  read_handover(db, private_rows.read_as(user.id))
}

pub fn partner_handover(db: State, user: User, id: Str, today: Day) -> Handover? {
  claim before private_rows.read_as(owner) {
    db.exchanges.row(id) is some(shared)
      and shared.side_of(user.id) is not none
      and shared.side_of(owner) is not none
      and shared.terms.status == :agreed
      and any host: Side {
        shared.terms.schedule.at(host) is some(visit) and today <= visit.period.last
      }
  }

  (found, side) = exchange(db, user.id, id)
  if (try found.terms.agreed_schedule()).is_over(today) { return none }
  read_handover(db, private_rows.read_as(found.farmer(side.other())))
}

fn read_handover(db: State, reader: private_rows.Reader) -> Handover {
  stored = db.handovers.get(reader.owner) else return Handover {}
  stored.read(reader)?.handover else panic("a handover is kept under its owner's id")
}

pub fn thread(db: State, user: User, id: Str) -> List<Entry> {
  claim before private_rows.read_as(owner) { db.exchanges.row(owner)?.side_of(user.id) is not none }

  _ = exchange(db, user.id, id)
  reader = private_rows.read_as(id)
  db.threads.all().under(id).values().map(stored => {
    copy (stored.read(reader) else panic("an entry is kept under its exchange's id"))
  })
}

// Whether a disabled farmer's partner has given up days of this exchange alone since they were
// disabled. It's asked on their behalf, so it takes an id, and gives nothing else of the thread.
pub fn has_lost_days(db: State, farmer_id: Str, id: Str) -> Bool {
  claim before private_rows.read_as(owner) {
    db.exchanges.row(owner)?.side_of(farmer_id) is not none
      and db.farms.row(farmer_id)?.review == :closed
  }

  side = db.exchanges.get(id)?.side_of(farmer_id) else return false
  if db.farms.get(farmer_id)?.review != :closed { return false }

  // An earlier release didn't save when, but nor did it ever tell them, so the whole thread counts.
  id_at_disabling = db.ids_at_disabling.get(farmer_id) else ""
  reader = private_rows.read_as(id)
  for row in db.threads.all().under(id) {
    if row.key().1 > id_at_disabling
        and row.value().read(reader) is some(entry)
        and entry.by != side
        and entry.event is :called_off_alone | :cut_alone(_, _) {
      return true
    }
  }

  false
}
