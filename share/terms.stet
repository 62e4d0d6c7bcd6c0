// Where an exchange stands between its two farmers.
import ./periods { Day }
import ./plans { Side, Visit }
import ./schedules { Cut, Missed, Schedule }

pub type Status = proposed | agreed | declined | withdrawn | called_off

// How many milkings were missed in the visit to one farm.
pub data MissedCount { host: Side, milkings: Size }

// What one farmer has asked for, and the other hasn't answered. With no plan, it's a request to
// call the exchange off. One to record missed milkings asks for the plan that's already agreed.
pub data Request { by: Side, plan: Schedule?, missed: MissedCount? = none }

// `plan` is the one that was last agreed, or else the one that was last proposed.
pub data Terms {
  status: Status,
  plan: Schedule,
  request: Request? = none,
  missed: Missed = Missed {},
}

pub fn Terms.agreed_plan(self) -> Schedule? {
  claim result == (if @status == :agreed { some(@plan) } else { none })

  if @status is :agreed { @plan } else { none }
}

pub fn Terms.agreed_visit(self, host: Side) -> Visit? {
  // The rules and the code both call this, so only these claims would notice a mistake in it.
  claim if @status != :agreed { result is none }
  claim if @status == :agreed {
    result == (if host == :proposer { @plan.at_proposer } else { @plan.at_partner })
  }

  @agreed_plan()?.at(host)
}

// The hosts of the agreed visits that have begun, and so can no longer be moved.
pub fn Terms.begun_at(self, today: Day) -> List<Side> {
  Side.all.filter(host => @agreed_visit(host)?.has_begun(today) == true)
}

pub fn Terms.has_visit_to_move(self, today: Day) -> Bool {
  @is_open(today) and @begun_at(today).size < @plan.visits().size
}

// The host of the visit that's under way, unless this is its last day.
pub fn Terms.host_to_cut_short(self, today: Day) -> Side? {
  Side.all.first_where(host => {
    @agreed_visit(host) is some(visit) and visit.period.first <= today < visit.period.last
  })
}

// The host of the visit that's still to come, once the other has begun.
pub fn Terms.host_to_come(self, today: Day) -> Side? {
  if not @plan.has_begun(today) { return none }
  Side.all.first_where(host => @agreed_visit(host)?.has_begun(today) == false)
}

// The cut that a request for these dates is, unless it's a move or calls the exchange off.
pub fn Terms.cut_to(self, wanted: Schedule?) -> Cut? { (try @agreed_plan()).cut_to(try wanted) }

pub fn Terms.awaits(self, side: Side, today: Day) -> Bool {
  @open_request(today)?.by == side.other()
}

// Whether it's still being discussed, or has a visit that hasn't ended.
pub fn Terms.is_open(self, today: Day) -> Bool {
  @status is :proposed or (@status is :agreed and not @plan.is_over(today))
}

// ## Missed milkings

// The milkings that count, at this farmer's farm.
pub fn Terms.counted_at(self, host: Side) -> Int { @plan.counted_at(host, @missed) }

pub fn Terms.remainder(self, side: Side) -> Int { @plan.remainder(side, missed: @missed) }

// What would be recorded if this count were accepted.
pub fn Terms.missed_after(self, count: MissedCount) -> Missed {
  match count.host {
    :proposer => Missed { ..@missed, at_proposer: count.milkings }
    :partner => Missed { ..@missed, at_partner: count.milkings }
  }
}

pub fn Terms.asks_about_missed(self) -> Bool { @status is :agreed and @request?.missed is not none }

// Any other request lapses when the exchange is over.
pub fn Terms.open_request(self, today: Day) -> Request? {
  if @is_open(today) or @asks_about_missed() { @request } else { none }
}

// ## Debts

// A payback counts as soon as it's agreed, so that nothing is paid back twice.
pub fn Terms.counts_toward_debt(self, today: Day) -> Bool {
  @status is :agreed and (@plan.is_payback or @plan.is_over(today))
}

// What this exchange adds to the milkings that one farmer is owed by the other.
pub fn Terms.owed_to(self, side: Side, today: Day) -> Int {
  if @counts_toward_debt(today) { @remainder(side) } else { 0 }
}

// What a farmer who's `owed` so much now would be owed if this payback had these dates, or with
// none, were called off. It's none for an ordinary exchange, which shows its remainder instead.
pub fn Terms.owed_after(
  self,
  wanted: Schedule?,
  side: Side,
  owed: Int,
  missed: Missed? = none,
) -> Int? {
  if not @plan.is_payback { return none }
  counted = if @status is :agreed { @remainder(side) } else { 0 }
  owed - counted + (wanted?.remainder(side, missed: missed else @missed) else 0)
}
