// Where an exchange stands between its two farmers.
import ./periods { Day }
import ./plans { Side, Visit }
import ./schedules { Cut, Missed, Schedule }

pub type Status = proposed | agreed | declined | withdrawn | called_off

// How many milkings were missed in the visit to one farm.
pub data MissedCount { host: Side, milkings: Size }

// What a farmer can ask for. A cut comes with the dates that it leaves.
pub type Change =
  | propose(Schedule)
  | move(Schedule)
  | call_off
  | cut(Cut, Schedule)
  | record(MissedCount)

// What one farmer has asked for, and the other hasn't answered.
pub data Request { by: Side, change: Change }

// `schedule` is the one that was last agreed, or else the one that was last proposed.
pub data Terms {
  status: Status,
  schedule: Schedule,
  request: Request? = none,
  missed: Missed = Missed {},
}

pub fn Terms.agreed_schedule(self) -> Schedule? {
  claim result == (if @status == :agreed { some(@schedule) } else { none })

  if @status is :agreed { @schedule } else { none }
}

pub fn Terms.agreed_visit(self, host: Side) -> Visit? {
  // The rules and the code both call this, so only these claims would notice a mistake in it.
  claim if @status != :agreed { result is none }
  claim if @status == :agreed {
    result == (if host == :proposer { @schedule.at_proposer } else { @schedule.at_partner })
  }

  @agreed_schedule()?.at(host)
}

// The hosts of the agreed visits that have begun, and so can no longer be moved.
pub fn Terms.begun_at(self, today: Day) -> List<Side> {
  Side.all.filter(host => @agreed_visit(host)?.has_begun(today) == true)
}

pub fn Terms.has_visit_to_move(self, today: Day) -> Bool {
  @is_open(today) and @begun_at(today).size < @schedule.visits().size
}

// The host of the visit that's under way, unless this is its last day.
pub fn Terms.host_to_cut_short(self, today: Day) -> Side? {
  Side.all.first_where(host => {
    @agreed_visit(host) is some(visit) and visit.period.first <= today < visit.period.last
  })
}

// The host of the visit that's still to come, once the other has begun.
pub fn Terms.host_to_come(self, today: Day) -> Side? {
  if not @schedule.has_begun(today) { return none }
  Side.all.first_where(host => @agreed_visit(host)?.has_begun(today) == false)
}

// Whether it's still being discussed, or has a visit that hasn't ended.
pub fn Terms.is_open(self, today: Day) -> Bool {
  @status is :proposed or (@status is :agreed and not @schedule.is_over(today))
}

// ## Missed milkings

// The milkings that count, at this farmer's farm.
pub fn Terms.counted_at(self, host: Side) -> Int { @schedule.counted_at(host, @missed) }

pub fn Terms.remainder(self, side: Side) -> Int { @schedule.remainder(side, missed: @missed) }

// ## Requests

// What it comes to if a farmer asks for these dates, or for none.
pub fn Terms.change_to(self, wanted: Schedule?) -> Change {
  dates = wanted else return :call_off
  agreed = @agreed_schedule() else return :propose(dates)
  if agreed.cut_to(dates) is some(cut) { :cut(cut, dates) } else { :move(dates) }
}

// The dates that it would have after a change, or none if it would be called off.
pub spec fn Terms.dates_after(self, change: Change) -> Schedule? {
  match change {
    :propose(dates) | :move(dates) | :cut(_, dates) => dates
    :call_off => none
    :record(_) => @schedule
  }
}

// This replaces any open request, and changes nothing that's agreed.
pub fn Terms.with_request(self, request: Request) -> Terms {
  var asking = Terms { ..self, request }
  if request.change is :propose(dates) { asking.schedule = dates }
  asking
}

// For a request that's declined or withdrawn. A proposal then has that `ending`, but an agreed
// exchange goes on as it was.
pub fn Terms.without_request(self, ending: Status) -> Terms {
  Terms { ..self, status: if @status is :proposed { ending } else { @status }, request: none }
}

// The terms once a change is accepted, or made alone.
pub fn Terms.after(self, change: Change) -> Terms {
  match change {
    :propose(dates) | :move(dates) | :cut(_, dates) => Terms {
      ..self,
      status: :agreed,
      schedule: dates,
      request: none,
    }
    :call_off => Terms { ..self, status: :called_off, request: none }
    :record(count) => Terms { ..self, missed: @missed_after(count), request: none }
  }
}

fn Terms.missed_after(self, count: MissedCount) -> Missed {
  match count.host {
    :proposer => Missed { ..@missed, at_proposer: count.milkings }
    :partner => Missed { ..@missed, at_partner: count.milkings }
  }
}

pub fn Terms.asks_about_missed(self) -> Bool {
  @status is :agreed and @request?.change is some(:record(_))
}

// A request lapses when the exchange is over, unless it's about missed milkings.
pub fn Terms.open_request(self, today: Day) -> Request? {
  if @is_open(today) or @asks_about_missed() { @request } else { none }
}

pub fn Terms.awaits(self, side: Side, today: Day) -> Bool {
  @open_request(today)?.by == side.other()
}

// The request that would be lost if a farmer asked for something else, or acted alone. Other dates
// for a proposal are just an answer to it.
pub fn Terms.request_at_stake(self, today: Day) -> Request? {
  if @status is :agreed { @open_request(today) } else { none }
}

// ## Debts

// A payback counts as soon as it's agreed, so that nothing is paid back twice.
pub fn Terms.counts_toward_debt(self, today: Day) -> Bool {
  @status is :agreed and (@schedule.is_payback or @schedule.is_over(today))
}

// What this exchange adds to the milkings that one farmer is owed by the other.
pub fn Terms.owed_to(self, side: Side, today: Day) -> Int {
  if @counts_toward_debt(today) { @remainder(side) } else { 0 }
}

// What a farmer who's `owed` so much now would be owed after a change to this payback. It's none
// for an ordinary exchange, which shows its remainder instead.
pub fn Terms.owed_after(self, change: Change, side: Side, owed: Int) -> Int? {
  if not @schedule.is_payback { return none }
  owed - @agreed_remainder(side) + @after(change).agreed_remainder(side)
}

fn Terms.agreed_remainder(self, side: Side) -> Int {
  if @status is :agreed { @remainder(side) } else { 0 }
}
