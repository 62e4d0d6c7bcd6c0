// The form in which a farmer chooses dates, and sees the return visit sized to match as they do.
import messages { translate }
import time { Date }
import ../../share/openings { Opening, Openings }
import ../../share/periods { Period }
import ../../share/plans { Payback, Plan, Side, Visit }
import ../../share/schedules { Schedule }
import ./day_picker { DayPicker }
import ./layout { Field }
import ./schedule_views { Balance, ShownSchedule, VisitTitle, kind_of }
import ./timeline { Kind }
import ./words

table Say               | text: Literal? {
  possible(dates: Text) | `Possible days: {dates}`
  at_most(count: Int)   | `The debt allows a payback of {count, plural, one {# day} other {up to # days}}.`
}

Say is translated

// `begun` has the hosts whose visits can no longer be moved. `wanted` takes the place of the
// vacation in `start`, and is shown even if it isn't possible.
pub view Planner(
  start: ShownSchedule,
  openings: Openings,
  begun: [Side] = [],
  wanted: Period? = none,
  on.send: Plan,
) {
  live first_choice = wanted else start.schedule.at_proposer?.period

  var first: Date? = @first_choice.map(it => Date.from_day_number(it.first))
  var last: Date? = @first_choice.map(it => Date.from_day_number(it.last))
  var return_from: Date? =
    start.schedule.at_partner.map(it => Date.from_day_number(it.period.first))
  var is_picking_last = false

  live vacation = period_of(@first, @last)
  live sized = sized_plan(openings, @vacation, @return_from)

  // A return visit that has begun can't be resized, so then the vacation has to match it.
  live is_mismatched =
    begun.has(:partner) and @sized is some(sized) and sized.at_partner != start.schedule.at_partner
  live plan = if @is_mismatched { none } else { @sized }
  live return_visit = if begun.has(:partner) {
    start.schedule.at_partner?.period
  } else {
    @plan?.at_partner.period
  }

  live fits = @plan is some(plan)
    and openings.at_proposer.has_room_for(plan.at_proposer.period)
    and openings.at_partner.has_room_for(plan.at_partner.period)

  fn pick(date: Date) {
    pick_end(edit @first, edit @last, edit @is_picking_last, date)
  }

  <form class="planner" on.submit={if @plan is some(plan) { await on.send(plan) }}>
    <p class="muted">
      {translate(
        "In the first calendar, pick a first and a last day. In the second, pick only a start."
      )}
    </p>
    <div class="cards">
      <VisitPicker
        kind={kind_of(:proposer, start.side)}
        partner={start.partner}
        opening={openings.at_proposer}
        chosen={@vacation}
        has_begun={begun.has(:proposer)}
        on.pick={pick(value)}
      >
        <Field
          label={translate("First day")}
          type="date"
          value={edit @first}
          disabled={begun.has(:proposer)}
        />
        <Field
          label={translate("Last day")}
          type="date"
          value={edit @last}
          disabled={begun.has(:proposer)}
        />
      </VisitPicker>
      <VisitPicker
        kind={kind_of(:partner, start.side)}
        partner={start.partner}
        opening={openings.at_partner}
        chosen={@return_visit}
        has_begun={begun.has(:partner)}
        on.pick={@return_from = value}
      >
        <Field
          label={translate("Starts on")}
          type="date"
          value={edit @return_from}
          disabled={begun.has(:partner)}
        />
        <label>
          {translate("Sized to match")} <output>{@return_visit.map(words.period) else "—"}</output>
        </label>
      </VisitPicker>
    </div>
    <div class="card stack">
      if @plan is some(plan) {
        <Balance shown={start.with_dates(schedules.of(plan))}/>
      } else if @is_mismatched {
        <p class="alert danger" role="alert">
          {translate("One visit has begun, so give the other a length that matches it.")}
        </p>
      } else {
        <p class="muted">
          {translate("Fill in all three dates, with the first day before the last.")}
        </p>
      }
      <button class="primary" disabled={not @fits}>{translate("Send these dates")}</button>
    </div>
  </form>
}

// One click picks the first day, and the next picks the last.
fn pick_end(edit first: Date?, edit last: Date?, edit is_picking_last: Bool, date: Date) {
  is_last = is_picking_last and first is some(start) and start <= date
  if not is_last { first = date }
  last = date
  is_picking_last = not is_last
}

// `owed` is what the partner owes the reader, which decides whose farm the visit is at.
pub view PaybackPlanner(
  owed: Int,
  opening: Opening,
  side: Side,
  partner: Str,
  start: Period? = none,
  on.send: Payback,
) {
  live host = if owed > 0 { side } else { side.other() }
  live most_days = plans.payback_days(owed.abs(), opening.milkings_per_day)
  live suggested = start else opening.suggestion(@most_days)

  var first: Date? = @suggested.map(it => Date.from_day_number(it.first))
  var last: Date? = @suggested.map(it => Date.from_day_number(it.last))
  var is_picking_last = false

  live chosen = period_of(@first, @last)
  live payback = @chosen.map(period => Payback {
    host: @host,
    visit: Visit { period, milkings_per_day: opening.milkings_per_day },
  })

  live fits =
    @chosen is some(period) and period.days() <= @most_days and opening.has_room_for(period)

  <form class="planner" on.submit={if @payback is some(payback) { await on.send(payback) }}>
    <p class="muted">"{say(:at_most(@most_days))} {translate("Pick a first and a last day.")}"</p>
    <div class="cards">
      <VisitPicker
        kind={kind_of(@host, side)}
        partner={partner}
        opening={opening}
        chosen={@chosen}
        has_begun={false}
        on.pick={pick_end(edit @first, edit @last, edit @is_picking_last, value)}
      >
        <Field label={translate("First day")} type="date" value={edit @first}/>
        <Field label={translate("Last day")} type="date" value={edit @last}/>
      </VisitPicker>
      <div class="card stack">
        if @payback is some(payback) {
          if payback.visit.period.days() > @most_days {
            <p class="alert danger" role="alert">
              {translate("That payback is longer than the debt now allows.")}
            </p>
          } else {
            schedule = schedules.of_payback(payback)
            <Balance
              shown={ShownSchedule { schedule, side, partner }}
              leaves={owed + schedule.remainder(side)}
            />
          }
        } else {
          <p class="muted">
            {translate("Fill in both dates, with the first day before the last.")}
          </p>
        }
        <button class="primary" disabled={not @fits}>{translate("Send these dates")}</button>
      </div>
    </div>
  </form>
}

// Once days have been given up, or a payback is agreed, the visit that's still to come keeps its
// length, so only its start is chosen.
pub view StartPlanner(agreed: ShownSchedule, host: Side, opening: Opening, on.send: Schedule) {
  var first: Date? = agreed.schedule.at(host).map(it => Date.from_day_number(it.period.first))
  live schedule = if @first is some(first) {
    agreed.schedule.moved(host, first.day_number())
  } else {
    none
  }

  live chosen = @schedule?.at(host)?.period
  live fits = @chosen is some(period) and opening.has_room_for(period)

  <form class="planner" on.submit={if @schedule is some(schedule) { await on.send(schedule) }}>
    <p class="muted">
      {
        if agreed.schedule.is_payback {
          translate("A payback that's moved has to keep its length.")
        } else {
          translate("Days have been given up, so a visit that's moved has to keep its length.")
        }
      }
    </p>
    <div class="cards">
      <VisitPicker
        kind={kind_of(host, agreed.side)}
        partner={agreed.partner}
        opening={opening}
        chosen={@chosen}
        has_begun={false}
        misfit={translate("Some of these days aren't possible. Choose another start.")}
        on.pick={@first = value}
      >
        <Field label={translate("Starts on")} type="date" value={edit @first}/>
        <label>
          {translate("Sized to match")} <output>{@chosen.map(words.period) else "—"}</output>
        </label>
      </VisitPicker>
      <div class="card stack">
        <Balance shown={agreed}/>
        <button class="primary" disabled={not @fits}>{translate("Send these dates")}</button>
      </div>
    </div>
  </form>
}

view VisitPicker(
  kind: Kind,
  partner: Str,
  opening: Opening,
  chosen: Period?,
  has_begun: Bool,
  misfit: Text? = none,
  on.pick: Date,
  children: view(),
) {
  <div class="card stack {kind.name}">
    <h2><VisitTitle kind={kind} partner={partner}/></h2>
    <div class="date-fields">children()</div>
    if has_begun {
      <p class="muted">{translate("A visit that has begun can't be moved.")}</p>
    } else {
      <DayPicker windows={opening.windows} chosen={chosen} on.pick={on.pick(value)}/>
      <small class="muted">{say(:possible(opening.windows.map(words.period).join(" · ")))}</small>
    }
    if chosen is some(period) and not opening.has_room_for(period) {
      <p class="alert danger" role="alert">
        {
          misfit else translate(
            "Some of these days aren't possible. Move this visit, or make the exchange shorter."
          )
        }
      </p>
    }
  </div>
}

pub fn period_of(first: Date?, last: Date?) -> Period? {
  periods.between_dates(try first, try last)
}

fn sized_plan(openings: Openings, vacation: Period?, return_from: Date?) -> Plan? {
  visit = Visit { period: try vacation, milkings_per_day: openings.at_proposer.milkings_per_day }
  plans.sized(visit, (try return_from).day_number(), openings.at_partner.milkings_per_day)
}
