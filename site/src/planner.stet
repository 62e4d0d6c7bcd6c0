// The forms in which a farmer chooses dates, and sees what they come to: for both visits, for a
// payback, or for the start of one visit.
import messages { translate }
import time { Date }
import ../../share/openings { Opening, Openings }
import ../../share/periods { Period }
import ../../share/plans { Payback, Plan, Side, Visit }
import ../../share/schedules { Schedule }
import ./date_fields { RangeFields, StartField, range_of, start_of }
import ./day_picker { DayPicker }
import ./schedule_views { Balance, ShownSchedule, VisitTitle, kind_of }
import ./timeline { Kind }
import ./words

table Say               | text: Literal? {
  possible(dates: Text) | `Possible days: {dates}`
  at_most(count: Int)   | `The debt allows a payback of {count, plural, one {# day} other {up to # days}}.`
}

Say is translated

// `begun` has the hosts whose visits can no longer be moved. `wanted` takes the place of the
// vacation in `start`, and is shown even if it isn't possible.
pub view Planner(
  start: ShownSchedule,
  openings: Openings,
  begun: [Side] = [],
  wanted: Period? = none,
  on.send: Plan,
) {
  var range = range_of(wanted else start.schedule.at_proposer?.period)
  var return_from = start_of(start.schedule.at_partner?.period)

  live vacation = @range.period()
  live sized = sized_plan(openings, @vacation, @return_from)

  // A return visit that has begun can't be resized, so then the vacation has to match it.
  live is_mismatched =
    begun.has(:partner) and @sized is some(sized) and sized.at_partner != start.schedule.at_partner
  live plan = if @is_mismatched { none } else { @sized }
  live return_visit = if begun.has(:partner) {
    start.schedule.at_partner?.period
  } else {
    @plan?.at_partner.period
  }

  live fits = @plan is some(plan)
    and openings.at_proposer.has_room_for(plan.at_proposer.period)
    and openings.at_partner.has_room_for(plan.at_partner.period)

  <form class="planner" on.submit={if @plan is some(plan) { await on.send(plan) }}>
    <p class="muted">
      {translate(
        "In the first calendar, pick a first and a last day. In the second, pick only a start."
      )}
    </p>
    <div class="cards">
      <VisitPicker
        kind={kind_of(:proposer, start.side)}
        partner={start.partner}
        opening={openings.at_proposer}
        chosen={@vacation}
        has_begun={begun.has(:proposer)}
        on.pick={@range.pick(value)}
      >
        <RangeFields range={edit @range} disabled={begun.has(:proposer)}/>
      </VisitPicker>
      <VisitPicker
        kind={kind_of(:partner, start.side)}
        partner={start.partner}
        opening={openings.at_partner}
        chosen={@return_visit}
        has_begun={begun.has(:partner)}
        on.pick={@return_from = value}
      >
        <StartField first={edit @return_from} sized={@return_visit} disabled={begun.has(:partner)}/>
      </VisitPicker>
    </div>
    <SendCard can_send={@fits}>
      if @plan is some(plan) {
        <Balance shown={start.with_dates(schedules.of(plan))}/>
      } else if @is_mismatched {
        <p class="alert danger" role="alert">
          {translate("One visit has begun, so give the other a length that matches it.")}
        </p>
      } else {
        <p class="muted">
          {translate("Fill in all three dates, with the first day before the last.")}
        </p>
      }
    </SendCard>
  </form>
}

// `owed` is what the partner owes the reader, which decides whose farm the visit is at.
pub view PaybackPlanner(
  owed: Int,
  opening: Opening,
  side: Side,
  partner: Str,
  start: Period? = none,
  on.send: Payback,
) {
  live host = if owed > 0 { side } else { side.other() }
  live most_days = plans.payback_days(owed.abs(), opening.milkings_per_day)

  var range = range_of(start else opening.suggestion(@most_days))

  live chosen = @range.period()
  live payback = @chosen.map(period => Payback {
    host: @host,
    visit: Visit { period, milkings_per_day: opening.milkings_per_day },
  })

  live fits =
    @chosen is some(period) and period.days() <= @most_days and opening.has_room_for(period)

  <form class="planner" on.submit={if @payback is some(payback) { await on.send(payback) }}>
    <p class="muted">"{say(:at_most(@most_days))} {translate("Pick a first and a last day.")}"</p>
    <div class="cards">
      <VisitPicker
        kind={kind_of(@host, side)}
        partner={partner}
        opening={opening}
        chosen={@chosen}
        on.pick={@range.pick(value)}
      >
        <RangeFields range={edit @range}/>
      </VisitPicker>
      <SendCard can_send={@fits}>
        if @payback is some(payback) {
          if payback.visit.period.days() > @most_days {
            <p class="alert danger" role="alert">
              {translate("That payback is longer than the debt now allows.")}
            </p>
          } else {
            schedule = schedules.of_payback(payback)
            <Balance
              shown={ShownSchedule { schedule, side, partner }}
              leaves={owed + schedule.remainder(side)}
            />
          }
        } else {
          <p class="muted">
            {translate("Fill in both dates, with the first day before the last.")}
          </p>
        }
      </SendCard>
    </div>
  </form>
}

// Once days have been given up, or a payback is agreed, the visit that's still to come keeps its
// length, so only its start is chosen.
pub view StartPlanner(agreed: ShownSchedule, host: Side, opening: Opening, on.send: Schedule) {
  var first = start_of(agreed.schedule.at(host)?.period)
  live schedule = if @first is some(first) {
    agreed.schedule.moved(host, first.day_number())
  } else {
    none
  }

  live chosen = @schedule?.at(host)?.period
  live fits = @chosen is some(period) and opening.has_room_for(period)

  <form class="planner" on.submit={if @schedule is some(schedule) { await on.send(schedule) }}>
    <p class="muted">
      {
        if agreed.schedule.is_payback {
          translate("A payback that's moved has to keep its length.")
        } else {
          translate("Days have been given up, so a visit that's moved has to keep its length.")
        }
      }
    </p>
    <div class="cards">
      <VisitPicker
        kind={kind_of(host, agreed.side)}
        partner={agreed.partner}
        opening={opening}
        chosen={@chosen}
        misfit={translate("Some of these days aren't possible. Choose another start.")}
        on.pick={@first = value}
      >
        <StartField first={edit @first} sized={@chosen}/>
      </VisitPicker>
      <SendCard can_send={@fits}>
        <Balance shown={agreed}/>
      </SendCard>
    </div>
  </form>
}

view VisitPicker(
  kind: Kind,
  partner: Str,
  opening: Opening,
  chosen: Period?,
  has_begun: Bool = false,
  misfit: Text? = none,
  on.pick: Date,
  children: view(),
) {
  <div class="card stack {kind.name}">
    <h2><VisitTitle kind={kind} partner={partner}/></h2>
    <div class="date-fields">children()</div>
    if has_begun {
      <p class="muted">{translate("A visit that has begun can't be moved.")}</p>
    } else {
      <DayPicker windows={opening.windows} chosen={chosen} on.pick={on.pick(value)}/>
      <small class="muted">{say(:possible(opening.windows.map(words.period).join(" · ")))}</small>
    }
    if chosen is some(period) and not opening.has_room_for(period) {
      <p class="alert danger" role="alert">
        {
          misfit else translate(
            "Some of these days aren't possible. Move this visit, or make the exchange shorter."
          )
        }
      </p>
    }
  </div>
}

view SendCard(can_send: Bool, children: view()) {
  <div class="card stack">
    children()
    <button class="primary" disabled={not can_send}>{translate("Send these dates")}</button>
  </div>
}

fn sized_plan(openings: Openings, vacation: Period?, return_from: Date?) -> Plan? {
  visit = Visit { period: try vacation, milkings_per_day: openings.at_proposer.milkings_per_day }
  plans.sized(visit, (try return_from).day_number(), openings.at_partner.milkings_per_day)
}
