// The screens that have a planner: for a new exchange, for a payback, and for other dates.
import calls
import messages { translate }
import router
import time { Date }
import widgets/dialog
import ../../share/openings { Openings }
import ../../share/periods { Day, Period }
import ../../share/plans { Payback, Side }
import ../../share/schedules { Schedule }
import ../../share/terms { Terms }
import ../../src/calendar
import ../../src/debts { PaybackOffer }
import ../../src/exchanges { OwnExchange }
import ../../src/matching
import ./date_fields { DateRange }
import ./debt_views { DebtNote, owed_by }
import ./exchange_views { shown }
import ./farm_views { FarmFacts }
import ./layout { Shell }
import ./planner { PaybackPlanner, Planner, StartPlanner }
import ./request_card { ReplacingWarning, replacing_warning }
import ./schedule_views { ShownSchedule, hosts_in_order }
import ./words

// `first` and `last` are the vacation that was searched for, if any.
view ProposalScreen(
  id: Text,
  first: Date? = none,
  last: Date? = none,
) at "/partners/{id}" in Shell {
  live candidate = await Server.matching.candidate(id)
  live own_debts = await Server.debts.mine()
  live farm = @candidate.farm
  live wanted = DateRange { first, last }.period()

  <title>{@farm.profile.name}</title>
  <hgroup>
    <h1>{@farm.profile.name}</h1>
    <p>"{farm_views.byline(@farm)} · {words.distance(@candidate.km)}"</p>
  </hgroup>
  <div class="card stack"><FarmFacts farm={@farm}/></div>
  <DebtNote owed={owed_by(@own_debts, id)} partner={@farm} offers_payback={true}/>
  if @candidate.open_proposal is some(proposal) {
    <OpenProposal id={proposal}/>
  } else if @candidate.fit is :good(openings) and openings.suggestion() is some(suggested) {
    found = if @wanted is some(vacation) { openings.plan_for(vacation) } else { none }
    <Planner
      start={ShownSchedule {
        schedule: schedules.of(found else suggested),
        side: :proposer,
        partner: @farm.farmer,
      }}
      wanted={@wanted}
      openings={openings}
      on.send={
        proposal = await Server.exchanges.propose(id, value)
        router.push("/exchanges/{proposal}")
      }
    />
  } else {
    <p class="empty">{farm_views.mismatch(@candidate) else ""}</p>
  }
}

view OpenProposal(id: Text) {
  <p class="alert">
    <span>
      {translate("There's already a proposal between your two farms. Settle that one first.")} " "
      <a href="/exchanges/{id}">{translate("See the proposal")}</a>
    </span>
  </p>
}

view PaybackScreen(id: Text) at "/partners/{id}/payback" in Shell {
  live offer = await Server.debts.payback_offer(id)
  live farm = @offer.debt.partner

  <title>{translate("Propose a payback")}</title>
  <hgroup><h1>{translate("Propose a payback")}</h1><p>{@farm.profile.name}</p></hgroup>
  <div class="card stack"><FarmFacts farm={@farm}/></div>
  <DebtNote owed={@offer.debt.owed} partner={@farm}/>
  if @offer.open_proposal is some(proposal) {
    <OpenProposal id={proposal}/>
  } else {
    <PaybackDays
      offer={@offer}
      side={:proposer}
      on.send={
        proposal = await Server.exchanges.propose_payback(id, value)
        router.push("/exchanges/{proposal}")
      }
    />
  }
}

// Offers the days that are possible, or says why there are none.
view PaybackDays(offer: PaybackOffer, side: Side, start: Period? = none, on.send: Payback) {
  live is_host = offer.debt.owed > 0

  match offer.room {
    :open(opening) => <PaybackPlanner
      key={@is_host}
      owed={offer.debt.owed}
      opening={opening}
      side={side}
      partner={offer.debt.partner.farmer}
      start={start}
      on.send={await on.send(value)}
    />
    :nothing_owed => <Why text={translate("Neither of you owes the other any milkings.")}/>
    :not_approved => <Why text={translate("Both farms have to be approved by an adviser first.")}/>
    :too_small => <Why text={translate("The debt is too small for a whole day of payback.")}/>
    :unknown_parlor if @is_host => <Why
      text={translate("Your partner can't run your kind of parlor.")}
    />
    :unknown_parlor => <Why text={translate("Your partner's parlor isn't one that you can run.")}/>
    :no_dates if @is_host => <Why
      text={translate(
        "There's no day to come on which their herd is dry, yours is in milk, and you're both free."
      )}
    />
    :no_dates => <Why
      text={translate(
        "There's no day to come on which your herd is dry, theirs is in milk, and you're both free."
      )}
    />
  }
}

view Why(text: Str) { <p class="empty">{text}</p> }

// Until a payback is agreed, other dates for it are chosen as the first were.
view OtherPaybackDays(exchange: OwnExchange, on.send: Payback) {
  live offer = Server.debts.payback_offer(exchange.partner.id)
  live proposed = exchange.terms.schedule.as_payback()?.visit.period

  if @offer is some(offer) {
    <PaybackDays
      offer={offer}
      side={exchange.side}
      start={if exchange.obstacle is none { @proposed } else { none }}
      on.send={await on.send(value)}
    />
  }
}

// What can still be chosen, when a farmer suggests other dates.
type Choice = too_late | no_room | payback_days | start_of_visit(host: Side) | both_visits

fn choice_for(terms: Terms, openings: Openings, today: Day) -> Choice {
  if not terms.has_visit_to_move(today) { return :too_late }
  if terms.schedule.is_payback and terms.status is :proposed { return :payback_days }
  if hosts_in_order(terms.schedule).any(host => openings.at(host).windows.is_empty()) {
    return :no_room
  }

  // An agreed payback keeps its length, and so does what's left after a cut.
  if terms.schedule.as_payback() is some(payback) { return :start_of_visit(payback.host) }
  if terms.schedule.is_cut and terms.host_to_come(today) is some(host) {
    return :start_of_visit(host)
  }

  :both_visits
}

// The planner opens on the move that's been asked for, if that could still be accepted.
fn dates_to_start_from(exchange: OwnExchange) -> ShownSchedule {
  match exchange.terms.request?.change {
    some(:move(dates)) if exchange.obstacle is none => shown(exchange).with_dates(dates)
    else => shown(exchange)
  }
}

view OtherDatesScreen(id: Text) at "/exchanges/{id}/dates" in Shell {
  live exchange = await Server.exchanges.one(id)
  live openings = await Server.matching.room_to_move(id)
  live own_debts = await Server.debts.mine()
  live today = await Server.calendar.current_day()
  live owed = owed_by(@own_debts, @exchange.partner.id)
  live decision = calls.deciding_on(@exchange.terms)
  live begun = @exchange.terms.begun_at(@today)

  // The warning above the planner may be out of sight by the time that the dates are sent.
  fn send(wanted: Schedule) {
    if replacing_warning(@exchange, @today) is some(warning) {
      question = translate("Replace the open request?")
      if not await dialog.confirm(question, warning, accept: translate("Replace it")) { return }
    }

    await Server.exchanges.ask(id, @decision.seen, wanted)
    router.push("/exchanges/{id}")
  }

  <title>{translate("Suggest other dates")}</title>
  <header>
    <hgroup>
      <h1>{translate("Suggest other dates")}</h1><p>{@exchange.partner.profile.name}</p>
    </hgroup>
    <a class="button" href="/exchanges/{id}">{translate("Back to the exchange")}</a>
  </header>
  <ReplacingWarning exchange={@exchange} today={@today}/>
  <DebtNote owed={@owed} partner={@exchange.partner}/>
  match choice_for(@exchange.terms, @openings, @today) {
    :too_late => <Why text={translate("A visit that has begun can't be moved.")}/>
    :no_room => <Why text={translate("No dates suit you both")}/>
    :payback_days => <OtherPaybackDays
      exchange={@exchange}
      on.send={await send(schedules.of_payback(value))}
    />
    :start_of_visit(host) => <StartPlanner
      agreed={shown(@exchange)}
      host={host}
      opening={@openings.at(host)}
      on.send={await send(value)}
    />
    // If a visit begins while this is open, it starts over, so that it shows the agreed dates.
    :both_visits => <Planner
      key={@begun.size}
      start={dates_to_start_from(@exchange)}
      openings={@openings}
      begun={@begun}
      on.send={await send(schedules.of(value))}
    />
  }
}
