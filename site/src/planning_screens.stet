// The two screens that have the planner: one for a new exchange, and one for other dates.
import calls
import messages { translate }
import router
import ../../share/plans { Side }
import ../../share/schedules { Schedule }
import ../../src/calendar
import ../../src/debts
import ../../src/exchanges
import ../../src/matching
import ./debt_views { DebtNote, owed_by }
import ./farm_views { FarmFacts }
import ./layout { Shell }
import ./partners_screen { distance, mismatch }
import ./planner { Planner, StartPlanner }

view ProposalScreen(id: Text) at "/partners/{id}" in Shell {
  live candidate = await Server.matching.candidate(id)
  live own_debts = await Server.debts.mine()
  live farm = @candidate.farm

  <title>{@farm.profile.name}</title>
  <hgroup>
    <h1>{@farm.profile.name}</h1>
    <p>"{farm_views.byline(@farm)} · {distance(@candidate.km)}"</p>
  </hgroup>
  <div class="card stack"><FarmFacts farm={@farm}/></div>
  <DebtNote owed={owed_by(@own_debts, id)} partner={@farm.farmer}/>
  if @candidate.open_proposal is some(proposal) {
    <p class="alert">
      <span>
        {translate("There's already a proposal between your two farms. Settle that one first.")} " "
        <a href="/exchanges/{proposal}">{translate("See the proposal")}</a>
      </span>
    </p>
  } else if @candidate.fit is :good(openings) and openings.suggestion() is some(start) {
    <Planner
      start={schedules.of(start)}
      openings={openings}
      side={:proposer}
      partner={@farm.farmer}
      on.send={
        proposal = await Server.exchanges.propose(id, value)
        router.push("/exchanges/{proposal}")
      }
    />
  } else {
    <p class="empty">{mismatch(@candidate) else ""}</p>
  }
}

view OtherDatesScreen(id: Text) at "/exchanges/{id}/dates" in Shell {
  live exchange = await Server.exchanges.one(id)
  live openings = await Server.matching.room_to_move(id)
  live own_debts = await Server.debts.mine()
  live today = await Server.calendar.current_day()
  live owed = owed_by(@own_debts, @exchange.partner.id)
  live decision = calls.deciding_on(@exchange.terms)
  live begun = @exchange.terms.begun_at(@today)
  live asked = @exchange.terms.request?.plan
  live requested = if @exchange.obstacle is none and @asked?.is_cut == false {
    @asked
  } else {
    none
  }

  fn send(wanted: Schedule) {
    await Server.exchanges.ask(id, @decision.seen, wanted)
    router.push("/exchanges/{id}")
  }

  <title>{translate("Suggest other dates")}</title>
  <header>
    <hgroup>
      <h1>{translate("Suggest other dates")}</h1><p>{@exchange.partner.profile.name}</p>
    </hgroup>
    <a class="button" href="/exchanges/{id}">{translate("Back to the exchange")}</a>
  </header>
  <DebtNote owed={@owed} partner={@exchange.partner.farmer}/>
  if not @exchange.terms.has_visit_to_move(@today) {
    <p class="empty">{translate("A visit that has begun can't be moved.")}</p>
  } else if Side.all.any(host => @openings.at(host).windows.is_empty()) {
    <p class="empty">{translate("No dates suit you both")}</p>
  } else if @exchange.terms.plan.is_cut and @exchange.terms.host_to_come(@today) is some(host) {
    <StartPlanner
      agreed={@exchange.terms.plan}
      host={host}
      opening={@openings.at(host)}
      side={@exchange.side}
      partner={@exchange.partner.farmer}
      on.send={await send(value)}
    />
  } else {
    // If a visit begins while this is open, it starts over, so that it shows the agreed dates.
    <Planner
      key={@begun.size}
      start={@requested else @exchange.terms.plan}
      openings={@openings}
      side={@exchange.side}
      partner={@exchange.partner.farmer}
      begun={@begun}
      on.send={await send(schedules.of(value))}
    />
  }
}
