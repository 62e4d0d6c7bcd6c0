// One exchange, as one of its two farmers sees it.
import calls
import messages { translate }
import widgets/dialog
import ../../share/periods { Day }
import ../../src/calendar
import ../../src/debts
import ../../src/exchanges { OwnExchange }
import ../../src/handovers
import ../../src/threads
import ./cut_buttons { CutButtons }
import ./debt_views { DebtNote, owed_by }
import ./exchange_views { ApprovalWarning, StatusBadge, shown }
import ./farm_views { FarmFacts }
import ./handover_views { PartnerHandover }
import ./layout { Shell }
import ./missed_buttons { MissedButtons }
import ./request_card { RequestCard, replacing_warning }
import ./schedule_views { Balance, Visits }
import ./thread_view { Thread }

view ExchangeScreen(id: Text) at "/exchanges/{id}" in Shell {
  live exchange = await Server.exchanges.one(id)
  live entries = await Server.threads.entries(id)
  live handover = await Server.handovers.of_partner(id)
  live own_debts = await Server.debts.mine()
  live today = await Server.calendar.current_day()
  live partner = @exchange.partner
  live owed = owed_by(@own_debts, @partner.id)

  <title>{@partner.profile.name}</title>
  <header>
    <hgroup><h1>{@partner.profile.name}</h1><p>{farm_views.byline(@partner)}</p></hgroup>
    <StatusBadge terms={@exchange.terms} today={@today}/>
  </header>
  <ApprovalWarning exchange={@exchange} today={@today}/>
  if @exchange.terms.schedule.is_payback { <DebtNote owed={@owed} partner={@partner}/> }
  <div class="panels">
    <div class="stack">
      if @exchange.terms.open_request(@today) is some(request) {
        <RequestCard exchange={@exchange} request={request} owed={@owed} today={@today}/>
      }
      if @exchange.terms.status is not :proposed {
        <Dates exchange={@exchange} owed={@owed} today={@today}/>
      }
      <PartnerHandover handover={@handover}/>
      <div class="card stack">
        <h2>{translate("Their farm")}</h2>
        <FarmFacts farm={@partner}/>
      </div>
    </div>
    <Thread id={id} entries={@entries} partner={@partner.farmer}/>
  </div>
}

view Dates(exchange: OwnExchange, owed: Int, today: Day) {
  live terms = exchange.terms

  <div class="card stack dates" class.dropped={@terms.status is not :agreed}>
    <h2>
      {
        if @terms.status is :agreed {
          translate("Agreed dates")
        } else if @terms.schedule.is_payback {
          translate("This visit won't take place")
        } else {
          translate("These visits won't take place")
        }
      }
    </h2>
    <Visits shown={shown(exchange)}/>
    <Balance shown={shown(exchange)}/>
    <div class="row changes">
      if exchange.is_partner_disabled {
        if @terms.status is :agreed and not @terms.schedule.has_begun(today) {
          <CallOffAloneButton exchange={exchange} owed={owed} today={today}/>
        }
      } else if @terms.has_visit_to_move(today)
          and (@terms.request is none or @terms.asks_about_missed()) {
        <a class="button" href="/exchanges/{exchange.id}/dates">
          {translate("Suggest other dates")}
        </a>
        if not @terms.schedule.has_begun(today) { <CallOffButton exchange={exchange} owed={owed}/> }
      }

      // A dialog that was opened to ask closes if the partner is disabled, rather than act alone.
      <CutButtons key={exchange.is_partner_disabled} exchange={exchange} owed={owed} today={today}/>
    </div>
    <div class="row counts"><MissedButtons exchange={exchange} owed={owed} today={today}/></div>
  </div>
}

// A payback's days are owed again once it's called off, so the question says what that comes to.
fn with_debt_left(detail: Str, exchange: OwnExchange, owed: Int) -> Text {
  left = exchange.terms.owed_after(:call_off, exchange.side, owed) else return detail
  "{debt_views.describe_left(left, exchange.partner.farmer)} {detail}"
}

view CallOffButton(exchange: OwnExchange, owed: Int) {
  live decision = calls.deciding_on(exchange.terms)

  <button
    class="ghost"
    on.click={
      question = translate("Ask to call this exchange off?")
      detail = translate("The agreed dates stand unless you both accept this.")
      if await dialog.confirm(
        question,
        with_debt_left(detail, exchange, owed),
        accept: translate("Ask"),
      ) {
        await Server.exchanges.ask(exchange.id, @decision.seen, none)
      }
    }
  >
    {translate("Ask to call it off")}
  </button>
}

view CallOffAloneButton(exchange: OwnExchange, owed: Int, today: Day) {
  live decision = calls.deciding_on(exchange.terms)

  <button
    on.click={
      question = translate("Call this exchange off alone?")
      var detail = translate("This takes effect at once, and can't be undone.")
      if replacing_warning(exchange, today) is some(warning) { detail = "{warning} {detail}" }
      if await dialog.confirm(
        question,
        with_debt_left(detail, exchange, owed),
        accept: translate("Confirm"),
        is_destructive: true,
      ) {
        await Server.exchanges.give_up_alone(exchange.id, @decision.seen, none)
      }
    }
  >
    {translate("Call it off alone")}
  </button>
}
