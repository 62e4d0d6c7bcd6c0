// A farmer's year: their totals, their calendar and their exchanges.
import messages { translate }
import router
import ../../share/periods { Day }
import ../../src/account
import ../../src/calendar
import ../../src/debts { Debt }
import ../../src/exchanges { OwnExchange }
import ../../src/farms { FarmCard }
import ./debt_views { Debts, owed_by }
import ./exchange_views { ApprovalWarning, StatusBadge, shown }
import ./farm_views
import ./first_steps { FirstSteps }
import ./layout { Shell }
import ./request_card
import ./schedule_views { Total, Visits }
import ./timeline { Bar, Kind, Legend, Strip, Timeline, bars }

view HomeScreen() at "/" in Shell {
  live farm = await Server.farms.mine()
  live all = await Server.exchanges.mine()
  live own_debts = await Server.debts.mine()
  live today = await Server.calendar.current_day()
  live is_adviser = await Server.account.is_adviser()
  live others = @all.filter(it => not it.terms.awaits(it.side, @today))
  live open = @others.filter(it => it.terms.is_open(@today)).sorted_by(first_day)

  task send_adviser_to_work {
    if @is_adviser and @farm is none { router.replace("/farms") }
  }

  <title>{translate("My year")}</title>
  <header>
    <hgroup>
      <h1>{translate("My year")}</h1>
      if @farm is some(farm) { <p>{farm.card.profile.name}</p> }
    </hgroup>
    if not @all.is_empty() {
      <a class="button primary" href="/partners">{translate("Find a partner")}</a>
    }
  </header>
  <Group
    title={translate("Waiting for your answer")}
    members={@all.filter(it => it.terms.awaits(it.side, @today)).sorted_by(first_day)}
    own_debts={@own_debts}
    today={@today}
  />
  <FirstSteps farm={@farm} has_exchange={not @all.is_empty()}/>
  if @farm is some(farm) {
    <Year farm={farm.card} agreed={@all.filter(it => it.terms.status is :agreed)} today={@today}/>
  }
  <Debts all={@own_debts}/>
  <Group
    title={translate("Agreed exchanges")}
    members={@open.filter(it => it.terms.status is :agreed)}
    own_debts={@own_debts}
    today={@today}
  />
  <Group
    title={translate("Your proposals")}
    members={@open.filter(it => it.terms.status is :proposed)}
    own_debts={@own_debts}
    today={@today}
  />
  <Group
    title={translate("Earlier exchanges")}
    members={@others.filter(it => not it.terms.is_open(@today)).reversed()}
    own_debts={@own_debts}
    today={@today}
  />
}

fn first_day(exchange: OwnExchange) -> Day {
  exchange.terms.schedule.visits().map(it => it.period.first).min() else panic("it has a visit")
}

fn days_off(agreed: [OwnExchange], today: Day) -> Int {
  vacations = agreed.filter_map(it => it.terms.schedule.at(it.side))
  vacations.sum(it => max(0, it.period.last - max(it.period.first, today) + 1))
}

fn got(exchange: OwnExchange) -> Int { exchange.terms.counted_at(exchange.side) }
fn given(exchange: OwnExchange) -> Int { exchange.terms.counted_at(exchange.side.other()) }

fn visit_bars(agreed: [OwnExchange], kind: Kind) -> List<Bar> {
  agreed.filter_map(it => {
    visit = try it.terms.schedule.at(if kind is :vacation { it.side } else { it.side.other() })
    some(Bar { kind, period: visit.period, is_payback: it.terms.schedule.is_payback })
  })
}

view Year(farm: FarmCard, agreed: [OwnExchange], today: Day) {
  live paybacks = agreed.filter(it => it.terms.schedule.is_payback)
  live remainder = agreed.sum(it => it.terms.remainder(it.side))
  live strip = Strip {
    label: "",
    bars: bars(:dry, farm.dry_periods)
      + visit_bars(agreed, :vacation)
      + visit_bars(agreed, :relief),
  }

  <div class="card stack year">
    <Timeline today={today} strips={[@strip]}/>
    <Legend kinds={Kind.all} has_payback={not @paybacks.is_empty()}/>
    if not agreed.is_empty() {
      <dl class="stats">
        <Total
          label={translate("Days off to come")}
          all={days_off(agreed, today)}
          in_paybacks={days_off(@paybacks, today)}
        />
        <Total
          label={translate("Milkings you get")}
          all={agreed.sum(got)}
          in_paybacks={@paybacks.sum(got)}
        />
        <Total
          label={translate("Milkings you give")}
          all={agreed.sum(given)}
          in_paybacks={@paybacks.sum(given)}
        />
        <div><dt>{remainder_label(@remainder)}</dt><dd>"{@remainder.abs()}"</dd></div>
      </dl>
      <small class="muted">
        {translate("The milkings are those of all your agreed exchanges, past and to come.")}
      </small>
    }
  </div>
}

fn remainder_label(remainder: Int) -> Text {
  if remainder > 0 { return translate("Extra milkings you give") }
  if remainder < 0 { return translate("Extra milkings you get") }
  translate("Remainder")
}

view Group(title: Str, members: [OwnExchange], own_debts: [Debt], today: Day) {
  if members.is_empty() { return }
  <section aria-label={title}>
    <h2>{title}</h2>
    <div class="stack">
      for exchange in members {
        <ExchangeTile
          exchange={exchange}
          owed={owed_by(own_debts, exchange.partner.id)}
          today={today}
        />
      }
    </div>
  </section>
}

view ExchangeTile(exchange: OwnExchange, owed: Int, today: Day) {
  OwnExchange { id, side, partner, terms, .. } = exchange
  leaves = if terms.status is :proposed {
    terms.owed_after(:propose(terms.schedule), side, owed)
  } else {
    none
  }

  <a
    class="card tile"
    class.attention={terms.awaits(side, today)}
    class.dropped={terms.status is :declined | :withdrawn | :called_off}
    href="/exchanges/{id}"
  >
    <div class="summary">
      <StatusBadge terms={terms} today={today}/>
      <h3>{partner.profile.name}</h3>
      <small class="muted">{farm_views.byline(partner)}</small>
      <small>{schedule_views.remainder(shown(exchange), leaves)}</small>
      <ApprovalWarning exchange={exchange} today={today}/>
      if terms.open_request(today) is some(request) {
        <b class="primary">"{request_card.headline(exchange, request)} →"</b>
      }
    </div>
    <Visits shown={shown(exchange)}/>
  </a>
}
