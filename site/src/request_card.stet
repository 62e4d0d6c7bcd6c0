// The request that's open on an exchange, with the buttons to answer or withdraw it.
import calls
import messages { translate }
import widgets/dialog
import ../../share/periods { Day }
import ../../share/terms { Change, Request }
import ../../src/exchanges { OwnExchange }
import ./debt_views
import ./exchange_views { Outcome }
import ./words

table Say                                         | text: Literal? {
  proposes(name: Text)                            | `{name} proposes these dates`
  proposes_payback(name: Text)                    | `{name} proposes this payback`
  asks_to_move(name: Text)                        | `{name} asks to change the dates`
  asks_to_call_off(name: Text)                    | `{name} asks to call this exchange off`
  asks_to_cut_short(name: Text)                   | `{name} asks to cut a visit short`
  asks_to_drop(name: Text)                        | `{name} asks to drop a visit`
  asks_to_record(name: Text)                      | `{name} asks to record missed milkings`
  recount(dates: Text, asked: Int, recorded: Int) | `Missed milkings for {dates}: {asked}, in place of {recorded}.`
  with_count(request: Text, count: Int, dates: Text) | `{request} ({count} for {dates})`
  will_go(request: Text)                          | `{request}. If you go ahead, that request is replaced, and can no longer be accepted.`
  waiting_for(name: Text)                         | `Waiting for {name} to answer.`
}

Say is translated

pub fn headline(exchange: OwnExchange, request: Request) -> Text {
  if request.by == exchange.side {
    own_headline(request.change)
  } else {
    partner_headline(request.change, exchange.partner.farmer)
  }
}

fn own_headline(change: Change) -> Text {
  match change {
    :propose(dates) if dates.is_payback => translate("You've proposed this payback")
    :propose(_) => translate("You've proposed these dates")
    :move(_) => translate("You've asked to change the dates")
    :call_off => translate("You've asked to call this exchange off")
    :cut(:end_on(_, _), _) => translate("You've asked to cut a visit short")
    :cut(:drop(_), _) => translate("You've asked to drop a visit")
    :record(_) => translate("You've asked to record missed milkings")
  }
}

fn partner_headline(change: Change, name: Str) -> Text {
  match change {
    :propose(dates) if dates.is_payback => say(:proposes_payback(name))
    :propose(_) => say(:proposes(name))
    :move(_) => say(:asks_to_move(name))
    :call_off => say(:asks_to_call_off(name))
    :cut(:end_on(_, _), _) => say(:asks_to_cut_short(name))
    :cut(:drop(_), _) => say(:asks_to_drop(name))
    :record(_) => say(:asks_to_record(name))
  }
}

// What a farmer has to be told before they ask for something else, or act alone.
pub fn replacing_warning(exchange: OwnExchange, today: Day) -> Text? {
  request = try exchange.terms.request_at_stake(today)
  var what = headline(exchange, request)
  if request.change is :record(count) and exchange.terms.agreed_visit(count.host) is some(visit) {
    what = say(:with_count(what, count.milkings, words.period(visit.period)))
  }

  say(:will_go(what))
}

pub view ReplacingWarning(exchange: OwnExchange, today: Day) {
  if replacing_warning(exchange, today) is some(warning) {
    <p class="alert warning replacing" role="alert">{warning}</p>
  }
}

pub view RequestCard(exchange: OwnExchange, request: Request, owed: Int, today: Day) {
  live terms = exchange.terms
  live change = request.change

  <div class="card stack request" class.attention={request.by != exchange.side}>
    <h2>{headline(exchange, request)}</h2>
    if @change is :record(count) and @terms.agreed_visit(count.host) is some(visit) {
      recorded = @terms.missed.at(count.host)
      <p class="recount">{say(:recount(words.period(visit.period), count.milkings, recorded))}</p>
    }
    if @change is not :call_off {
      <Outcome exchange={exchange} change={@change} owed={owed}/>
    } else if @terms.owed_after(:call_off, exchange.side, owed) is some(left) {
      <p><b>{debt_views.describe_left(left, exchange.partner.farmer)}</b></p>
    }
    if exchange.obstacle is some(obstacle) {
      <p class="alert warning">
        "{translate("This can't be accepted now.")} {translate(obstacle)}"
      </p>
    }
    if @change is :record(_) {
      <p class="muted">
        {translate("This counts only if you both accept it, and changes no dates.")}
      </p>
    } else if @terms.status is :agreed {
      <p class="muted">{translate("The agreed dates stand unless you both accept this.")}</p>
    }
    <Answers exchange={exchange} today={today}/>
  </div>
}

view Answers(exchange: OwnExchange, today: Day) {
  live decision = calls.deciding_on(exchange.terms)

  <div class="row">
    if exchange.terms.awaits(exchange.side, today) {
      if exchange.obstacle is none {
        <button
          class="primary"
          on.click={await Server.exchanges.accept(exchange.id, @decision.seen)}
        >
          {translate("Accept")}
        </button>
      }
      <button
        on.click={
          if await dialog.confirm(
            translate("Decline this request?"),
            accept: translate("Decline it"),
          ) {
            await Server.exchanges.decline(exchange.id, @decision.seen)
          }
        }
      >
        {translate("Decline")}
      </button>
    } else {
      <span class="status warning">{say(:waiting_for(exchange.partner.farmer))}</span>
      <button on.click={await Server.exchanges.withdraw(exchange.id, @decision.seen)}>
        {translate("Withdraw")}
      </button>
    }
    if exchange.terms.has_visit_to_move(today)
        and not exchange.is_partner_disabled
        and not exchange.terms.asks_about_missed() {
      <a class="button" href="/exchanges/{exchange.id}/dates">{translate("Suggest other dates")}</a>
    }
  </div>
}
