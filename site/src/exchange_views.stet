// How an exchange is shown, wherever it appears.
import messages { translate }
import ../../share/periods { Day }
import ../../share/terms { Change, Terms }
import ../../src/exchanges { OwnExchange }
import ./schedule_views { Balance, ShownSchedule, Visits }

pub fn shown(exchange: OwnExchange) -> ShownSchedule { shown_with(exchange, exchange.terms) }

pub fn shown_after(exchange: OwnExchange, change: Change) -> ShownSchedule {
  shown_with(exchange, exchange.terms.after(change))
}

fn shown_with(exchange: OwnExchange, terms: Terms) -> ShownSchedule {
  ShownSchedule {
    schedule: terms.schedule,
    missed: terms.missed,
    side: exchange.side,
    partner: exchange.partner.farmer,
  }
}

// The visits and the balance that a change would leave. `owed` is what the partner owes now.
pub view Outcome(exchange: OwnExchange, change: Change, owed: Int) {
  live after = shown_after(exchange, change)

  <Visits shown={@after} replaces={exchange.terms.agreed_schedule()}/>
  <Balance shown={@after} leaves={exchange.terms.owed_after(change, exchange.side, owed)}/>
}

pub fn status_label(terms: Terms, today: Day) -> Text {
  match terms.status {
    :proposed => translate("Proposed")
    :agreed if terms.schedule.is_over(today) => translate("Completed")
    :agreed if terms.schedule.has_begun(today) => translate("Under way")
    :agreed => translate("Agreed")
    :declined => translate("Declined")
    :withdrawn => translate("Withdrawn")
    :called_off => translate("Called off")
  }
}

pub view StatusBadge(terms: Terms, today: Day) {
  <span class="row">
    <span
      class="badge"
      class.success={terms.status is :agreed}
      class.warning={terms.status is :proposed}
    >
      {status_label(terms, today)}
    </span>
    if terms.schedule.is_payback { <span class="badge">{translate("Payback")}</span> }
  </span>
}

pub view ApprovalWarning(exchange: OwnExchange, today: Day) {
  if exchange.is_partner_disabled {
    <p class="alert warning">
      {translate("This farmer's account is disabled, so they can't answer you.")}
      if exchange.terms.status is :agreed {
        " {translate("You can give up the days that are still to come without them.")}"
      }
    </p>
  } else if exchange.terms.is_open(today) and not exchange.is_partner_approved {
    <p class="alert warning">
      {translate(
        "This farm isn't approved at the moment. Agreed dates stand, but ask your adviser if you're in doubt."
      )}
    </p>
  }
}
