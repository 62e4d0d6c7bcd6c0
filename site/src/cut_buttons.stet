// The buttons to give up days once a visit has begun. Each first shows what would be left.
import calls
import messages { translate }
import time { Date }
import widgets/dialog
import ../../share/periods { Day }
import ../../share/plans { Side }
import ../../share/schedules { Schedule }
import ../../src/exchanges { OwnExchange }
import ./exchange_views { Outcome }
import ./layout { Field }
import ./request_card { ReplacingWarning }

pub view CutButtons(exchange: OwnExchange, owed: Int, today: Day) {
  if exchange.terms.host_to_cut_short(today) is some(host) {
    <CutShortButton key={host} exchange={exchange} host={host} owed={owed} today={today}/>
  }
  if exchange.terms.host_to_come(today) is some(host) {
    <DropButton exchange={exchange} host={host} owed={owed} today={today}/>
  }
}

view CutShortButton(exchange: OwnExchange, host: Side, owed: Int, today: Day) {
  var is_open = false
  var last: Date? = none
  live kept = if @last is some(last) and last.day_number() >= today {
    exchange.terms.schedule.after(:end_on(host, last.day_number()))
  } else {
    none
  }

  <button
    class="opener"
    on.click={
      @last = Date.from_day_number(today)
      @is_open = true
    }
  >
    {
      if exchange.is_partner_disabled {
        translate("Cut this visit short alone")
      } else {
        translate("Ask to cut this visit short")
      }
    }
  </button>
  if @is_open {
    <CutDialog
      title={translate("Cut this visit short")}
      exchange={exchange}
      today={today}
      kept={@kept}
      owed={owed}
      on.close={@is_open = false}
    >
      <Field label={translate("New last day")} type="date" value={edit @last}/>
      if @kept is none {
        <p class="alert danger" role="alert">
          {translate("Choose today or a later day, before the visit's present last day.")}
        </p>
      }
    </CutDialog>
  }
}

view DropButton(exchange: OwnExchange, host: Side, owed: Int, today: Day) {
  var is_open = false

  <button class="opener" on.click={@is_open = true}>
    {
      if exchange.is_partner_disabled {
        translate("Drop the next visit alone")
      } else {
        translate("Ask to drop the next visit")
      }
    }
  </button>
  if @is_open {
    <CutDialog
      title={translate("Drop the next visit")}
      exchange={exchange}
      today={today}
      kept={exchange.terms.schedule.after(:drop(host))}
      owed={owed}
      on.close={@is_open = false}
    >
      <p class="muted">{translate("A visit that's dropped can't be brought back.")}</p>
    </CutDialog>
  }
}

view CutDialog(
  title: Str,
  exchange: OwnExchange,
  today: Day,
  kept: Schedule?,
  owed: Int,
  on.close,
  children: view(),
) {
  live decision = calls.deciding_on(exchange.terms)
  live is_alone = exchange.is_partner_disabled

  <dialog.Dialog class="cut" aria-label={title} on.close={on.close()}>
    <h2>{title}</h2>
    <form
      on.submit={
        if kept is some(wanted) {
          if @is_alone {
            await Server.exchanges.give_up_alone(exchange.id, @decision.seen, wanted)
          } else {
            await Server.exchanges.ask(exchange.id, @decision.seen, wanted)
          }

          await on.close()
        }
      }
    >
      <ReplacingWarning exchange={exchange} today={today}/>
      children()
      if kept is not none {
        <Outcome exchange={exchange} change={exchange.terms.change_to(kept)} owed={owed}/>
      }
      <p class="muted">
        {
          if @is_alone {
            translate("This takes effect at once, and can't be undone.")
          } else {
            translate("The agreed dates stand unless you both accept this.")
          }
        }
      </p>
      <footer>
        <button type="button" on.click={on.close()}>{translate("Cancel")}</button>
        <button class={if @is_alone { "danger" } else { "primary" }} disabled={kept is none}>
          {if @is_alone { translate("Confirm") } else { translate("Ask") }}
        </button>
      </footer>
    </form>
  </dialog.Dialog>
}
