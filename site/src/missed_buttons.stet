// The buttons to record missed milkings, one for each visit that has ended.
import calls
import messages { translate }
import widgets/dialog
import ../../share/periods { Day }
import ../../share/plans { Side, Visit }
import ../../share/terms { MissedCount }
import ../../src/exchanges { OwnExchange }
import ./exchange_views { shown_after }
import ./layout { Field }
import ./request_card { ReplacingWarning }
import ./schedule_views { Balance, hosts_in_order }
import ./words

table Say                          | text: Literal? {
  record(dates: Text)              | `Record missed milkings for {dates}`
  limits(most: Int, recorded: Int) | `Enter a number from 0 to {most}. It replaces the {recorded} that's recorded, so it has to differ.`
}

Say is translated

pub view MissedButtons(exchange: OwnExchange, owed: Int, today: Day) {
  for host in hosts_in_order(exchange.terms.schedule) key host {
    if exchange.terms.agreed_visit(host) is some(visit) and visit.is_over(today) {
      <MissedButton exchange={exchange} host={host} visit={visit} owed={owed} today={today}/>
    }
  }
}

view MissedButton(exchange: OwnExchange, host: Side, visit: Visit, owed: Int, today: Day) {
  var is_open = false

  <button class="opener" on.click={@is_open = true}>
    {say(:record(words.period(visit.period)))}
  </button>
  if @is_open {
    <MissedDialog
      exchange={exchange}
      host={host}
      visit={visit}
      owed={owed}
      today={today}
      on.close={@is_open = false}
    />
  }
}

view MissedDialog(
  exchange: OwnExchange,
  host: Side,
  visit: Visit,
  owed: Int,
  today: Day,
  on.close,
) {
  var typed: Int? = none
  live terms = exchange.terms
  live decision = calls.deciding_on(@terms)
  live title = say(:record(words.period(visit.period)))
  live recorded = @terms.missed.at(host)
  live count = if @typed is some(milkings)
      and 0 <= milkings <= visit.milkings()
      and milkings != @recorded {
    some(MissedCount { host, milkings })
  } else {
    none
  }

  <dialog.Dialog class="recording" aria-label={@title} on.close={on.close()}>
    <h2>{@title}</h2>
    <form
      on.submit={
        if @count is some(count) {
          await Server.exchanges.ask_to_record(exchange.id, @decision.seen, count)
          await on.close()
        }
      }
    >
      <ReplacingWarning exchange={exchange} today={today}/>
      <Field label={translate("Milkings missed")} inputmode="numeric" value={edit @typed}/>
      if @count is some(count) {
        <Balance
          shown={shown_after(exchange, :record(count))}
          leaves={@terms.owed_after(:record(count), exchange.side, owed)}
        />
      } else {
        <p class="alert" class.danger={@typed is not none} role="status">
          {say(:limits(visit.milkings(), @recorded))}
        </p>
      }
      <p class="muted">
        {translate("This counts only if you both accept it, and changes no dates.")}
      </p>
      <footer>
        <button type="button" on.click={on.close()}>{translate("Cancel")}</button>
        <button class="primary" disabled={@count is none}>{translate("Ask")}</button>
      </footer>
    </form>
  </dialog.Dialog>
}
