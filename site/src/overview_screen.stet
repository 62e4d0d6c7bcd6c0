// An adviser's list of every exchange.
import fields
import messages { translate }
import extra/data_table { DataTable, column }
import ../../share/periods { Day }
import ../../share/plans { Side }
import ../../share/terms { Terms }
import ../../src/calendar
import ../../src/overview { ListedExchange }
import ./exchange_views
import ./layout { Shell }
import ./schedule_views { Total }
import ./words

view OverviewScreen() at "/overview" in Shell {
  live all = await Server.overview.exchanges()
  live today = await Server.calendar.current_day()
  live agreed = @all.map(exchange => exchange.terms).filter(it => it.status is :agreed)
  live paybacks = @agreed.filter(it => it.schedule.is_payback)

  <title>{translate("Exchanges")}</title>
  <h1>{translate("Exchanges")}</h1>
  <dl class="stats">
    <Total label={translate("Agreed exchanges")} all={@agreed.size} in_paybacks={@paybacks.size}/>
    <Total
      label={translate("Days of vacation")}
      all={@agreed.sum(days)}
      in_paybacks={@paybacks.sum(days)}
    />
    <Total
      label={translate("Milkings traded")}
      all={@agreed.sum(milkings)}
      in_paybacks={@paybacks.sum(milkings)}
    />
  </dl>
  <section><ExchangeTable rows={@all.map(exchange => as_row(exchange, @today))}/></section>
}

fn days(terms: Terms) -> Int { Side.all.sum(host => terms.schedule.days_at(host)) }
fn milkings(terms: Terms) -> Int { Side.all.sum(host => terms.counted_at(host)) }

data Row {
  id: Text,
  host: Text,
  visit: Text,
  helper: Text,
  return_visit: Text,
  remainder: Int?,
  status: Text,
}

Row is fields.Fields

// A payback's one visit goes first, whoever proposed it.
fn as_row(exchange: ListedExchange, today: Day) -> Row {
  ListedExchange { id, proposer, partner, terms } = exchange
  first = terms.schedule.as_payback()?.host else Side.proposer
  Row {
    id,
    host: if first is :proposer { proposer } else { partner },
    visit: describe(terms, first),
    helper: if first is :proposer { partner } else { proposer },
    return_visit: if terms.schedule.is_payback {
      translate("A payback, with no return visit.")
    } else {
      describe(terms, :partner)
    },
    remainder: if terms.schedule.is_payback { none } else { terms.remainder(:proposer).abs() },
    status: exchange_views.status_label(terms, today),
  }
}

fn describe(terms: Terms, host: Side) -> Text {
  visit = terms.schedule.at(host) else return translate("Dropped")
  counted = "{words.period(visit.period)} · {words.milkings(terms.counted_at(host))}"
  missed = terms.missed.at(host)
  if missed > 0 { "{counted} · {words.missed(missed)}" } else { counted }
}

view ExchangeTable(rows: List<Row>) {
  live columns = [
    column("host", translate("Visit to"), cell_class: "wrap"),
    column("helper", translate("Return visit to"), cell_class: "wrap"),
    column("remainder", translate("Remainder")),
    column("status", translate("Status"), filter: true),
  ]
  live table = data_table.table(rows, row => row.id, @columns)

  <DataTable
    table={@table}
    label={translate("Exchanges")}
    empty={translate("Nobody has proposed an exchange yet.")}
  >
    view cell(row, field) {
      match field {
        "host" => <div class="two-lines">"{row.host} " <small>{row.visit}</small></div>
        "helper" => <div class="two-lines">"{row.helper} " <small>{row.return_visit}</small></div>
        else => "{@table.cell_text(row, field)}"
      }
    }
  </DataTable>
}
