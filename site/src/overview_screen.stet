// An adviser's list of every exchange.
import fields
import messages { translate }
import extra/data_table { DataTable, column }
import ../../share/periods { Day }
import ../../share/plans { Visit }
import ../../src/calendar
import ../../src/overview { ListedExchange }
import ./layout { Shell }
import ./plan_views
import ./words

view OverviewScreen() at "/overview" in Shell {
  live all = await Server.overview.exchanges()
  live today = await Server.calendar.current_day()
  live agreed = @all.filter_map(exchange => exchange.terms.agreed_plan())
  live visits = @agreed.flat_map(plan => plan.visits())

  <title>{translate("Exchanges")}</title>
  <h1>{translate("Exchanges")}</h1>
  <dl class="stats">
    <div><dt>{translate("Agreed exchanges")}</dt><dd>"{@agreed.size}"</dd></div>
    <div>
      <dt>{translate("Days of vacation")}</dt><dd>"{@visits.sum(it => it.period.days())}"</dd>
    </div>
    <div><dt>{translate("Milkings traded")}</dt><dd>"{@visits.sum(it => it.milkings())}"</dd></div>
  </dl>
  <section><ExchangeTable rows={@all.map(exchange => as_row(exchange, @today))}/></section>
}

data Row {
  id: Text,
  proposer: Text,
  at_proposer: Text,
  partner: Text,
  at_partner: Text,
  remainder: Int,
  status: Text,
}

Row is fields.Fields

fn as_row(exchange: ListedExchange, today: Day) -> Row {
  ListedExchange { id, proposer, partner, terms } = exchange
  Row {
    id,
    proposer,
    at_proposer: describe(terms.plan.at_proposer),
    partner,
    at_partner: describe(terms.plan.at_partner),
    remainder: terms.plan.remainder(:proposer).abs(),
    status: plan_views.status_label(terms, today),
  }
}

fn describe(kept: Visit?) -> Text {
  visit = kept else return translate("Dropped")
  "{words.period(visit.period)} · {words.milkings(visit.milkings())}"
}

view ExchangeTable(rows: List<Row>) {
  live columns = [
    column("proposer", translate("Visit to"), cell_class: "wrap"),
    column("partner", translate("Return visit to"), cell_class: "wrap"),
    column("remainder", translate("Remainder")),
    column("status", translate("Status"), filter: true),
  ]
  live table = data_table.table(rows, row => row.id, @columns)

  <DataTable
    table={@table}
    label={translate("Exchanges")}
    empty={translate("Nobody has proposed an exchange yet.")}
  >
    view cell(row, field) {
      match field {
        "proposer" => <div class="two-lines">
          "{row.proposer} " <small>{row.at_proposer}</small>
        </div>
        "partner" => <div class="two-lines">"{row.partner} " <small>{row.at_partner}</small></div>
        else => "{@table.cell_text(row, field)}"
      }
    }
  </DataTable>
}
