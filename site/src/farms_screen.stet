// An adviser's list of the farms, with those that are waiting for approval first.
import fields
import messages { translate }
import extra/data_table { DataTable, column }
import ../../src/farms { Review, ReviewedFarm }
import ../../src/reviews
import ./farm_views { ReviewBadge }
import ./layout { Shell }
import ./words

view FarmsScreen() at "/farms" in Shell {
  live all = await Server.reviews.all()
  live waiting = @all.filter(farm => farm.review is :waiting).map(farm => farm.card)

  <title>{translate("Farms")}</title>
  <h1>{translate("Farms")}</h1>
  <section>
    <h2>{translate("Waiting for approval")}</h2>
    if @waiting.is_empty() {
      <p class="muted">{translate("No farm is waiting for you.")}</p>
    }
    <div class="cards">
      for farm in @waiting {
        <a class="card tile" href="/farms/{farm.id}">
          <h3>{farm.profile.name}</h3>
          <small class="muted">{farm_views.byline(farm)}</small>
          <span class="primary">{translate("Review this farm")} " →"</span>
        </a>
      }
    </div>
  </section>
  <section>
    <h2>{translate("All farms")}</h2>
    <FarmTable rows={@all.map(as_row)}/>
  </section>
}

data Row {
  id: Text,
  name: Text,
  farmer: Text,
  place: Text,
  goats: Int,
  parlor: Text,
  dry: Text,
  status: Text,
  review: Review,
}

Row is fields.Fields

fn as_row(farm: ReviewedFarm) -> Row {
  ReviewedFarm { card, review } = farm
  Row {
    id: card.id,
    name: card.profile.name,
    farmer: card.farmer,
    place: words.place(card.profile),
    goats: card.profile.goats,
    parlor: words.parlor(card.profile.parlor),
    dry: card.dry_periods.first().map(words.period) else "—",
    status: farm_views.review_label(review),
    review,
  }
}

view FarmTable(rows: List<Row>) {
  live columns = [
    column("name", translate("Farm"), cell_class: "wrap", also_shows: ["farmer", "place"]),
    column("goats", translate("Goats")),
    column("parlor", translate("Parlor"), filter: true),
    column("dry", translate("Next dry period"), sortable: false),
    column("status", translate("Status"), filter: true),
  ]
  live table = data_table.table(rows, row => row.id, @columns, default_sort: "name")

  <DataTable
    table={@table}
    label={translate("All farms")}
    empty={translate("No farm has been registered yet.")}
  >
    view cell(row, field) {
      match field {
        "name" => <div class="two-lines">
          <a class="row-link" href="/farms/{row.id}">{row.name}</a>
          <small>"{row.farmer} · {row.place}"</small>
        </div>
        "status" => <ReviewBadge review={row.review}/>
        else => "{@table.cell_text(row, field)}"
      }
    }
  </DataTable>
}
