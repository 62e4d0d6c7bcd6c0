// The farms that a farmer could trade with, and why the others don't fit.
import fields
import messages { translate }
import time { Date }
import extra/data_table { DataTable, column }
import ../../share/openings { Openings }
import ../../share/periods { Day, Period }
import ../../share/plans { Plan }
import ../../src/calendar
import ../../src/farms { FarmCard }
import ../../src/matching { Candidate }
import ./farm_views
import ./layout { Shell }
import ./timeline { Legend, Strip, Timeline }
import ./vacation_search { SearchFields, search_of }
import ./words

table Say                       | text: Literal? {
  longest_vacation(count: Int)  | `{count, plural, one {# day off} other {Up to # days off}}`
  found(count: Int, total: Int) | `{count} of {total, plural, one {# match} other {# matches}}`
  too_long(count: Int)          | `{count, plural, one {# match is} other {# matches are}} free then, but there's no room for a return visit that long. Try fewer days.`
  own_visit(dates: Text)        | `Your own agreed visit is in the way: {dates}.`
  own_dry_period(dates: Text)   | `Your own dry period is in the way: {dates}.`
}

Say is translated

// The search is made here, in what the server has already sent, so it calls nobody.
view PartnersScreen(edit first: Date? = none, edit last: Date? = none) at "/partners" in Shell {
  live own = await Server.farms.mine()
  live candidates = await Server.matching.candidates()
  live own_visits = await Server.matching.own_visits()
  live today = await Server.calendar.current_day()
  live others = @candidates.filter_map(as_row)
  live search = search_of(@first, @last, @today)
  live wanted = if @search is :vacation(period) { some(period) } else { none }

  <title>{translate("Partners")}</title>
  <hgroup>
    <h1>{translate("Partners")}</h1>
    <p>
      {translate(
        "Farms whose herds rest while yours is in milk, and the other way round. You can each run the other's parlor."
      )}
    </p>
  </hgroup>
  if @own is some(own) and own.review is :approved {
    if @others.size == @candidates.size {
      <p class="empty">
        {translate(
          "No farm matches yours yet. Check that your dry periods are up to date, and look again as more farms join."
        )}
      </p>
    } else {
      <SearchFields first={edit @first} last={edit @last} search={@search}>
        if @wanted is some(vacation) {
          <Found
            candidates={@candidates}
            vacation={vacation}
            own_visits={@own_visits}
            own_dry_periods={own.card.dry_periods}
          />
        }
      </SearchFields>
      if @candidates.any(it => is_listed(it, @wanted)) { <Legend kinds={[:dry]}/> }
    }
    <div class="cards matches">
      for candidate in @candidates key candidate.farm.id {
        if is_listed(candidate, @wanted) and candidate.fit is :good(openings) {
          <Match
            own={own.card}
            candidate={candidate}
            openings={openings}
            wanted={@wanted}
            today={@today}
          />
        }
      }
    </div>
    if not @others.is_empty() { <OtherFarms rows={@others}/> }
  } else {
    <p class="empty">
      {translate("You'll see your partners here once an adviser has approved your farm.")}
    </p>
  }
}

fn is_listed(candidate: Candidate, wanted: Period?) -> Bool {
  claim result
    == (candidate.fit is :good(free)
      and if wanted is some(days) {
        any plan: Plan { free.offer(plan) and plan.at_proposer.period == days }
      })

  :good(openings) = candidate.fit else return false
  vacation = wanted else return true
  openings.plan_for(vacation) is not none
}

view Found(
  candidates: [Candidate],
  vacation: Period,
  own_visits: [Period],
  own_dry_periods: [Period],
) {
  live listed = candidates.count(it => is_listed(it, vacation))
  live free = candidates.count(
    it => it.fit is :good(openings) and openings.at_proposer.has_room_for(vacation)
  )

  if @listed > 0 {
    <p>{say(:found(@listed, candidates.count(it => it.fit is :good(_))))}</p>
  } else if earliest_in_the_way(own_visits, vacation) is some(visit) {
    <p>{say(:own_visit(words.period(visit)))}</p>
  } else if earliest_in_the_way(own_dry_periods, vacation) is some(dry) {
    <p>{say(:own_dry_period(words.period(dry)))}</p>
  } else if @free == 0 {
    <p>{translate("No match can come on those days.")}</p>
  }
  if @free > @listed {
    <p class.muted={@listed > 0}>{say(:too_long(@free - @listed))}</p>
  }
}

fn earliest_in_the_way(taken: [Period], vacation: Period) -> Period? {
  taken.filter(period => period.overlaps(vacation)).min_by(period => period.first)
}

view Match(own: FarmCard, candidate: Candidate, openings: Openings, wanted: Period?, today: Day) {
  live farm = candidate.farm
  live strips = [
    Strip { label: translate("You"), bars: timeline.bars(:dry, own.dry_periods) },
    Strip { label: translate("Them"), bars: timeline.bars(:dry, @farm.dry_periods) },
  ]

  <article class="card stack">
    <div class="two-lines">
      <h3>{@farm.profile.name}</h3>
      <small>"{farm_views.byline(@farm)} · {words.distance(candidate.km)}"</small>
    </div>
    <div class="row">
      <span class="badge">{words.goats(@farm.profile.goats)}</span>
      <span class="badge">{words.milkings_per_day(@farm.profile.milkings_per_day)}</span>
      <span class="badge">{words.parlor(@farm.profile.parlor)}</span>
    </div>
    <Timeline today={today} strips={@strips}/>
    <div class="row">
      <strong>
        {wanted.map(words.period) else say(:longest_vacation(openings.longest_vacation()))}
      </strong>
      if candidate.open_proposal is some(id) {
        <a class="button end" href="/exchanges/{id}">{translate("See the proposal")}</a>
      } else {
        <a class="button primary end" href={planner_address(@farm.id, wanted)}>
          {translate("Propose dates")}
        </a>
      }
    </div>
  </article>
}

fn planner_address(id: Str, wanted: Period?) -> Href {
  vacation = wanted else return "/partners/{id}"
  (first, last) = (Date.from_day_number(vacation.first), Date.from_day_number(vacation.last))
  "/partners/{id}?first={first}&last={last}"
}

data Row { id: Text, name: Text, byline: Text, km: Int, parlor: Text, reason: Text }

Row is fields.Fields

fn as_row(candidate: Candidate) -> Row? {
  farm = candidate.farm
  Row {
    id: farm.id,
    name: farm.profile.name,
    byline: farm_views.byline(farm),
    km: candidate.km,
    parlor: words.parlor(farm.profile.parlor),
    reason: try farm_views.mismatch(candidate),
  }
}

view OtherFarms(rows: List<Row>) {
  live columns = [
    column("name", translate("Farm"), cell_class: "wrap", also_shows: ["byline"]),
    column("parlor", translate("Parlor")),
    column("reason", translate("Why not"), filter: true),
    column("km", translate("Distance")),
  ]
  live table = data_table.table(rows, row => row.id, @columns, default_sort: "km")

  <section>
    <h2>{translate("Farms that don't match")}</h2>
    <DataTable table={@table} label={translate("Farms that don't match")}>
      view cell(row, field) {
        match field {
          "name" => <div class="two-lines">{row.name} <small>{row.byline}</small></div>
          "km" => "{words.distance(row.km)}"
          else => "{@table.cell_text(row, field)}"
        }
      }
    </DataTable>
  </section>
}
