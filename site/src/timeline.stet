// The coming year, or more, with a strip for each farm.
import locale
import messages { translate }
import time { Date, YearMonth }
import ../../share/periods { Day, Period }
import ./words

pub type Kind = dry | vacation | relief
pub data Bar { kind: Kind, period: Period, is_payback: Bool = false }
pub data Strip { label: Text, bars: List<Bar> }

pub fn Kind.label(self) -> Text {
  match self {
    :dry => translate("Herd dry")
    :vacation => translate("Your vacation")
    :relief => translate("You milk for them")
  }
}

pub fn bars(kind: Kind, dates: [Period]) -> List<Bar> { dates.map(period => Bar { kind, period }) }

pub view Timeline(today: Day, strips: [Strip]) {
  live months = months_shown(today, strips)
  live start = Date.from_day_number(today).with_day(1).day_number()
  live length = @months.sum(month => Int(month.last_day().day))

  <div class="timeline" class.long={@months.size > 15}>
    <div class="months" aria-hidden="true">
      for i, month in @months key i {
        <span style.width="{percent(month.last_day().day, @length)}%">
          <b>
            if i == 0 or month.month == 1 { "{month.year}" }
          </b>
          <span class="name">{locale.month_name(month.month, short: true)}</span>
          <span class="initial">{locale.month_name(month.month).first_bytes(1)}</span>
        </span>
      }
    </div>
    for i, strip in strips key i {
      <span class="label">{strip.label}</span>
      <div class="strip">
        for j, bar in strip.bars key j {
          if bar.period.last >= @start {
            <BarOnStrip bar={bar} start={@start} length={@length}/>
          }
        }
        <i style.left="{percent(today - @start, @length)}%" data-tip={translate("Today")}></i>
      </div>
    }
  </div>
}

view BarOnStrip(bar: Bar, start: Day, length: Int) {
  live first = max(bar.period.first, start)
  live mark = if bar.is_payback { "{translate("Payback")} · " } else { "" }
  live description = "{@mark}{bar.kind.label()} · {words.period(bar.period)}"

  <span
    class="bar {bar.kind.name}"
    class.payback={bar.is_payback}
    role="img"
    tabindex="0"
    aria-label={@description}
    data-tip={@description}
    style.left="{percent(@first - start, length)}%"
    style.width="{percent(bar.period.last - @first + 1, length)}%"
  ></span>
}

pub view Legend(kinds: [Kind], has_payback: Bool = false) {
  <p class="legend">
    <span class="in-milk">{translate("Herd in milk")}</span>
    for kind in kinds key kind { <span class={kind.name}>{kind.label()}</span> }
    if has_payback { <span class="payback">{translate("Payback")}</span> }
  </p>
}

// Twelve months, or as many as it takes to show every bar.
fn months_shown(today: Day, strips: [Strip]) -> List<YearMonth> {
  first = Date.from_day_number(today).year_month()
  last_day = strips.flat_map(strip => strip.bars.map(bar => bar.period.last)).max() else today
  first.through(max(first.plus_months(11) else first, Date.from_day_number(last_day).year_month()))
}

fn percent(days: Int, length: Int) -> F64 { F64(days * 10_000 / length) / 100.0 }
