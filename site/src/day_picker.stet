// Two months of a calendar, in which only the days of some windows can be picked.
import icons { Icon }
import locale
import messages { translate }
import time { Date, YearMonth }
import ../../share/periods { Day, Period }

pub view DayPicker(windows: [Period], chosen: Period?, on.pick: Date) {
  var month = month_of(chosen?.first else windows.first()?.first else 0)
  live next_month = @month.plus_months(1) else @month

  // A date that's typed in may be in a month that isn't showing.
  task follow_choice {
    restart on chosen

    day = chosen?.first else return
    if month_of(day) != @next_month and windows.any(window => window.has(day)) {
      @month = month_of(day)
    }
  }

  <div class="picker">
    <button
      type="button"
      class="ghost icon small earlier"
      aria-label={translate("Earlier months")}
      disabled={windows.all(window => month_of(window.first) >= @month)}
      on.click={@month = @month.plus_months(-1) else @month}
    >
      <Icon name={icons.chevron_left}/>
    </button>
    <Month month={@month} windows={windows} chosen={chosen} on.pick={on.pick(value)}/>
    <Month month={@next_month} windows={windows} chosen={chosen} on.pick={on.pick(value)}/>
    <button
      type="button"
      class="ghost icon small later"
      aria-label={translate("Later months")}
      disabled={windows.all(window => month_of(window.last) <= @next_month)}
      on.click={@month = @next_month}
    >
      <Icon name={icons.chevron_right}/>
    </button>
  </div>
}

view Month(month: YearMonth, windows: [Period], chosen: Period?, on.pick: Date) {
  <div class="month">
    <b>{locale.date(month.first_day(), :month_and_year)}</b>
    for weekday in 1..=7 {
      <small aria-hidden="true">{locale.weekday_name(weekday).first_bytes(2)}</small>
    }
    for _blank in 1..month.first_day().weekday() { <span></span> }
    for date in month.first_day().through(month.last_day()) key date.day_number() {
      <button
        type="button"
        class="plain day"
        aria-label={locale.date(date, :long)}
        aria-pressed={chosen?.has(date.day_number()) == true}
        disabled={not windows.any(window => window.has(date.day_number()))}
        on.click={on.pick(date)}
      >
        "{date.day}"
      </button>
    }
  </div>
}

fn month_of(day: Day) -> YearMonth { Date.from_day_number(day).year_month() }
