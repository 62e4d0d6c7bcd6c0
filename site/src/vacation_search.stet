// The fields in which a farmer says when they want to be away.
import messages { translate }
import time { Date }
import ../../share/periods { Day, Period }
import ./layout { Field }

pub type Search = unfinished | backwards | too_soon | vacation(Period)

pub fn search_of(first: Date?, last: Date?, today: Day) -> Search {
  claim every days: Period {
    (result == :vacation(days))
      == (first?.day_number() == days.first
        and last?.day_number() == days.last
        and today < days.first)
  }

  (some(from), some(to)) = (first, last) else return :unfinished
  period = periods.between_dates(from, to) else return :backwards
  if period.first <= today { :too_soon } else { :vacation(period) }
}

// `children` says what was found.
pub view SearchFields(edit first: Date?, edit last: Date?, search: Search, children: view()) {
  fn clear() {
    @first = none
    @last = none
  }

  // Resetting a form also empties a date that's only half typed, which its var doesn't have.
  <form
    class="card stack"
    role="search"
    aria-label={translate("When do you want to be away?")}
    on.submit={}
  >
    <strong>{translate("When do you want to be away?")}</strong>
    <div class="days">
      <Field label={translate("First day")} type="date" value={edit @first}/>
      <Field label={translate("Last day")} type="date" value={edit @last}/>
      <button
        type="button"
        on.click={
          form.reset()
          clear()
        }
      >
        {translate("Clear the dates")}
      </button>
    </div>
    <div role="status">
      match search {
        :unfinished => {}
        :backwards => <p class="danger">{translate("The last day can't be before the first.")}</p>
        :too_soon => <p class="danger">{translate("The first day has to be after today.")}</p>
        :vacation(_) => children()
      }
    </div>
  </form>
}
