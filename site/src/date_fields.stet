// The fields in which a planner's dates are typed.
import messages { translate }
import time { Date }
import ../../share/periods { Period }
import ./layout { Field }
import ./words

// A visit's first and last day, as far as they've been chosen.
pub data DateRange { first: Date?, last: Date?, is_picking_last: Bool = false }

pub fn range_of(period: Period?) -> DateRange {
  DateRange { first: start_of(period), last: period.map(it => Date.from_day_number(it.last)) }
}

pub fn start_of(period: Period?) -> Date? { period.map(it => Date.from_day_number(it.first)) }

pub fn DateRange.period(self) -> Period? { periods.between_dates(try @first, try @last) }

// One click picks the first day, and the next picks the last.
pub fn DateRange.pick(edit self, date: Date) {
  is_last = @is_picking_last and @first is some(start) and start <= date
  if not is_last { @first = date }
  @last = date
  @is_picking_last = not is_last
}

pub view RangeFields(edit range: DateRange, disabled: Bool = false) {
  <Field label={translate("First day")} type="date" value={edit @range.first} disabled={disabled}/>
  <Field label={translate("Last day")} type="date" value={edit @range.last} disabled={disabled}/>
}

// For a visit whose length isn't chosen. `sized` has the days that it comes to.
pub view StartField(edit first: Date?, sized: Period?, disabled: Bool = false) {
  <Field label={translate("Starts on")} type="date" value={edit @first} disabled={disabled}/>
  <label>{translate("Sized to match")} <output>{sized.map(words.period) else "—"}</output></label>
}
