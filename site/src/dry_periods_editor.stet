// A herd's dry periods, with forms to add and change them.
import messages { translate }
import time { Date }
import widgets/dialog
import ../../share/periods { Day, Period }
import ../../src/dry_periods
import ./layout { Field }
import ./timeline { Strip, Timeline }
import ./words

pub view DryPeriodsEditor(periods: [Period], today: Day) {
  <p class="muted">
    {translate(
      "When does your whole herd stop being milked? These are the only days on which you can be asked to go away."
    )}
  </p>
  if periods.is_empty() {
    <p class="empty">{translate("You have no dry period to come. Add one to find partners.")}</p>
  } else {
    <Timeline today={today} strips={[Strip { label: "", bars: timeline.bars(:dry, periods) }]}/>
  }
  <ul class="list">
    for period in periods key period.first { <PeriodRow period={period}/> }
  </ul>
  <form
    class="card"
    on.submit={
      await Server.dry_periods.add(form)
      form.reset()
    }
  >
    <div class="fields">
      <Field label={translate("First dry day")} name="first" type="date" required/>
      <Field label={translate("Last dry day")} name="last" type="date" required/>
    </div>
    <footer><button class="primary">{translate("Add a dry period")}</button></footer>
  </form>
}

view PeriodRow(period: Period) {
  // This is the period as it was when its form opened, so that a later change isn't overwritten.
  var editing: Period? = none

  <li>
    <div>
      <strong>{words.period(period)}</strong>
      <small>{words.days(period.days())}</small>
    </div>
    <button on.click={@editing = period}>{translate("Change")}</button>
    <button
      class="ghost"
      on.click={
        seen = period
        if await dialog.confirm(
          translate("Remove this dry period?"),
          detail: words.period(seen),
          accept: translate("Remove it"),
          is_destructive: true,
        ) {
          await Server.dry_periods.remove(seen)
        }
      }
    >
      {translate("Remove")}
    </button>
    if @editing is some(editing) {
      <ChangeDialog period={editing} on.close={@editing = none}/>
    }
  </li>
}

view ChangeDialog(period: Period, on.close) {
  <dialog.Dialog aria-label={translate("Change a dry period")} on.close={on.close()}>
    <h2>{translate("Change a dry period")}</h2>
    <form
      on.submit={
        // allow(unchecked-edit): The call is refused unless `period` is still saved as it was.
        await Server.dry_periods.change(period, form)
        on.close()
      }
    >
      (first, last) = (Date.from_day_number(period.first), Date.from_day_number(period.last))
      <Field label={translate("First day")} name="first" type="date" value={first} required/>
      <Field label={translate("Last day")} name="last" type="date" value={last} required/>
      <footer>
        <button type="button" on.click={on.close()}>{translate("Cancel")}</button>
        <button class="primary">{translate("Save")}</button>
      </footer>
    </form>
  </dialog.Dialog>
}
