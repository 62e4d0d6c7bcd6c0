// An exchange's messages and history, with a form to add to them.
import messages { translate }
import widgets/relative_time { RelativeTime }
import ../../share/schedules { Schedule }
import ../../src/threads { Event, ShownEntry }
import ./schedule_views { hosts_in_order }
import ./words

table Say                                  | text: Literal? {
  proposed(first: Text, second: Text)      | `Dates proposed: {first} and {second}`
  proposed_payback(dates: Text)            | `Payback proposed: {dates}`
  asked_to_record(count: Int, dates: Text) | `Asked to record {count, plural, one {# missed milking} other {# missed milkings}} for {dates}`
  kept_both(first: Text, second: Text)     | `Resulting dates: {first} and {second}`
  kept_one(dates: Text)                    | `Resulting dates: {dates}`
}

Say is translated

pub view Thread(id: Text, entries: [ShownEntry], partner: Text) {
  <div class="card stack">
    <h2>{translate("Messages and history")}</h2>
    <ol class="thread">
      for i, entry in entries key i {
        <li
          class.own={entry.is_own}
          class.message={entry.event is :wrote(_)}
          class.replaced={entry.was_replaced}
        >
          <small>
            <b>
              {if entry.is_own { translate("You") } else { partner }}
            </b>
            " · "
            <RelativeTime at={entry.at} is_past={true}/>
          </small>
          <p class="written">{describe(entry.event)}</p>
          if entry.was_replaced {
            <em class="warning">{translate("This request was replaced, and no longer stands.")}</em>
          }
        </li>
      }
    </ol>
    <form
      on.submit={
        await Server.threads.write(id, form)
        form.reset()
      }
    >
      <div>
        <label>{translate("Your message")} <textarea name="message" required></textarea></label>
      </div>
      <button>{translate("Send")}</button>
    </form>
  </div>
}

fn describe(event: Event) -> Text {
  match event {
    :wrote(message) => message
    :asked(some(schedule)) if schedule.is_payback => say(:proposed_payback(dates_of(schedule)[0]))
    :asked(some(schedule)) => {
      dates = dates_of(schedule)
      say(:proposed(dates[0], dates[1]))
    }
    :asked(none) => translate("Asked to call the exchange off")
    :asked_to_cut(:end_on(_, _), kept) =>
      "{translate("Asked to cut a visit short")}\n{dates_kept(kept)}"
    :asked_to_cut(:drop(_), kept) => "{translate("Asked to drop a visit")}\n{dates_kept(kept)}"
    :called_off_alone => translate("Called the exchange off alone")
    :cut_alone(:end_on(_, _), kept) => "{translate("Cut a visit short alone")}\n{dates_kept(kept)}"
    :cut_alone(:drop(_), kept) => "{translate("Dropped a visit alone")}\n{dates_kept(kept)}"
    :asked_to_record(visit, missed) => say(:asked_to_record(missed, words.period(visit.period)))
    :accepted => translate("Request accepted")
    :declined => translate("Request declined")
    :withdrew => translate("Request withdrawn")
  }
}

fn dates_of(schedule: Schedule) -> List<Text> {
  hosts_in_order(schedule).filter_map(host => schedule.at(host)?.period).map(words.period)
}

fn dates_kept(schedule: Schedule) -> Text {
  dates = dates_of(schedule)
  if dates is [first, second] { say(:kept_both(first, second)) } else { say(:kept_one(dates[0])) }
}
