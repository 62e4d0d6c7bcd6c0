// A schedule's two visits and their balance, as the farmer on one `side` sees them.
import icons { Icon }
import messages { translate }
import ../../share/plans { Side, Visit }
import ../../share/schedules { Missed, Schedule }
import ./debt_views
import ./timeline { Kind }
import ./words

table Say                                | text: Literal? {
  milks_for_you(name: Text)              | `{name} milks for you`
  you_milk_for(name: Text)               | `You milk for {name}`
  they_give_more(name: Text, count: Int) | `Remainder: {name} gives {count, plural, one {# milking} other {# milkings}} more than you.`
  you_give_more(name: Text, count: Int)  | `Remainder: you give {count, plural, one {# milking} other {# milkings}} more than {name}.`
}

Say is translated

// A schedule as one of its two farmers sees it. `partner` is the other's name.
pub data ShownSchedule { schedule: Schedule, missed: Missed = Missed {}, side: Side, partner: Text }

pub fn ShownSchedule.with_dates(self, schedule: Schedule) -> ShownSchedule {
  ShownSchedule { ..self, schedule }
}

pub fn kind_of(host: Side, side: Side) -> Kind {
  if host == side { :vacation } else { :relief }
}

// The hosts of the visits, in the order that those take place. One that's dropped is last.
pub fn hosts_in_order(schedule: Schedule) -> List<Side> {
  if schedule.as_payback() is some(payback) { return [payback.host] }
  Side.all.sorted_by(host => schedule.at(host)?.period.first else Int.max_value())
}

pub view VisitTitle(kind: Kind, partner: Str) {
  <span class="visit-title {kind.name}">
    <i>
      <Icon name={if kind is :vacation { icons.sun } else { icons.milk }}/>
    </i>
    {if kind is :vacation { translate("Your vacation") } else { say(:you_milk_for(partner)) }}
  </span>
}

// If the schedule would replace another, the dates that it changes are shown struck out.
pub view Visits(shown: ShownSchedule, replaces: Schedule? = none) {
  ShownSchedule { schedule, missed, side, partner } = shown

  <div class="visits">
    for host in hosts_in_order(schedule) key host {
      kind = kind_of(host, side)
      <div class="visit {kind.name}" class.dropped={schedule.at(host) is none}>
        <VisitTitle kind={kind} partner={partner}/>
        if schedule.at(host) is some(visit) {
          <strong>{words.period(visit.period)}</strong>
          <small>"{words.weekdays(visit.period)} · {words.days(visit.period.days())}"</small>
          if missed.at(host) > 0 {
            <small class="missed">{words.missed(missed.at(host))}</small>
          }
        } else {
          <strong>{translate("Dropped")}</strong>
        }
        if replaces?.at(host) is some(agreed) and agreed != schedule.at(host) {
          <del>{words.period(agreed.period)}</del>
        }
      </div>
    }
  </div>
}

// `leaves` is what the reader would be owed, if this is a payback that's still to be decided.
pub view Balance(shown: ShownSchedule, leaves: Int? = none) {
  ShownSchedule { schedule, missed, side, partner } = shown
  most = max(schedule.milkings_at(:proposer), schedule.milkings_at(:partner))

  <div class="balance">
    for host in [side, side.other()].filter(it => hosts_in_order(schedule).has(it)) key host {
      <MilkingsBar
        label={
          if host == side { say(:milks_for_you(partner)) } else { say(:you_milk_for(partner)) }
        }
        kind={kind_of(host, side)}
        kept={schedule.at(host)}
        missed={missed.at(host)}
        most={most}
      />
    }
    <p class="remainder">
      <Icon name={icons.scale}/>{remainder(shown, leaves)}
    </p>
  </div>
}

const max_blocks = 70

// A bar whose length is the visit's milkings, with a block for each day if there's room.
view MilkingsBar(label: Str, kind: Kind, kept: Visit?, missed: Int, most: Int) {
  live counted = (kept?.milkings() else 0) - missed

  <div class="milkings {kind.name}">
    <span>{label}</span>
    <span class="sum">
      if kept is some(visit) {
        "{words.days(visit.period.days())} × {visit.milkings_per_day} "
        if missed > 0 { "− {missed} " }
        "= "
      }
      <b>{words.milkings(@counted)}</b>
    </span>
    if kept is some(visit) {
      <div class="blocks" style.width="{@counted * 100 / most}%">
        blocks = if missed == 0 and visit.period.days() <= max_blocks {
          visit.period.days()
        } else {
          1
        }
        for _block in 0..blocks { <span></span> }
      </div>
    }
  </div>
}

pub fn remainder(shown: ShownSchedule, leaves: Int?) -> Text {
  ShownSchedule { schedule, missed, side, partner } = shown
  if leaves is some(owed) { return debt_views.describe_left(owed, partner) }
  if schedule.is_payback { return translate("A payback, with no return visit.") }
  extra = schedule.remainder(side, missed: missed)
  if extra > 0 { return say(:you_give_more(partner, extra)) }
  if extra < 0 { return say(:they_give_more(partner, -extra)) }
  translate("An even trade, with no remainder.")
}

// A figure for a list of `stats`, with the part of it that comes from paybacks.
pub view Total(label: Str, all: Int, in_paybacks: Int) {
  <div>
    <dt>{label}</dt><dd>"{all}"</dd>
    if in_paybacks > 0 { <dd>{words.in_paybacks(in_paybacks)}</dd> }
  </div>
}
