// Who owes whom. `owed` is what the partner owes the reader, and is negative if the reader owes.
import icons { Icon }
import messages { translate }
import ../../src/debts { Debt }
import ../../src/farms { FarmCard }
import ./words

table Say                                | text: Literal? {
  they_owe(name: Text, count: Int)       | `{name} owes you {count, plural, one {# milking} other {# milkings}}.`
  you_owe(name: Text, count: Int)        | `You owe {name} {count, plural, one {# milking} other {# milkings}}.`
  they_would_owe(name: Text, count: Int) | `After this, {name} would owe you {count, plural, one {# milking} other {# milkings}}.`
  you_would_owe(name: Text, count: Int)  | `After this, you would owe {name} {count, plural, one {# milking} other {# milkings}}.`
}

Say is translated

pub fn owed_by(all: [Debt], partner_id: Str) -> Int {
  all.first_where(debt => debt.partner.id == partner_id)?.owed else 0
}

fn describe(owed: Int, partner: Str) -> Text {
  if owed > 0 { say(:they_owe(partner, owed)) } else { say(:you_owe(partner, -owed)) }
}

pub fn describe_left(owed: Int, partner: Str) -> Text {
  if owed > 0 { return say(:they_would_owe(partner, owed)) }
  if owed < 0 { return say(:you_would_owe(partner, -owed)) }
  translate("After this, neither of you would owe anything.")
}

pub view Debts(all: [Debt]) {
  if all.is_empty() { return }
  <section aria-label={translate("Milkings owed")}>
    <h2>{translate("Milkings owed")}</h2>
    <div class="stack">
      for Debt { partner, owed } in all key partner.id {
        <div class="card row debt">
          <div class="two-lines">
            <b>{describe(owed, partner.farmer)}</b>
            <small>"{partner.profile.name} · {words.place(partner.profile)}"</small>
          </div>
          <PaybackLink partner={partner}/>
        </div>
      }
    </div>
  </section>
}

view PaybackLink(partner: FarmCard) {
  <a class="button end" href="/partners/{partner.id}/payback">{translate("Propose a payback")}</a>
}

pub view DebtNote(owed: Int, partner: FarmCard, offers_payback: Bool = false) {
  if owed == 0 { return }
  <p class="row debt">
    <Icon name={icons.scale}/><b>{describe(owed, partner.farmer)}</b>
    if offers_payback { <PaybackLink partner={partner}/> }
  </p>
}
