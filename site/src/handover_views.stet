// The notes that a farmer leaves for their helper: the form for one's own, and a partner's.
import editing { Draft }
import icons { Icon }
import messages { translate }
import widgets/toasts
import ../../share/handover { Handover }
import ../../src/handovers
import ./layout { Field }

pub view HandoverForm(saved: Handover) {
  var draft = Draft.of(saved)

  <p class="muted">
    {translate(
      "A partner can read these from when you both agree to an exchange until it's over. Nobody else can, not even your adviser."
    )}
  </p>
  <form
    edits={edit @draft}
    key={1}
    data-never-store=""
    on.submit={
      await Server.handovers.save(form)
      toasts.show(translate("Your notes have been saved."), kind: :success)
    }
  >
    <div class="fields">
      <Field label={translate("Phone")} type="tel" autocomplete="tel" value={edit @draft.phone}/>
      <Field
        label={translate("Address")}
        autocomplete="street-address"
        value={edit @draft.address}
      />
    </div>
    <div>
      <label>
        {translate("Milking instructions")}
        <textarea
          class="tall"
          value={edit @draft.instructions}
          placeholder={translate(
            "Milking times, feed, the wash cycle, milk collection, the vet, where the keys are…"
          )}
        ></textarea>
      </label>
    </div>
    <footer><button class="primary">{translate("Save my notes")}</button></footer>
  </form>
}

pub view PartnerHandover(handover: Handover?) {
  <div class="card stack handover">
    <h2>{translate("Their handover notes")}</h2>
    if handover is some(notes) {
      if notes == Handover {} {
        <p class="muted">{translate("Your partner hasn't written any yet.")}</p>
      } else {
        <dl class="facts">
          <Note label={translate("Phone")} text={notes.phone}/>
          <Note label={translate("Address")} text={notes.address}/>
          <Note label={translate("Milking instructions")} text={notes.instructions}/>
        </dl>
      }
      <a href="/farm?tab=handover">{translate("Write your own notes for them")}</a>
    } else {
      <p class="muted">
        <Icon name={icons.lock}/> " "
        {translate(
          "You see each other's phone, address and instructions while an exchange is agreed and not yet over."
        )}
      </p>
    }
  </div>
}

view Note(label: Str, text: Str) {
  if not text.is_blank() {
    <div><dt>{label}</dt><dd class="written">{text}</dd></div>
  }
}
