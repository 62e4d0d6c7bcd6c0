// One farm, for an adviser to approve or send back.
import calls
import messages { translate }
import router
import widgets/dialog
import widgets/toasts
import ../../src/calendar
import ../../src/farms { ReviewedFarm }
import ../../src/reviews
import ./farm_views { FarmFacts, ReviewBadge }
import ./layout { Shell }
import ./timeline { Strip, Timeline }
import ./words

view ReviewScreen(id: Text) at "/farms/{id}" in Shell {
  live shown = await Server.reviews.one(id)
  live today = await Server.calendar.current_day()
  live card = @shown.farm.card

  <title>{@card.profile.name}</title>
  <header>
    <hgroup><h1>{@card.profile.name}</h1><p>{farm_views.byline(@card)}</p></hgroup>
    <ReviewBadge review={@shown.farm.review}/>
  </header>
  if @shown.farm.review is :sent_back(reason) { <p class="alert danger written">{reason}</p> }
  <div class="card stack"><FarmFacts farm={@card}/></div>
  <div class="card stack">
    <h2>{translate("Dry periods")}</h2>
    if @card.dry_periods.is_empty() {
      <p class="muted">{translate("This farmer hasn't entered a dry period to come.")}</p>
    } else {
      <p>{@card.dry_periods.map(words.period).join(" · ")}</p>
      <Timeline
        today={@today}
        strips={[Strip { label: "", bars: timeline.bars(:dry, @card.dry_periods) }]}
      />
    }
  </div>
  if @shown.may_review {
    <Verdict farm={@shown.farm}/>
  } else if @shown.farm.review is not :closed {
    <p class="muted">{translate("Another adviser has to review your own farm.")}</p>
  }
}

view Verdict(farm: ReviewedFarm) {
  live decision = calls.deciding_on(farm)
  var is_explaining = false

  <div class="row">
    if farm.review is not :approved {
      <button
        class="primary"
        on.click={
          await Server.reviews.approve(@decision.seen)
          finish(translate("The farm is approved."))
        }
      >
        {translate("Approve this farm")}
      </button>
    }
    <button on.click={@is_explaining = true}>{translate("Send it back…")}</button>
  </div>
  if @is_explaining {
    <dialog.Dialog aria-label={translate("Send this farm back")} on.close={@is_explaining = false}>
      <h2>{translate("Send this farm back")}</h2>
      <p class="muted">
        {translate(
          "It won't be offered to other farmers. Exchanges that are already agreed will stand."
        )}
      </p>
      <form
        on.submit={
          await Server.reviews.send_back(@decision.seen, form)
          finish(translate("The farm has been sent back."))
        }
      >
        <div>
          <label>
            {translate("What should the farmer do?")} <textarea name="reason" required></textarea>
          </label>
        </div>
        <footer>
          <button type="button" on.click={@is_explaining = false}>{translate("Cancel")}</button>
          <button class="danger">{translate("Send back")}</button>
        </footer>
      </form>
    </dialog.Dialog>
  }
}

fn finish(notice: Str) {
  toasts.show(notice, kind: :success)
  router.push("/farms")
}
