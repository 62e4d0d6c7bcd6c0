// How a farm is shown, wherever it appears.
import icons { Icon }
import locale
import messages { translate }
import ../../src/farms { FarmCard, Review }
import ../../src/matching { Candidate }
import ./words

pub fn byline(farm: FarmCard) -> Text { "{farm.farmer} · {words.place(farm.profile)}" }

pub view FarmFacts(farm: FarmCard) {
  live profile = farm.profile

  <dl class="facts">
    <div><dt>{translate("Herd")}</dt><dd>{words.goats(@profile.goats)}</dd></div>
    <div>
      <dt>{translate("Milking")}</dt><dd>{words.milkings_per_day(@profile.milkings_per_day)}</dd>
    </div>
    <div><dt>{translate("Parlor")}</dt><dd>{words.parlor(@profile.parlor)}</dd></div>
    <div>
      <dt>{translate("Can run")}</dt><dd>{locale.list(@profile.can_run.map(words.parlor))}</dd>
    </div>
  </dl>
  if not @profile.about.is_blank() { <p class="written muted">{@profile.about}</p> }
}

// Says why a farm isn't a match, or returns none if it is.
pub fn mismatch(candidate: Candidate) -> Text? {
  match candidate.fit {
    :good(_) => none
    :cannot_run_theirs => translate("You can't run their parlor")
    :cannot_run_yours => translate("They can't run your parlor")
    :no_dates => translate("No dates suit you both")
  }
}

pub fn review_label(review: Review) -> Text {
  match review {
    :waiting => translate("Waiting for approval")
    :approved => translate("Approved")
    :sent_back(_) => translate("Sent back")
    :closed => translate("Account disabled")
  }
}

pub view ReviewBadge(review: Review) {
  <span
    class="badge"
    class.success={review is :approved}
    class.warning={review is :waiting}
    class.danger={review is :sent_back(_)}
  >
    if review is :approved { <Icon name={icons.badge_check}/> }
    {review_label(review)}
  </span>
}
