// What a farmer has left to do before they can have a vacation. Once they've had an exchange, it
// leaves out the steps that are done, and it goes away once they all are.
import icons { Icon }
import messages { translate }
import ../../src/farms { ReviewedFarm }
import ./farm_views

pub view FirstSteps(farm: ReviewedFarm?, has_exchange: Bool) {
  live has_dates = farm?.card.dry_periods.is_empty() == false
  live is_approved = farm?.review == :approved

  if @has_dates and @is_approved and has_exchange { return }
  <ol>
    <Step
      number={1}
      title={translate("Register your farm")}
      hint={translate("Your herd, your parlor, and the other kinds that you can run.")}
      is_done={farm is not none}
      hides_if_done={has_exchange}
    >
      <a class="button primary" href="/farm">{translate("Describe my farm")}</a>
    </Step>
    <Step
      number={2}
      title={translate("Say when your herd rests")}
      hint={translate("Those are the days on which you could milk for someone else.")}
      is_done={@has_dates}
      hides_if_done={has_exchange}
    >
      if farm is not none {
        <a class="button primary" href="/farm?tab=dry">{translate("Add a dry period")}</a>
      }
    </Step>
    <Step
      number={3}
      title={translate("Get your adviser's approval")}
      hint={translate("You'll get an email when they've looked at your farm.")}
      is_done={@is_approved}
      hides_if_done={has_exchange}
    >
      if farm is some(own) { <a href="/farm">{farm_views.review_label(own.review)}</a> }
    </Step>
    <Step
      number={4}
      title={translate("Propose an exchange")}
      hint={translate("Choose your vacation, and the return visit is sized to match.")}
      is_done={has_exchange}
      hides_if_done={has_exchange}
    >
      if @has_dates and @is_approved {
        <a class="button primary" href="/partners">{translate("Find a partner")}</a>
      }
    </Step>
  </ol>
}

view Step(
  number: Int,
  title: Str,
  hint: Str,
  is_done: Bool,
  hides_if_done: Bool,
  children: view(),
) {
  if is_done and hides_if_done { return }
  <li class="card" class.done={is_done}>
    <span class="mark">
      if is_done {
        <Icon name={icons.check}/>
        <span class="sr-only">{translate("Done")}</span>
      } else {
        "{number}"
      }
    </span>
    <h3>{title}</h3>
    if not is_done {
      <small class="muted">{hint}</small>
      children()
    }
  </li>
}
