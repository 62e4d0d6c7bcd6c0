// A farmer's own farm.
import messages { translate }
import widgets/tabs
import ../../src/calendar
import ../../src/farms
import ../../src/handovers
import ./dry_periods_editor { DryPeriodsEditor }
import ./farm_views { ReviewBadge }
import ./handover_views { HandoverForm }
import ./layout { Shell }
import ./profile_form { ProfileForm }

type Tab = details | dry | handover

fn Tab.label(self) -> Text {
  match self {
    :details => translate("Details")
    :dry => translate("Dry periods")
    :handover => translate("Handover notes")
  }
}

view FarmScreen(edit tab: Tab = :details) at "/farm" in Shell {
  live farm = await Server.farms.mine()
  live handover = await Server.handovers.mine()
  live today = await Server.calendar.current_day()

  <title>{translate("My farm")}</title>
  if @farm is some(farm) {
    <header>
      <hgroup><h1>{farm.card.profile.name}</h1><p>{farm_views.byline(farm.card)}</p></hgroup>
      <ReviewBadge review={farm.review}/>
    </header>
    if farm.review is :sent_back(reason) { <SentBack reason={reason}/> }
    <tabs.Tabs
      id="farm"
      aria-label={translate("My farm")}
      items={Tab.all}
      selected={@tab}
      on.select={@tab = value}
    >
      view label(item) { {item.label()} }
    </tabs.Tabs>
    <tabs.Panel id="farm" class="stack readable">
      match @tab {
        :details => <ProfileForm saved={farm.card.profile}/>
        :dry => <DryPeriodsEditor periods={farm.card.dry_periods} today={@today}/>
        :handover => <HandoverForm saved={@handover}/>
      }
    </tabs.Panel>
  } else {
    <h1>{translate("Register your farm")}</h1>
    <ProfileForm saved={none} on.save={@tab = :dry}/>
  }
}

view SentBack(reason: Str) {
  <div class="card stack attention">
    <h2>{translate("Your adviser has sent your farm back")}</h2>
    <p class="written">{reason}</p>
    <button on.click={await Server.farms.ask_again()}>{translate("Ask for approval again")}</button>
  </div>
}
