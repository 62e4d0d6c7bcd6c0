// A farmer's own farm.
import messages { translate }
import widgets/tabs
import ../../src/farms
import ./dry_periods_editor { DryPeriodsEditor }
import ./layout { Shell }
import ./profile_form { ProfileForm }
import ../../src/calendar

type Tab = details | dry

fn Tab.label(self) -> Text {
  match self {
    :details => translate("Details")
    :dry => translate("Dry periods")
  }
}

view FarmScreen(edit tab: Tab = :details) at "/" in Shell {
  live farm = await Server.farms.mine()
  live today = await Server.calendar.current_day()

  <title>{translate("My farm")}</title>
  <h1>{@farm?.card.profile.name else translate("Register your farm")}</h1>
  if @farm is some(farm) {
    <tabs.Tabs
      id="farm"
      aria-label={translate("My farm")}
      items={Tab.all}
      selected={@tab}
      on.select={@tab = value}
    >
      view label(item) { {item.label()} }
    </tabs.Tabs>
    <tabs.Panel id="farm" class="stack readable">
      match @tab {
        :details => <ProfileForm saved={farm.card.profile}/>
        :dry => <DryPeriodsEditor periods={farm.card.dry_periods} today={@today}/>
      }
    </tabs.Panel>
  } else {
    <ProfileForm saved={none} on.save={@tab = :dry}/>
  }
}
