// A farmer's own farm.
import ../../src/farms
import ./layout { Shell }
import ./profile_form { ProfileForm }

view FarmScreen() at "/" in Shell {
  live profile = await Server.farms.mine()

  <h1>"My farm"</h1>
  <ProfileForm saved={@profile}/>
}
