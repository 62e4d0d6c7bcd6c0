// The page. Each screen is a view with an address. To add one, write it in a file of its own and
// import that file here.
import calls { CallError }
import messages { translate }
import site
import ./account_screen
import ./exchange_screen
import ./farm_screen
import ./farms_screen
import ./home_screen
import ./layout { Brand, Layout }
import ./overview_screen
import ./partners_screen
import ./people_screen
import ./planning_screens
import ./reset_screens
import ./review_screen
import ./welcome { Welcome }

// The page's settings, which an ordinary app leaves as they are.
const config = site.Config {}

// This takes a screen's place if there's no such address, or if a query that the screen awaits is
// refused.
view ErrorPage(error: CallError) at else in Layout {
  // If a session has just ended, the layout is already offering a sign-in.
  if error.kind is :signed_out and not Server.session_ended {
    <Welcome/>
  } else {
    <main class="flow narrow lobby">
      <Brand/>
      <h1>{error.message}</h1>
      <a href="/">{translate("Go to the first page")}</a>
    </main>
  }
}
