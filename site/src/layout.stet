// What the screens share.
import avatar { Avatar }
import icons { Icon }
import locale
import messages { translate }
import router
import widgets/dialog
import widgets/menus
import widgets/toasts
import widgets/tooltips
import ../../src/account
import ../../src/farms
import ./sign_in { SignInAgain }

// Goes around every screen.
pub view Layout(children: view()) {
  <title>{translate("Milking Weeks")}</title>
  if Server.session_ended { <SignInAgain/> }

  // An invisible screen keeps its typing and its scroll position.
  <div class.signed-out={Server.session_ended}>children()</div>

  // The last title wins, and the screen's may be private.
  if Server.session_ended { <title>{translate("Sign in again")}</title> }
}

// Goes around the screens that need an account.
pub view Shell(children: view()) in Layout {
  live name = await Server.account.my_name()
  live is_adviser = await Server.account.is_adviser()
  live farm = await Server.farms.mine()

  // Shows what partners and advisers have done meanwhile.
  task live { await Server.follow_changes() }

  <div class="shell">
    <header>
      <Brand/>
      <Links is_farming={@farm is not none or not @is_adviser} is_adviser={@is_adviser}/>
      <div class="row"><LanguageLink/><AccountMenu name={@name}/></div>
    </header>
    <main class="flow">children()</main>
  </div>
  <dialog.ConfirmDialog/>
  <toasts.ToastList/>
  <tooltips.Tooltips/>
}

view Links(is_farming: Bool, is_adviser: Bool) {
  <nav>
    if is_farming {
      <a href="/" aria-current={current(["", "exchanges"])}>
        <Icon name={icons.calendar_range}/>{translate("My year")}
      </a>
      <a href="/partners" aria-current={current(["partners"])}>
        <Icon name={icons.handshake}/>{translate("Partners")}
      </a>
    }
    if is_adviser {
      <a href="/farms" aria-current={current(["farms"])}>
        <Icon name={icons.clipboard_check}/>{translate("Farms")}
      </a>
      <a href="/overview" aria-current={current(["overview"])}>
        <Icon name={icons.scale}/>{translate("Exchanges")}
      </a>
      <a href="/people" aria-current={current(["people"])}>
        <Icon name={icons.users}/>{translate("People")}
      </a>
    }
    <a href="/farm" aria-current={current(["farm"])}>
      <Icon name={icons.warehouse}/>{translate("My farm")}
    </a>
  </nav>
}

// A link is the current one while the address begins with one of its sections.
fn current(sections: [Str]) -> Text? {
  section = router.segments().first() else ""
  if sections.has(section) { "page" } else { none }
}

pub view Brand() {
  <a class="brand" href="/"><img src="/goat.svg" alt=""/>{translate("Milking Weeks")}</a>
}

// It keeps the rest of the address, which may have a search in it.
pub view LanguageLink() {
  if locale.language().starts_with("fr") {
    <a
      class="button ghost small"
      href={router.with_current_query("?lang=en")}
      lang="en"
      aria-label="English"
    >
      "EN"
    </a>
  } else {
    <a
      class="button ghost small"
      href={router.with_current_query("?lang=fr")}
      lang="fr"
      aria-label="Français"
    >
      "FR"
    </a>
  }
}

view AccountMenu(name: Str) {
  <menus.Menu aria-label={translate("Account menu")} class="ghost">
    view label() {
      <Avatar name={name}/>
      <span class="wide-only">{name}</span>
    }
    <menus.MenuLink href="/account">{translate("Your account")}</menus.MenuLink>
    <menus.MenuItem on.click={Server.sign_out("/")}>{translate("Sign out")}</menus.MenuItem>
  </menus.Menu>
}

// Goes around the small screens that a visitor can reach.
pub view Lobby(children: view()) in Layout {
  <main class="flow narrow lobby"><Brand/> children()</main>
}

// An input and its label. If what's typed is refused, Stet puts the reason after the label, inside
// the div.
pub view Field(label: Str, ...input) {<div><label>{label} <input .../></label></div>}
