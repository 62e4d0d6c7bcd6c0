// What a visitor sees: the idea in a picture, and the form to sign in.
import icons { Icon }
import messages { translate }
import ./layout { Brand, LanguageLink }
import ./sign_in { SignInForm }

pub view Welcome() {
  <div class="welcome">
    <header class="row"><Brand/><LanguageLink/></header>
    <main>
      <div class="pitch">
        <h1>{translate("When your goats rest, give another farmer a vacation.")}</h1>
        <p>
          {translate(
            "When theirs rest, they come and milk for you. No money changes hands: one milking pays for another."
          )}
        </p>
        <Seasons/>
        <ul>
          <Assurance text={translate("You only go away while your own herd is dry.")}/>
          <Assurance text={translate("You only milk in a parlor that you can run.")}/>
          <Assurance text={translate("Your cooperative's adviser approves every farm.")}/>
          <Assurance text={translate("No date moves unless you both agree.")}/>
        </ul>
      </div>
      <SignInForm/>
    </main>
  </div>
}

view Assurance(text: Str) {
  <li><Icon name={icons.check} class="success"/>{text}</li>
}

// Two farms' years, one above the other. Each vacation lines up with the other herd's dry period.
view Seasons() {
  <div class="seasons" aria-hidden="true">
    <small>{translate("Your year")}</small>
    <div>
      <span class="dry early">{translate("Herd dry")}</span>
      <span class="vacation late">{translate("Vacation")}</span>
    </div>
    <div>
      <span class="vacation early">{translate("Vacation")}</span>
      <span class="dry late">{translate("Herd dry")}</span>
    </div>
    <small>{translate("Your partner's year")}</small>
  </div>
}
