// A user's own account.
import messages { translate }
import ../../src/account
import ./layout { Field, Shell }

view AccountScreen() at "/account" in Shell {
  var is_changed = false

  <title>{translate("Your account")}</title>
  <h1>{translate("Your account")}</h1>
  <form
    class="card lobby"
    on.submit={
      @is_changed = false
      await Server.account.change_password(form)
      form.reset()
      @is_changed = true
    }
  >
    <Field
      label={translate("Current password")}
      name="old_password"
      type="password"
      required
      autocomplete="current-password"
    />
    <Field
      label={translate("New password")}
      name="new_password"
      type="password"
      required
      autocomplete="new-password"
    />
    <button class="primary">{translate("Change password")}</button>
    <p role="status">
      if @is_changed { {translate("Your password has been changed.")} }
    </p>
  </form>
}
