// The advisers' list of accounts. For anyone else the query is refused, and they get the error
// page.
import messages { translate }
import ../../src/account
import ../../src/people { Person }
import ../../src/roles { Role }
import ./layout { Field, Shell }

table Say                              | text: Literal? {
  make(role: Text)                     | `Make {role}`
  make_person(email: Text, role: Text) | `Make {email} {role}`
}

Say is translated

fn role_name(role: Role) -> Text {
  match role {
    :farmer => translate("farmer")
    :adviser => translate("adviser")
    :admin => translate("admin")
  }
}

view PeopleScreen() at "/people" in Shell {
  live everyone = await Server.people.list()
  live is_admin = await Server.account.is_admin()

  <title>{translate("People")}</title>
  <h1>{translate("People")}</h1>
  <ul class="list">
    for person in @everyone { <PersonRow person={person} is_admin={@is_admin}/> }
  </ul>
  <h2>{translate("Invite someone")}</h2>
  <form
    class="card"
    on.submit={
      await Server.people.invite(form)
      form.reset()
    }
  >
    <Field label={translate("Their name")} name="name" required autocomplete="off"/>
    <Field label={translate("Their email")} name="email" type="email" required autocomplete="off"/>
    <label>
      {translate("Their role")}
      <select name="role">
        for role in Role.all.filter(it => @is_admin or it is :farmer) key role {
          <option value={role}>{role_name(role)}</option>
        }
      </select>
    </label>
    if @is_admin {
      <p class="muted">
        {translate("An admin can demote or disable any other admin, including you.")}
      </p>
    }
    <button class="primary">{translate("Invite")}</button>
  </form>
}

view PersonRow(person: Person, is_admin: Bool) {
  <li tabindex="-1">
    <div>
      "{person.name} ({person.email})"
      <small>
        {role_name(person.role)}
        if person.is_invited { ", {translate("invited")}" }
      </small>
    </div>
    if person.may_change {
      for role in Role.all.filter(it => is_admin and it != person.role) key role {
        <button
          class="ghost small"
          aria-label={say(:make_person(person.email, role_name(role)))}
          on.click={await Server.people.set_role(person.id, role)}
        >
          {say(:make(role_name(role)))}
        </button>
      }
      verb = if person.is_disabled { translate("Enable") } else { translate("Disable") }
      <button
        class="ghost small"
        aria-label="{verb} {person.email}"
        on.click={await Server.people.set_disabled(person.id, not person.is_disabled)}
      >
        {verb}
      </button>
      if person.is_invited {
        <button
          class="ghost small"
          aria-label="{translate("Delete")} {person.email}"
          on.click={await Server.people.withdraw(person.id)}
        >
          {translate("Delete")}
        </button>
      }
    }
  </li>
}
