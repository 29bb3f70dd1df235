// The office's list of accounts. For anyone else the query is refused, and they get the error page.
import avatar { Avatar }
import ../../src/account
import ../../src/people { Person }
import ../../src/roles { Role }
import ./layout { Field, Shell }

view PeopleScreen() at "/people" in Shell {
  live everyone = await Server.people.list()
  live me = await Server.account.me()

  <title>"People"</title>
  <h1>"People"</h1>
  <div class="with-aside">
    <ul class="list">
      for person in @everyone {
        <PersonRow person={person} may_give_roles={@me.is_registrar}/>
      }
    </ul>
    <InviteForm may_give_roles={@me.is_registrar}/>
  </div>
}

view InviteForm(may_give_roles: Bool) {
  <form
    class="card"
    on.submit={
      await Server.people.invite(form)
      form.reset()
    }
  >
    <h2>"Invite someone"</h2>
    <Field label="Their name" name="name" required autocomplete="off"/>
    <Field label="Their email" name="email" type="email" required autocomplete="off"/>
    <label>
      "Their role"
      <select name="role">
        for role in Role.all.filter(it => may_give_roles or it is :applicant) key role {
          <option value={role}>{role.label}</option>
        }
      </select>
    </label>
    if may_give_roles {
      <p class="muted">
        "Researchers see every pending design. A registrar can also demote or disable any other, including you."
      </p>
    }
    <button class="primary">"Invite"</button>
  </form>
}

view PersonRow(person: Person, may_give_roles: Bool) {
  <li tabindex="-1">
    <Avatar name={person.name}/>
    <div>
      {person.name}
      <small>
        "{person.role.label} · {person.email}"
        if person.is_invited { " · invited" }
        if person.is_disabled { " · disabled" }
      </small>
    </div>
    if person.may_change {
      for role in Role.all.filter(it => may_give_roles and it != person.role) key role {
        <button
          class="ghost small"
          aria-label="Make {person.email} {role.name}"
          on.click={await Server.people.set_role(person.id, role)}
        >
          "Make {role.name}"
        </button>
      }
      verb = if person.is_disabled { "Enable" } else { "Disable" }
      <button
        class="ghost small"
        aria-label="{verb} {person.email}"
        on.click={await Server.people.set_disabled(person.id, not person.is_disabled)}
      >
        {verb}
      </button>
      if person.is_invited {
        <button
          class="ghost small"
          aria-label="Delete {person.email}"
          on.click={await Server.people.withdraw(person.id)}
        >
          "Delete"
        </button>
      }
    }
  </li>
}
