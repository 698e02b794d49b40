// The coordinators' list of accounts. Anyone else is refused, and gets the error page.
import icons { Icon }
import extra/data_table { DataTable }
import widgets/dialog
import widgets/menus
import ../../src/account
import ../../src/people { Person }
import ../../src/roles { Role }
import ./layout { Field, NameTag, Shell }

const roles_to_give: List<Role> = [:coworker, :coordinator, :admin]

view PeopleScreen() at "/people" in Shell {
  live everyone = await Server.people.list()
  live me = await Server.account.me()
  live columns = [
    data_table.column("name", "Name"),
    data_table.column("email", "Email"),
    data_table.column("role", "Role"),
    data_table.actions_column("Manage"),
  ]
  live table = data_table.table(@everyone, person => person.id, @columns, default_sort: "role")
  var is_inviting = false

  <title>"People"</title>
  <main class="flow">
    <header>
      <hgroup>
        <h1>"People"</h1>
        <p>"Share this site's address and let people in here, or invite them by email."</p>
      </hgroup>
      <button on.click={@is_inviting = true}><Icon name={icons.mail}/>"Invite someone"</button>
    </header>
    <DataTable table={@table} label="People">
      view cell(person, field) {
        match field {
          "name" => <NameTag name={person.name}/>
          "role" => <Standing person={person}/>
          "actions" => if person.may_change { <Manage person={person} is_admin={@me.is_admin}/> }
          else => "{person.email}"
        }
      }
    </DataTable>
    if @is_inviting {
      <Invitation is_admin={@me.is_admin} on.close={@is_inviting = false}/>
    }
  </main>
}

view Standing(person: Person) {
  if person.is_disabled {
    <span class="badge danger">"disabled"</span>
  } else if person.role is :waiting {
    <button
      class="primary small"
      aria-label="Let in {person.email}"
      on.click={await Server.people.let_in(person.id)}
    >
      "Let in"
    </button>
  } else {
    <span class="badge">
      {person.role.name}
      if person.is_invited { ", invited" }
    </span>
  }
}

view Manage(person: Person, is_admin: Bool) {
  <menus.Menu class="ghost icon small" aria-label="Manage {person.email}">
    view label() { <Icon name={icons.ellipsis}/> }
    for role in roles_to_give.filter(it => is_admin and it != person.role) key role {
      <menus.MenuItem on.click={await Server.people.set_role(person.id, role)}>
        "Make {role.name}"
      </menus.MenuItem>
    }
    <menus.MenuItem on.click={await Server.people.set_disabled(person.id, not person.is_disabled)}>
      if person.is_disabled { "Enable" } else { "Disable" }
    </menus.MenuItem>
    if person.is_invited {
      <menus.MenuItem on.click={await Server.people.withdraw(person.id)}>
        "Withdraw invitation"
      </menus.MenuItem>
    }
  </menus.Menu>
}

view Invitation(is_admin: Bool, on.close) {
  <dialog.Dialog aria-label="Invitation" on.close={on.close()}>
    <form
      on.submit={
        await Server.people.invite(form)
        on.close()
      }
    >
      <h2>"Invite someone"</h2>
      <Field label="Their name" name="name" required autocomplete="off"/>
      <Field label="Their email" name="email" type="email" required autocomplete="off"/>
      <label>
        "Their role"
        <select name="role">
          for role in roles_to_give.filter(it => is_admin or it is :coworker) key role {
            <option value={role}>{role.name}</option>
          }
        </select>
      </label>
      if is_admin {
        <p class="muted">"An admin can demote or disable any other admin, including you."</p>
      }
      <footer>
        <button type="button" on.click={on.close()}>"Cancel"</button>
        <button class="primary">"Invite"</button>
      </footer>
    </form>
  </dialog.Dialog>
}
