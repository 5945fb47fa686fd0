// The team's table of accounts. For anyone else the query is refused, and they get the error page.
import icons { Icon }
import extra/data_table { DataTable, FilterOption }
import widgets/dialog
import widgets/menus
import widgets/toasts
import ../../src/account
import ../../src/people { Person }
import ../../src/roles { Role }
import ./layout { Field, FormButtons, Shell }

table role_label(role: Role) -> Str {
  :member => "Participant"
  :staff  => "Team"
  :admin  => "Admin"
}

table role_warning(role: Role) -> Str {
  :member => "They'll be counted as a participant, and will see only their own answers."
  :staff  => "They'll see every participant's answers, and won't be counted as a participant."
  :admin  => "They'll see every participant's answers, and can demote or disable any admin, including you."
}

view PeopleScreen() at "/people" in Shell {
  live everyone = await Server.people.list()
  live is_admin = await Server.account.is_admin()
  live choices = Role.all.map(role => FilterOption { value: role.name, label: role_label(role) })
  live columns = [
    data_table.column("name", "Name", also_shows: ["email"]),
    data_table.column("role", "Role", options: @choices),
    data_table.actions_column("Actions"),
  ]
  live table = data_table.table(@everyone, person => person.id, @columns, default_sort: "name")
  var is_inviting = false

  <title>"Accounts"</title>
  <header>
    <hgroup>
      <h1>"Accounts"</h1>
      <p>"Invite participants and colleagues, and disable those who have left."</p>
    </hgroup>
    <button class="primary" on.click={@is_inviting = true}>
      <Icon name={icons.plus}/>"Invite someone"
    </button>
  </header>
  <DataTable table={@table} label="Accounts">
    view cell(person, field) {
      match field {
        "name" => {
          {person.name} <small class="email">{person.email}</small>
        }
        "role" => <RoleCell person={person}/>
        else => {
          if person.may_change { <PersonMenu person={person} is_admin={@is_admin}/> }
        }
      }
    }
  </DataTable>
  if @is_inviting {
    <InviteDialog is_admin={@is_admin} on.close={@is_inviting = false}/>
  }
}

view RoleCell(person: Person) {
  {role_label(person.role)}
  if person.is_invited { " " <span class="badge aside">"Invited"</span> }
  if person.is_disabled { " " <span class="badge aside warning">"Disabled"</span> }
}

view PersonMenu(person: Person, is_admin: Bool) {
  // One slip here would show everyone's answers to a participant.
  fn set_role(role: Role) {
    question = "Change {person.name}'s role to “{role_label(role)}”?"
    if await dialog.confirm(question, detail: role_warning(role), accept: "Change role") {
      await Server.people.set_role(person.id, role)
    }
  }

  <menus.Menu class="ghost icon" aria-label="Change {person.email}">
    view label() { <Icon name={icons.ellipsis}/> }
    for role in Role.all.filter(it => is_admin and it != person.role) key role {
      <menus.MenuItem on.click={await set_role(role)}>
        "Change to “{role_label(role)}”"
      </menus.MenuItem>
    }
    <menus.MenuItem on.click={await Server.people.set_disabled(person.id, not person.is_disabled)}>
      if person.is_disabled { "Enable" } else { "Disable" }
    </menus.MenuItem>
    if person.is_invited {
      <menus.MenuItem on.click={await Server.people.withdraw(person.id)}>
        "Withdraw the invitation"
      </menus.MenuItem>
    }
  </menus.Menu>
}

view InviteDialog(is_admin: Bool, on.close) {
  var role = Role.member

  <dialog.Dialog aria-label="Invite someone" on.close={on.close()}>
    <form
      on.submit={
        await Server.people.invite(form)
        toasts.show("The invitation is on its way.", kind: :success)
        on.close()
      }
    >
      <h2>"Invite someone"</h2>
      <Field label="Their name" name="name" required autocomplete="off" autofocus/>
      <Field label="Their email" name="email" type="email" required autocomplete="off"/>
      <label>
        "Their role"
        <select name="role" on.change={@role = Role.from_name(value) else :member}>
          for choice in Role.all.filter(it => is_admin or it is :member) key choice {
            <option value={choice}>{role_label(choice)}</option>
          }
        </select>
      </label>
      <p class="muted">{role_warning(@role)}</p>
      <FormButtons accept="Invite" on.cancel={on.close()}/>
    </form>
  </dialog.Dialog>
}
