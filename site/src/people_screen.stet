// The managers' list of accounts. For anyone else the query is refused.
import fields
import icons { Icon }
import extra/data_table { DataTable }
import widgets/menus
import widgets/toasts
import ../../src/account
import ../../src/people { Person }
import ../../src/roles { Role }
import ./layout { Field, FormButtons, FormDialog, Shell }

table title_of(role: Role) -> Str {
  :newcomer  => "Waiting to be let in"
  :scientist => "Scientist"
  :manager   => "Lab manager"
  :admin     => "Admin"
}

const given_roles = [Role.scientist, Role.manager, Role.admin]

// A search only reads a row's fields, so the words in its Role cell are among them.
data Row { person: Person, title: Text? = none, badge: Text? = none }

Row is fields.Fields

fn row_of(person: Person) -> Row {
  if person.is_disabled { return Row { person, badge: "Disabled" } }
  Row {
    person,
    title: title_of(person.role),
    badge: if person.is_invited { "Invited" } else { none },
  }
}

view PeopleScreen() at "/people" in Shell {
  live everyone = await Server.people.list()
  live me = await Server.account.me()
  live columns = [
    data_table.column("person.name", "Name"),
    data_table.column("person.email", "Email"),
    data_table.column("person.role", "Role", also_shows: ["title", "badge"]),
    data_table.actions_column("Actions"),
  ]
  live rows = @everyone.map(row_of)
  live table = data_table.table(@rows, row => row.person.id, @columns, default_sort: "person.role")
  var is_inviting = false

  <title>"People"</title>
  <header>
    <hgroup>
      <h1>"People"</h1>
      <p>"Someone who joins by themselves sees nothing of the lab's until they're let in."</p>
    </hgroup>
    <button class="primary" on.click={@is_inviting = true}>
      <Icon name={icons.plus}/>"Invite someone"
    </button>
  </header>
  <DataTable table={@table} label="People">
    view cell(row, field) {
      person = row.person
      match field {
        "person.role" => <RoleCell row={row}/>
        "actions" => if person.may_change { <PersonMenu person={person} is_admin={@me.is_admin}/> }
        else => "{@table.cell_text(row, field)}"
      }
    }
  </DataTable>
  if @is_inviting {
    <Invitation is_admin={@me.is_admin} on.close={@is_inviting = false}/>
  }
}

view RoleCell(row: Row) {
  <span class="row">
    if row.title is some(title) { {title} }
    if row.badge is some(badge) { <span class="badge">{badge}</span> }
    if row.person.role is :newcomer and not row.person.is_disabled {
      <button
        class="small"
        aria-label="Let {row.person.email} in"
        on.click={await Server.people.let_in(row.person.id)}
      >
        "Let in"
      </button>
    }
  </span>
}

view PersonMenu(person: Person, is_admin: Bool) {
  <menus.Menu class="ghost icon small" aria-label="Actions for {person.email}">
    view label() { <Icon name={icons.ellipsis}/> }
    for role in given_roles if is_admin and role != person.role {
      <menus.MenuItem on.click={await Server.people.set_role(person.id, role)}>
        "Change role to {title_of(role).lower_ascii()}"
      </menus.MenuItem>
    }
    <menus.MenuItem on.click={await Server.people.set_disabled(person.id, not person.is_disabled)}>
      if person.is_disabled { "Enable" } else { "Disable" }
    </menus.MenuItem>
    if person.is_invited {
      <menus.MenuItem on.click={await Server.people.withdraw(person.id)}>
        "Withdraw invitation"
      </menus.MenuItem>
    }
  </menus.Menu>
}

view Invitation(is_admin: Bool, on.close) {
  <FormDialog title="Invite someone" on.close={on.close()}>
    <form
      on.submit={
        await Server.people.invite(form)
        toasts.show("Their invitation is on its way.", kind: :success)
        on.close()
      }
    >
      <Field label="Their name" name="name" required autocomplete="off" autofocus/>
      <Field label="Their email" name="email" type="email" required autocomplete="off"/>
      <label>
        "Their role"
        <select name="role">
          for role in given_roles if is_admin or role is :scientist {
            <option value={role}>{title_of(role)}</option>
          }
        </select>
      </label>
      if is_admin {
        <p class="muted">"An admin can demote or disable any other admin, including you."</p>
      }
      <FormButtons save="Send invitation" on.cancel={on.close()}/>
    </form>
  </FormDialog>
}
