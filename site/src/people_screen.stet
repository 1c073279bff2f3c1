// The editors' list of accounts. For anyone else the query is refused, and they get the error page.
import fields
import icons { Icon }
import messages
import extra/data_table { DataTable }
import widgets/menus { Menu, MenuItem }
import ../../src/account
import ../../src/people { Person }
import ../../src/roles { Role }
import ./layout { Desk, Field }

table Say                  | text: Literal? {
  title                    | `People`
  name                     | `Name`
  email                    | `Email`
  role                     | `Role`
  role_name(role: Role)    | `{role, select, reader {reader} editor {editor} other {admin}}`
  invited                  | `Invited`
  disabled                 | `Disabled`
  actions                  | `Actions`
  actions_for(email: Text) | `Actions for {email}`
  make(role: Role)         | `Make {role, select, reader {reader} editor {editor} other {admin}}`
  enable                   | `Enable`
  disable                  | `Disable`
  withdraw                 | `Withdraw the invitation`
  invite_title             | `Invite someone`
  their_name               | `Their name`
  their_email              | `Their email`
  their_role               | `Their role`
  admin_warning            | `An admin can demote or disable any other admin, including you.`
  invite                   | `Invite`
}

Say is translated

data Row { person: Person }

Row is fields.Fields

view PeopleScreen() at "/desk/people" in Desk {
  live everyone = await Server.people.list()
  live my_role = await Server.account.my_role()
  live is_admin = @my_role == :admin
  live rows = @everyone.map(person => Row { person })
  live columns = [
    data_table.column("person.name", say(:name)),
    data_table.column("person.email", say(:email)),
    data_table.column("person.role", say(:role)),
    data_table.actions_column(say(:actions)),
  ]
  live table = data_table.table(@rows, row => row.person.id, @columns)

  <title>{say(:title)}</title>
  <header><h1>{say(:title)}</h1></header>
  <DataTable table={@table} label={say(:title)}>
    view cell(row, field) {
      match field {
        "person.role" => <RoleWithBadges person={row.person}/>
        "actions" => if row.person.may_change {
          <Actions person={row.person} is_admin={@is_admin}/>
        }
        else => "{@table.cell_text(row, field)}"
      }
    }
  </DataTable>
  <h2>{say(:invite_title)}</h2>
  <InvitationForm is_admin={@is_admin}/>
}

view RoleWithBadges(person: Person) {
  "{say(:role_name(person.role))} "
  if person.is_invited { <span class="badge">{say(:invited)}</span> }
  if person.is_disabled { <span class="badge danger">{say(:disabled)}</span> }
}

view Actions(person: Person, is_admin: Bool) {
  <Menu class="ghost icon" aria-label={say(:actions_for(person.email))}>
    view label() { <Icon name={icons.ellipsis}/> }
    for role in Role.all.filter(it => is_admin and it != person.role) key role {
      <MenuItem on.click={await Server.people.set_role(person.id, role)}>
        {say(:make(role))}
      </MenuItem>
    }
    <MenuItem on.click={await Server.people.set_disabled(person.id, not person.is_disabled)}>
      {say(if person.is_disabled { :enable } else { :disable })}
    </MenuItem>
    if person.is_invited {
      <MenuItem on.click={await Server.people.withdraw(person.id)}>{say(:withdraw)}</MenuItem>
    }
  </Menu>
}

view InvitationForm(is_admin: Bool) {
  <form
    class="card short-form"
    on.submit={
      await Server.people.invite(form)
      form.reset()
    }
  >
    <Field label={say(:their_name)} name="name" required autocomplete="off"/>
    <Field label={say(:their_email)} name="email" type="email" required autocomplete="off"/>
    <label>
      {say(:their_role)}
      <select name="role">
        for role in Role.all.filter(it => is_admin or it is :reader) key role {
          <option value={role}>{say(:role_name(role))}</option>
        }
      </select>
    </label>
    if is_admin { <p class="muted">{say(:admin_warning)}</p> }
    <button class="primary">{say(:invite)}</button>
  </form>
}
