// Where leads invite testers, and admins look after accounts. For anyone else the first query is
// refused, and they get the error page.
import icons { Icon }
import extra/data_table { DataTable }
import widgets/menus { Menu, MenuItem }
import widgets/toasts
import ../../src/account
import ../../src/people { Person }
import ../../src/roles { Role }
import ./layout { Field, Shell }

view PeopleScreen() at "/people" in Shell {
  live invitable = await Server.people.invitable_roles()
  live is_admin = await Server.account.is_admin()

  <title>"People"</title>
  <hgroup>
    <h1>"People"</h1>
    <p>"Testers take part in studies, leads run them, and admins look after accounts and roles."</p>
  </hgroup>
  <InviteForm invitable={@invitable}/>
  if @is_admin { <AccountTable/> }
}

view AccountTable() {
  live everyone = Server.people.list()
  live columns = [
    data_table.column("name", "Name"),
    data_table.column("email", "Email"),
    data_table.column("role", "Role", filter: true),
    data_table.actions_column("Actions"),
  ]
  live table = data_table.table(@everyone, person => person.id, @columns, default_sort: "name")

  <DataTable table={@table} label="People">
    view cell(person, field) {
      if field == "actions" {
        if person.may_change { <PersonMenu person={person}/> }
      } else {
        "{@table.cell_text(person, field)} "
        if field == "role" and person.is_invited { <span class="badge">"Invited"</span> }
        if field == "role" and person.is_disabled { <span class="badge danger">"Disabled"</span> }
      }
    }
  </DataTable>
}

view InviteForm(invitable: [Role]) {
  <form
    class="card full"
    on.submit={
      await Server.people.invite(form)
      form.reset()
      toasts.show("The invitation is on its way.", kind: :success)
    }
  >
    <h2>"Invite someone"</h2>
    <div class="columns">
      <Field label="Their name" name="name" required autocomplete="off"/>
      <Field label="Their email" name="email" type="email" required autocomplete="off"/>
      <label>
        "Their role"
        <select name="role">
          for role in invitable key role {
            <option value={role}>{role.name}</option>
          }
        </select>
      </label>
    </div>
    <div class="row">
      <button class="primary">"Invite"</button>
      if invitable.has(:admin) {
        <p class="muted">"An admin can demote or disable any other admin, including you."</p>
      }
    </div>
  </form>
}

view PersonMenu(person: Person) {
  <Menu class="ghost icon" aria-label="Change {person.email}">
    view label() { <Icon name={icons.ellipsis}/> }
    for role in Role.all.filter(it => it != person.role) key role {
      <MenuItem on.click={await Server.people.set_role(person.id, role)}>
        "Make {role.name}"
      </MenuItem>
    }
    <MenuItem on.click={await Server.people.set_disabled(person.id, not person.is_disabled)}>
      if person.is_disabled { "Enable" } else { "Disable" }
    </MenuItem>
    if person.is_invited {
      <MenuItem on.click={await Server.people.withdraw(person.id)}>"Cancel invitation"</MenuItem>
    }
  </Menu>
}
