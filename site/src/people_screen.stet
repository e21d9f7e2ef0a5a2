// The librarians' list of accounts. For anyone else the query is refused, and they get the error
// page.
import icons { Icon }
import extra/data_table { DataTable }
import widgets/dialog
import widgets/menus { Menu, MenuItem }
import ../../src/account
import ../../src/people { Person }
import ../../src/roles { Role }
import ./layout { Shell }
import ./person_dialogs { InviteDialog, LinkDialog }

pub table role_title(role: Role) -> Str {
  :member => "Orchestra"
  :staff  => "Librarian"
  :admin  => "Head librarian"
}

view PeopleScreen() at "/people" in Shell {
  live everyone = await Server.people.list()
  live is_admin = await Server.account.is_admin()
  live columns = [
    data_table.column("name", "Name", also_shows: ["email"]),
    data_table.column("orchestra_name", "Works for", cell_class: "wrap"),
    data_table.actions_column("Manage"),
  ]
  live table = data_table.table(@everyone, person => person.id, @columns, default_sort: "name")
  var is_inviting = false
  var linked_id: Text? = none

  <title>"People"</title>
  <header>
    <h1>"People"</h1>
    <button class="primary" on.click={@is_inviting = true}>"Invite someone"</button>
  </header>
  <DataTable table={@table} label="People">
    view cell(person, field) {
      match field {
        "name" => <div class="two-lines">{person.name} <small>{person.email}</small></div>
        "orchestra_name" => <WorksFor person={person}/>
        else => if person.may_change {
          <PersonMenu person={person} is_admin={@is_admin} on.link={@linked_id = person.id}/>
        }
      }
    }
  </DataTable>
  if @is_inviting { <InviteDialog on.close={@is_inviting = false}/> }
  if @everyone.first_where(it => it.id == @linked_id) is some(person) {
    <LinkDialog person={person} on.close={@linked_id = none}/>
  }
}

view WorksFor(person: Person) {
  <div class="row">
    if person.role is not :member {
      <span class="badge primary">{role_title(person.role)}</span>
    } else if person.orchestra_name is some(name) {
      <span>{name}</span>
    } else {
      <span class="badge warning">"Not linked"</span>
      if person.introduction is some(said) { <q class="muted">{said}</q> }
    }
    if person.is_invited { <span class="badge">"Invited"</span> }
    if person.is_disabled { <span class="badge danger">"Disabled"</span> }
  </div>
}

view PersonMenu(person: Person, is_admin: Bool, on.link) {
  action give_role(role: Role) {
    skip if running

    question = "Change the role of {person.name} to {role_title(role)}?"
    detail = if role is :member { "" } else { "They'll see every orchestra's loans and marks." }
    if await dialog.confirm(question, detail: detail, accept: "Change the role") {
      await Server.people.set_role(person.id, role)
    }
  }

  <Menu aria-label="Manage {person.email}" class="ghost icon">
    view label() { <Icon name={icons.ellipsis}/> }
    if person.role is :member {
      <MenuItem on.click={on.link()}>"Link to an orchestra"</MenuItem>
    }
    for role in Role.all.filter(it => is_admin and it != person.role) key role {
      <MenuItem on.click={give_role(role)}>"Change role to {role_title(role)}"</MenuItem>
    }
    <MenuItem on.click={await Server.people.set_disabled(person.id, not person.is_disabled)}>
      if person.is_disabled { "Enable" } else { "Disable" }
    </MenuItem>
    if person.is_invited {
      <MenuItem on.click={await Server.people.withdraw(person.id)}>
        "Withdraw the invitation"
      </MenuItem>
    }
  </Menu>
}
