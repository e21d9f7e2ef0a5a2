// The librarians' list of accounts. For anyone else the query is refused, and they get the error
// page.
import extra/data_table { DataTable }
import ../../src/people { Person }
import ../../src/roles { Role }
import ./layout { Shell }
import ./person_dialogs { InviteDialog, PersonDialog }

pub table role_title(role: Role) -> Str {
  :member => "Orchestra"
  :staff  => "Librarian"
  :admin  => "Head librarian"
}

view PeopleScreen() at "/people" in Shell {
  live everyone = await Server.people.list()
  live columns = [
    data_table.column("name", "Name", also_shows: ["email"]),
    data_table.column("orchestra_name", "Works for", cell_class: "wrap"),
    data_table.actions_column("Manage", width: 104),
  ]
  live table = data_table.table(@everyone, person => person.id, @columns, default_sort: "name")
  var is_inviting = false
  var managed_id: Text? = none

  <title>"People"</title>
  <header>
    <h1>"People"</h1>
    <button class="primary" on.click={@is_inviting = true}>"Invite someone"</button>
  </header>
  <DataTable table={@table} label="People">
    view cell(person, field) {
      match field {
        "name" => <div class="two-lines">{person.name} <small>{person.email}</small></div>
        "orchestra_name" => <WorksFor person={person}/>
        else => if person.may_change {
          <button
            class="ghost small"
            aria-label="Manage {person.email}"
            on.click={@managed_id = person.id}
          >
            "Manage"
          </button>
        }
      }
    }
  </DataTable>
  if @is_inviting { <InviteDialog on.close={@is_inviting = false}/> }
  if @everyone.first_where(it => it.id == @managed_id) is some(person) {
    <PersonDialog person={person} on.close={@managed_id = none}/>
  }
}

view WorksFor(person: Person) {
  <div class="row">
    if person.role is not :member {
      <span class="badge primary">{role_title(person.role)}</span>
    } else if person.orchestra_name is some(name) {
      <span>{name}</span>
    } else {
      <span class="badge warning">"Not linked"</span>
      if person.introduction is some(said) { <q class="muted">{said}</q> }
    }
    if person.is_invited { <span class="badge">"Invited"</span> }
    if person.is_disabled { <span class="badge danger">"Disabled"</span> }
  </div>
}
