// The library's customers. Only librarians can list them.
import calls { Edit }
import fields
import unicode
import extra/text_order
import server/backend { Staff, Tx }
import server/private_rows { Private }
import ./access { Viewer }
import ./state { Name, Note, Orchestra, State }

pub data OrchestraDetails { name: Name, address: Note = "" }

fn OrchestraDetails.new(orchestra: Orchestra) -> OrchestraDetails {
  OrchestraDetails { name: orchestra.name, address: orchestra.address }
}

pub data ListedOrchestra { key id: Text, details: OrchestraDetails }
pub ListedOrchestra is fields.Fields

export query list(staff: Staff, db: State) -> List<ListedOrchestra> {
  var listed = db.orchestras.all().keys().map(id => one(staff, db, id))
  text_order.sort_by(edit listed, orchestra => orchestra.details.name)
  listed
}

export query one(staff: Staff, db: State, id: Text) -> ListedOrchestra {
  ListedOrchestra {
    id,
    details: OrchestraDetails(access.orchestra(db, access.librarian(staff), id)),
  }
}

export mutation add(staff: Staff, edit db: State, edit tx: Tx, details: OrchestraDetails) -> Text {
  id = tx.new_id()
  save(edit db, access.librarian(staff), id, details)
  id
}

export mutation update(
  staff: Staff,
  edit db: State,
  id: Text,
  change: Edit<OrchestraDetails>,
) -> OrchestraDetails {
  librarian = access.librarian(staff)
  details = change.over(OrchestraDetails(access.orchestra(db, librarian, id)))
  save(edit db, librarian, id, details)
  details
}

// An orchestra that was entered twice would be kept from its own marks.
fn save(edit db: State, librarian: Viewer, id: Str, details: OrchestraDetails) {
  name_key = unicode.name_key(details.name)
  is_taken = db.orchestras.all().keys().any(other => {
    other != id and unicode.name_key(access.orchestra(db, librarian, other).name) == name_key
  })

  if is_taken {
    fail calls.invalid("There's already an orchestra with that name.")
  }

  db.orchestras.put(id, Private(id, Orchestra { name: details.name, address: details.address }))
}
