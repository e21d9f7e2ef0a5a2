// The library that most scenes start from. A scene's first day is 1 March 2027.
import server/scenarios { TestClient }
import ./account { signed_in }
import ./catalog { add_work }
import ./diary { on }
import ./orchestras { add_orchestra }
import ./people { invited }
import ./sets { SetDetails, ShownSet }

// Ann works for the Brno Philharmonic, and Bo for the Zlín Sinfonia. The one work has no sets yet.
pub data Library {
  librarian: TestClient,
  ann: TestClient,
  bo: TestClient,
  brno: Text,
  zlin: Text,
  work: Text,
}

pub fn open_library() -> Library {
  librarian = signed_in("admin")
  brno = add_orchestra(librarian, "Brno Philharmonic")
  zlin = add_orchestra(librarian, "Zlín Sinfonia")
  Library {
    librarian,
    ann: invited("ann", orchestra: brno).0,
    bo: invited("bo", orchestra: zlin).0,
    brno,
    zlin,
    work: add_work(librarian, "Suk", "Asrael"),
  }
}

pub fn Library.clean_set(self, label: Str) -> Text {
  @librarian.send(Server.sets.add(@work, SetDetails { label }))
}

pub fn Library.marked_set(self, label: Str, orchestra: Str, keep: Str? = none) -> Text {
  id = @clean_set(label)
  @librarian.send(Server.sets.record_marks(id, orchestra, on("01-10"), keep.map(day => on(day))))
  id
}

pub fn Library.set(self, id: Str) -> ShownSet {
  all = @librarian.send(Server.sets.of_work(@work))
  all.first_where(set => set.id == id) else panic("no such set")
}
