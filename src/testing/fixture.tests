// The library that most scenes start from. A scene's first day is 1 March 2027.
import server/scenarios { TestClient }
import ../account { signed_in }
import ../people { invited }
import ../sets { SetDetails, ShownSet }
import ./steps { add_orchestra, add_work, answer_call, ask_about, record_marks, request }

// Ann works for the Brno Philharmonic, and Bo for the Zlín Sinfonia. The one work has no sets yet.
pub data Library {
  librarian: TestClient,
  ann: TestClient,
  bo: TestClient,
  brno: Text,
  zlin: Text,
  work: Text,
}

pub fn open_library() -> Library {
  librarian = signed_in("admin")
  brno = add_orchestra(librarian, "Brno Philharmonic")
  zlin = add_orchestra(librarian, "Zlín Sinfonia")
  Library {
    librarian,
    ann: invited("ann", orchestra: brno).0,
    bo: invited("bo", orchestra: zlin).0,
    brno,
    zlin,
    work: add_work(librarian, "Suk", "Asrael"),
  }
}

// Bára works for Brno too.
pub fn library_with_bara() -> Library {
  library = open_library()
  _ = invited("bara", orchestra: library.brno)
  library
}

pub fn Library.clean_set(self, label: Str, contents: Str = "") -> Text {
  @librarian.send(Server.sets.add(@work, SetDetails { label, contents }))
}

pub fn Library.marked_set(
  self,
  label: Str,
  orchestra: Str,
  keep: Str? = none,
  made: Str = "01-10",
  contents: Str = "",
) -> Text {
  id = @clean_set(label, contents)
  record_marks(self, id, orchestra, keep, made)
  id
}

pub fn Library.set(self, id: Str) -> ShownSet {
  all = @librarian.send(Server.sets.of_work(@work))
  all.first_where(set => set.id == id) else panic("no such set")
}

// ## A request that no set is free for

// The only set, A, has Brno's marks, which are protected until 1 March 2028, and `june` is Zlín's
// request for 1–10 June. Bára is Ann's colleague, and Cy works for Linz.
pub data Impasse {
  library: Library,
  a: Text,
  june: Text,
  bara: TestClient,
  cy: TestClient,
  linz: Text,
}

pub fn impasse() -> Impasse {
  library = open_library()
  linz = add_orchestra(library.librarian, "Linz Opera")
  Impasse {
    library,
    a: library.marked_set("A", library.brno, keep: "2028-03-01"),
    june: request(library, library.bo, "06-01", "06-10"),
    bara: invited("bara", orchestra: library.brno).0,
    cy: invited("cy", orchestra: linz).0,
    linz,
  }
}

// Ann has said yes.
pub fn agreed() -> Impasse {
  found = impasse()
  ask_about(found.library, found.june, found.a)
  found.library.ann.send(answer_call(found.library, true))
  found
}
