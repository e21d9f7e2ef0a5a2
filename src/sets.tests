import server/scenarios
import ./diary { on }
import ./fixture { Library, open_library }
import ./main { play }

with scenarios

pub fn erase(library: Library, id: Str, reason: Reason) {
  marks = library.set(id).marks?.marks else panic("it has no marks")
  library.librarian.send(Server.sets.erase_marks(id, Seen.of(marks), reason))
}

test "protected marks can't be rubbed out or written over, but an accident can be recorded" {
  play(() => {
    library = open_library()
    id = library.marked_set("A", library.brno, keep: "03-01")
    expect erase(library, id, :cleaned) fails e
      and e.message == "The marks in the set are protected until 1 Mar 2027."

    overwriting = Server.sets.record_marks(id, library.zlin, on("02-01"), none)
    expect library.librarian.send(overwriting) fails e
      and e.message == "The set already carries marks."
    erase(library, id, :accident)
    expect library.set(id).marks is none
  })
}

test "a work's sets have different labels" {
  play(() => {
    library = open_library()
    _ = library.clean_set("A")
    expect library.clean_set(" a") fails e and e.message.contains("already has a set")
  })
}

test "a set is only withdrawn without marks, and then takes none" {
  play(() => {
    library = open_library()
    id = library.marked_set("A", library.brno)
    withdrawing = Server.sets.set_withdrawn(id, true)
    expect library.librarian.send(withdrawing) fails e
      and e.message.contains("marks are gone first")
    erase(library, id, :cleaned)
    library.librarian.send(withdrawing)
    marking = Server.sets.record_marks(id, library.zlin, on("02-01"), none)
    expect library.librarian.send(marking) fails e and e.message == "The set has been withdrawn."
  })
}

test "marks can't be recorded for a day to come, or for an orchestra that doesn't exist" {
  play(() => {
    library = open_library()
    id = library.clean_set("A")
    expect library.librarian.send(
      Server.sets.record_marks(id, library.brno, on("03-02"), none)
    ) fails e and e.message == "That day hasn't come yet."
    expect library.marked_set("B", "nobody") fails e and e.kind is :not_found
  })
}
