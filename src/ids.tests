import calls { Seen }
import server/scenarios
import ./loans { Dates }
import ./main { play }
import ./people { invited }
import ./requests { Request }
import ./testing/days { terms }
import ./testing/fixture { open_library }
import ./testing/steps { record_marks, status }

test "not even a librarian can use the empty text as an orchestra's id, or a loan's"
    with scenarios {
  play(() => {
    library = open_library()
    (librarian, (_, cy)) = (library.librarian, invited("cy"))
    for_nobody = Request { dates: Dates(terms("04-01", "04-10")), orchestra: "" }
    expect librarian.send(Server.requests.add(library.work, for_nobody)) fails e
      and e.kind is :not_found
    expect record_marks(library, library.clean_set("A"), "") fails e and e.kind is :not_found
    expect librarian.send(Server.people.link(cy, Seen.of(none), "")) fails e
      and e.kind is :not_found
    expect status(librarian, "") fails e and e.kind is :not_found
  })
}
