import server/scenarios { wait }
import ./diary { on, terms }
import ./fixture { open_library }
import ./lending { book_set, choice_of }
import ./loans { Dates }
import ./main { play }
import ./marks { change_keep }
import ./outlook { Outlook }
import ./requests { request }

with scenarios

test "a booking that was never sent doesn't stand between an orchestra and its marks" {
  play(() => {
    library = open_library()
    (set, _) = (library.marked_set("A", library.brno), library.clean_set("B"))
    keep = each(none, some("12-31"))
    book_set(library, request(library, library.bo, "03-01", "03-02", keep), set)
    wait(48h)

    in_may = Server.outlook.preview(library.work, Dates(terms("05-01", "05-10")))
    expect library.ann.send(in_may) == Outlook { prospect: :own("A") }
    expect library.bo.send(in_may) == Outlook { prospect: :clean }

    effect = choice_of(library, request(library, library.bo, "05-01", "05-10"), set).effect
    expect effect is :erases(theirs) and theirs.orchestra_name == "Brno Philharmonic"

    change_keep(library.ann, set, library.brno, none, "06-30")
    expect library.set(set).marks?.marks.kept_until == on("06-30")
  })
}
