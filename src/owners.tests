import server/scenarios
import ./asking
import ./desk
import ./dispatch
import ./main { play }
import ./testing/fixture { Impasse, Library, impasse, open_library }
import ./testing/steps { add_orchestra, add_work, book_set, request }

with scenarios

test "each row of the desk says whether that owner is asking for that work" {
  play(() => {
    asrael = open_library()
    ripening = Library { ..asrael, work: add_work(asrael.librarian, "Suk", "Ripening") }
    (linz, keep) = (add_orchestra(asrael.librarian, "Linz Opera"), each(none, some("12-31")))
    praga = Library { ..asrael, work: add_work(asrael.librarian, "Suk", "Praga") }
    for (library, owner) in [(asrael, asrael.brno), (ripening, asrael.brno), (praga, linz)] {
      _ = library.marked_set("A", owner, keep)
      _ = request(library, library.bo, "06-01", "06-10")
    }

    for library in [ripening, praga] { _ = request(library, library.ann, "09-01", "09-10") }

    // Zlín's rows come first. Marks that are protected are asked about, and the others are erased.
    rows = copy asrael.librarian.send(Server.desk.overview()).requests[..3]
    flags = rows.map(row => if row.proposal?.effect is some(:erases(theirs)) {
      some(theirs.owner.value.is_asking_too)
    } else {
      row.to_ask?.owner.value.is_asking_too
    })

    expect flags == [some(false), some(true), some(false)]
  })
}

test "a reply has an owner's fields among those of the record that holds it" {
  play(() => {
    Impasse { library, june, .. } = impasse()
    inquiry = library.librarian.post_call(Server.asking.of_request(june))
    expect inquiry.text_at("candidates.0.orchestra_name") == "Brno Philharmonic"

    book_set(library, june, library.marked_set("B", library.brno))
    parcel = library.librarian.post_call(Server.dispatch.parcel(june))
    expect parcel.text_at("erases.marks.made_on") == "2027-01-10"
    expect not parcel.bool_at("erases.is_asking_too")
  })
}
