import tasks
import test_tabs { css }
import server/scenarios { becomes_true }
import ./main { play }
import ./sets
import ./testing/fixture { Library, open_library }
import ./testing/steps { add_orchestra, add_work, book_set, choice_of, request, status }

with scenarios

test "protected marks aren't booked over, even by calling the server directly" {
  play(() => {
    library = open_library()
    set = library.marked_set("A", library.brno, keep: "04-01")
    expect book_set(library, request(library, library.bo, "04-01", "04-10"), set) fails e
      and e.message == "The marks in the set are protected until 1 Apr 2027."
    book_set(library, request(library, library.bo, "04-02", "04-10"), set)
  })
}

test "an orchestra can't book a set for itself, or see the choices" {
  play(() => {
    library = open_library()
    (set, id) = (library.clean_set("A"), request(library, library.ann, "04-01", "04-10"))
    booking = Server.lending.book(Seen.of(choice_of(library, id, set)))
    expect library.ann.send(booking) fails e and e.kind is :forbidden
    expect library.ann.send(Server.lending.choices(id)) fails e and e.kind is :forbidden
  })
}

test "of four bookings that race for one set, exactly one succeeds" {
  play(() => {
    simulate(only: [], () => {
      library = open_library()
      set = library.clean_set("A")
      ids = [library.ann, library.bo, library.ann, library.bo].map(
        who => request(library, who, "04-01", "04-10")
      )
      bookings = ids.map(id => Server.lending.book(Seen.of(choice_of(library, id, set))))
      replies = tasks.map_index(bookings.size, i => library.librarian.post_call(bookings[i]))
      expect replies.count(reply => reply.status() == 200) == 1
      expect library.set(set).bookings.size == 1
    })
  })
}

test "a set that was seen as clean isn't booked once that would erase someone's marks" {
  play(() => {
    library = open_library()
    (set, in_june) = (library.clean_set("A"), request(library, library.ann, "06-01", "06-10"))
    as_clean = choice_of(library, in_june, set)
    book_set(library, request(library, library.bo, "04-01", "04-10"), set)
    expect library.librarian.send(Server.lending.book(Seen.of(as_clean))) fails e
      and e.code == "changed_elsewhere"
  })
}

test "a request whose first day has passed is booked from today, but not after its last" {
  play(() => {
    library = open_library()
    set = library.clean_set("A")
    (short, long) = (
      request(library, library.ann, "03-01", "03-02"),
      request(library, library.ann, "03-01", "03-09"),
    )
    scenarios.wait(48h)
    expect book_set(library, short, set) fails e and e.message.contains("last day has passed")
    book_set(library, long, set)
    expect "{status(library.ann, long).dates.from}" == "2027-03-03"
  })
}

test "a set that's withdrawn, or of another work, is neither offered nor booked" {
  play(() => {
    library = open_library()
    withdrawn = library.clean_set("A")
    library.librarian.send(Server.sets.set_withdrawn(withdrawn, true))
    other =
      Library { ..library, work: add_work(library.librarian, "Suk", "Ripening") }.clean_set("A")
    id = request(library, library.ann, "04-01", "04-10")
    expect library.librarian.send(Server.lending.choices(id)).is_empty()

    for (set, message) in [
      (withdrawn, "The set has been withdrawn."),
      (other, "That set is of another work."),
    ] {
      forged = Choice { loan: status(library.ann, id), set, label: "A", effect: :clean }
      expect library.librarian.send(Server.lending.book(Seen.of(forged))) fails e
        and e.message == message
    }
  })
}

test "an orchestra whose own request has been booked isn't said to be waiting" {
  play(() => {
    library = open_library()
    marked = library.marked_set("A", library.zlin)
    book_set(library, request(library, library.bo, "09-01", "09-10"), library.clean_set("B"))
    effect = choice_of(library, request(library, library.ann, "04-01", "04-10"), marked).effect
    expect effect is :erases(theirs) and not theirs.owner.value.is_asking_too
  })
}

// ## Through the page

test "the sets are listed in the brief's order, with whose marks each would erase" with test_tabs {
  play(() => {
    library = open_library()
    plzen = add_orchestra(library.librarian, "Plzeň Opera")
    _ = library.marked_set("A", plzen, keep: "04-01")
    _ = library.marked_set("B", library.zlin, keep: "03-20")
    _ = library.marked_set("C", plzen, keep: "02-01")
    _ = library.clean_set("D")
    _ = library.marked_set("E", library.brno)
    _ = request(library, library.bo, "09-01", "09-10")
    tab = library.librarian.open_tab("/loans/{request(library, library.ann, "04-01", "04-10")}")
    expect tab.texts(css(".choices h3")) == ["Set E", "Set D", "Set C", "Set B", "Set A"]
    expect tab.texts(css(".choices strong, .choices small")) == [
      "Their own marks",
      "Nothing is erased",
      "Clean parts",
      "Nothing is erased",
      "Erases the marks of Plzeň Opera",
      "Unprotected after 1 Feb 2027",
      "Erases the marks of Zlín Sinfonia",
      "Unprotected after 20 Mar 2027",
      "They have a request waiting for this work too",
      "Not free",
      "The marks in the set are protected until 1 Apr 2027.",
    ]
    expect tab.texts(css(".choices button.primary")) == ["Book set E"]
      and not tab.is_visible("Book set A")
  })
}

test "moving a booking frees the set that it had" with test_tabs {
  play(() => {
    library = open_library()
    (a, b) = (library.clean_set("A"), library.clean_set("B"))
    tab = library.librarian.open_tab("/loans/{request(library, library.ann, "04-01", "04-10")}")
    tab.click("Book set A")
    expect library.set(a).bookings.size == 1
    tab.click("Move to set B")
    expect library.set(a).bookings.is_empty() and library.set(b).bookings.size == 1
  })
}

test "an orchestra sees that its request was declined, and why" with test_tabs {
  play(() => {
    library = open_library()
    address = "/loans/{request(library, library.ann, "04-01", "04-10")}"
    (office, tab) = (library.librarian.open_tab(address), library.ann.open_tab(address))
    expect office.is_visible("The library has no sets of this work.")
    office.click("Decline")
    office.type("Reply", "Ours is out of print.")
    office.click("Decline the request")
    expect becomes_true(15s, () => tab.is_visible("Ours is out of print."))
    expect tab.is_visible("Declined") and not tab.is_visible("Cancel loan")
  })
}
