import calls { Seen }
import test_tabs { BrowserTab, css }
import server/scenarios { wait }
import ./catalog { WorkDetails }
import ./loans { Dates }
import ./main { play }
import ./orchestras { OrchestraDetails }
import ./requests { Request }
import ./testing/days { on, terms }
import ./testing/fixture { Impasse, Library, agreed, open_library }
import ./testing/inbox { from_now, mail_to }
import ./testing/steps {
  book_set, cancel_loan, change_keep, decline, record_marks, redate, request, return_loan,
  send_loan, status, wait_until,
}

with scenarios

const brno_address = "Komenského náměstí 8, 602 00 Brno"
const full_set = "Score, winds, strings 8.7.6.5.4"
const in_may_2025 = "2025-05-20"

// The library with Brno's address, an edition of Asrael, and its clean set A.
fn stocked(
  address: Str = brno_address,
  edition: Str = "Supraphon 1987",
  contents: Str = full_set,
) -> (Library, Text) {
  base = open_library()
  name = "Brno Philharmonic"
  _ = base.librarian.send(
    Server.orchestras.update(
      base.brno,
      calls.Edit.of(OrchestraDetails { name }, OrchestraDetails { name, address }),
    )
  )
  work = base.librarian.send(Server.catalog.add(WorkDetails {
    composer: "Suk",
    title: "Asrael",
    edition,
  }))

  library = Library { ..base, work }
  set = library.clean_set("A", contents)
  (library, set)
}

// Returns Brno's loan for 8–20 March.
fn booked_for_march(library: Library, set: Str, keep: Str? = "12-31") -> Text {
  id = request(library, library.ann, "03-08", "03-20", keep: keep)
  book_set(library, id, set)
  id
}

fn slip_of(library: Library, id: Str) -> Slip? { library.librarian.send(Server.slips.of_loan(id)) }

test "a librarian can open the slip of a clean set, which changes nothing and mails nobody" {
  play(() => {
    (library, set) = stocked()
    id = booked_for_march(library, set)
    (loan, shelved, since) = (status(library.ann, id), library.set(set), from_now())
    expect slip_of(library, id) == Slip {
      orchestra_name: "Brno Philharmonic",
      address: brno_address,
      composer: "Suk",
      title: "Asrael",
      edition: "Supraphon 1987",
      set_label: "A",
      contents: full_set,
      due_back: on("03-20"),
      protected_until: on("12-31"),
      pencil: :clean,
    }

    expect status(library.ann, id) == loan and library.set(set) == shelved
    expect ["ann", "bo", "admin"].all(name => mail_to(name, since).is_empty())
    expect library.ann.send(Server.slips.of_loan(id)) fails e and e.kind is :forbidden
  })
}

test "own marks are left in, with the later of their keep date and the loan's, unless it has passed" {
  play(() => {
    (library, set) = stocked()
    (of_marks, of_loan, expected) = each<(Str?, Str?, Date?)>(
      (some("2028-03-01"), some("12-31"), some(on("2028-03-01"))),
      (some("06-30"), some("12-31"), some(on("12-31"))),
      (some("03-01"), none, some(on("03-01"))),
      (some("02-28"), none, none),
      (some("01-31"), none, none),
      (none, none, none),
    )

    record_marks(library, set, library.brno, keep: of_marks, made: in_may_2025)
    slip = slip_of(library, booked_for_march(library, set, keep: of_loan)) else never
    expect slip.pencil == :left_in(on(in_may_2025)) and slip.protected_until == expected
  })
}

test "another orchestra's marks are rubbed out, and the slip doesn't say whose they were" {
  play(() => {
    (library, set) = stocked()
    id = booked_for_march(library, set)
    clean = slip_of(library, id) else never
    record_marks(library, set, library.zlin, keep: "01-31", made: in_may_2025)
    expect slip_of(library, id) == Slip { ..clean, pencil: :rubbed_out(on(in_may_2025)) }
  })
}

test "the slip of a set that's out has the dates on record, and there's none once it's back" {
  play(() => {
    (library, set) = stocked()
    id = booked_for_march(library, set)
    before = slip_of(library, id) else never
    send_loan(library, id)
    expect slip_of(library, id) == Slip { ..before, pencil: none }

    redate(library.librarian, id, "03-01", "03-27")
    change_keep(library.ann, set, "12-31", "2028-06-30")
    expect slip_of(library, id)
      == Slip { ..before, due_back: on("03-27"), protected_until: on("2028-06-30"), pencil: none }
    return_loan(library, id)
    expect slip_of(library, id) is none
  })
}

test "an overdue set still has a slip, which doesn't give a keep date that has passed" {
  play(() => {
    (library, set) = stocked()
    id = booked_for_march(library, set, keep: "03-21")
    send_loan(library, id)
    slip = slip_of(wait_until(library, "03-22"), id) else never
    expect slip.due_back == on("03-20") and slip.protected_until is none
  })
}

test "a loan has no slip until its set is back from the one before" {
  play(() => {
    (library, set) = stocked()
    (march, june) =
      (booked_for_march(library, set), request(library, library.ann, "06-01", "06-10"))
    book_set(library, june, set)
    expect slip_of(library, june) is none
    send_loan(library, march)
    expect slip_of(library, june) is none

    later = wait_until(library, "03-20")
    return_loan(later, march)
    slip = slip_of(later, june) else never
    expect slip.pencil == :left_in(on("03-20"))
    expect slip.due_back == on("06-10") and slip.protected_until == on("12-31")
  })
}

test "a request has no slip, and nor has a loan that's declined or canceled" {
  play(() => {
    (library, set) = stocked()
    waiting = request(library, library.ann, "04-01", "04-10")
    expect slip_of(library, waiting) is none
    decline(library, waiting)
    expect slip_of(library, waiting) is none

    booked = booked_for_march(library, set)
    cancel_loan(library.ann, booked)
    expect slip_of(library, booked) is none
  })
}

test "there's no slip while protected marks, or a request for them, hold the set back" {
  play(() => {
    (library, set) = stocked()
    record_marks(library, set, library.zlin, keep: "03-01", made: in_may_2025)
    id = booked_for_march(library, set)
    expect slip_of(library, id) is none
    wait(24h)
    expect slip_of(library, id) is not none
    _ = request(library, library.bo, "03-03", "03-05")
    expect slip_of(library, id) is none
  })
}

test "marks that are let go have their shortened date on their own slip, and none on the borrower's" {
  play(() => {
    Impasse { library, a, june, .. } = agreed()
    own = booked_for_march(library, a, keep: none)
    expect slip_of(library, own)?.protected_until == on("05-31")
    cancel_loan(library.ann, own)

    slip = slip_of(wait_until(library, "06-01"), june) else never
    expect slip.pencil == :rubbed_out(on("01-10")) and slip.protected_until is none
  })
}

// ## Through the page

fn open_slip(library: Library, id: Str) -> BrowserTab {
  tab = library.librarian.open_tab("/loans/{id}")
  tab.click("Packing slip")
  tab
}

fn entries(tab: BrowserTab) -> List<Text> { tab.texts(css(".slip dt, .slip dd")) }

test "a librarian opens the slip from the loan's page and prints it, and the set stays booked"
    with test_tabs {
  play(() => {
    (library, set) = stocked()
    (id, since) = (booked_for_march(library, set), from_now())
    tab = open_slip(library, id)
    expect entries(tab) == [
      "Orchestra",
      "Brno Philharmonic",
      "Address",
      brno_address,
      "Composer",
      "Suk",
      "Title",
      "Asrael",
      "Edition",
      "Supraphon 1987",
      "Set",
      "A",
      "Contents",
      full_set,
      "Due back",
      "20 Mar 2027",
      "Keep date",
      "Your marks are protected until 31 Dec 2027.",
      "Pencil marks",
      "The parts are clean.",
    ]

    tab.click("Print")
    expect status(library.ann, id).stage is :booked and mail_to("ann", since).is_empty()

    theirs = library.ann.open_tab("/loans/{id}")
    expect theirs.is_visible("Cancel loan") and not theirs.is_visible("Packing slip")
    theirs.visit("/loans/{id}/slip")
    expect theirs.is_visible("Go to the first page") and entries(theirs).is_empty()
  })
}

test "the slip says what was done about the borrower's own marks, and whether they're protected"
    with test_tabs {
  play(() => {
    (library, set) = stocked()
    (of_marks, of_loan, said) = each<(Str, Str?, Str)>(
      ("2028-03-01", "12-31", "Your marks are protected until 1 Mar 2028."),
      ("01-31", none, "Your marks aren't protected."),
    )

    record_marks(library, set, library.brno, keep: of_marks, made: in_may_2025)
    tab = open_slip(library, booked_for_march(library, set, keep: of_loan))
    expect entries(tab)[16..] == [
      "Keep date",
      said,
      "Pencil marks",
      "The parts have your own marks from May 2025. We've left them in.",
    ]
  })
}

test "nothing on the slip's page names the orchestra whose marks are rubbed out" with test_tabs {
  play(() => {
    (library, set) = stocked()
    record_marks(library, set, library.zlin, made: in_may_2025)
    tab = library.librarian.open_tab("/loans/{booked_for_march(library, set)}/slip")
    expect entries(tab).last()
      == "The parts had another orchestra's marks from May 2025. We've rubbed them out."
    received = tab.received_text()
    expect received.contains("Brno Philharmonic")
    expect not received.contains("Zlín") and not received.contains(library.zlin)
  })
}

test "a slip has the dates on record, whether it's opened again or left open" with test_tabs {
  play(() => {
    (library, set) = stocked()
    id = booked_for_march(library, set)
    (tab, is_left_open) = (open_slip(library, id), each(true, false))
    if not is_left_open { tab.click("Back to the loan") }
    send_loan(library, id)
    redate(library.librarian, id, "03-01", "03-27")
    change_keep(library.ann, set, "12-31", "2028-06-30")
    wait(15s)
    if not is_left_open { tab.click("Packing slip") }
    expect entries(tab)[14..]
      == ["Due back", "27 Mar 2027", "Keep date", "Your marks are protected until 30 Jun 2028."]

    return_loan(library, id)
    wait(15s)
    expect entries(tab).is_empty() and not tab.is_visible("Print")
    tab.click("Back to the loan")
    expect tab.is_visible("Returned") and not tab.is_visible("Packing slip")
  })
}

test "a loan's page offers no slip for a request, or for a set that can't go yet" with test_tabs {
  play(() => {
    (library, set) = stocked()
    send_loan(library, booked_for_march(library, set))
    june = request(library, library.ann, "06-01", "06-10")
    if each(true, false) { book_set(library, june, set) }
    tab = library.librarian.open_tab("/loans/{june}")
    expect tab.is_visible("Cancel loan") and not tab.is_visible("Packing slip")
  })
}

test "a blank address, edition or contents is left out, with its heading" with test_tabs {
  play(() => {
    blank = each("", "  ")
    (library, set) = stocked(address: blank, edition: blank, contents: blank)
    tab = open_slip(library, booked_for_march(library, set))
    expect tab.texts(css(".slip dt"))
      == ["Orchestra", "Composer", "Title", "Set", "Due back", "Keep date", "Pencil marks"]
  })
}

// Capitals are wider than most words.
fn words(length: Int) -> Text {
  "SCORE, WOODWINDS AND MANY MORE ".repeat(20).first_bytes(length)
}

test "the longest slip prints on one A4 page, with no menus or buttons" with test_tabs {
  play(() => {
    base = open_library()
    (name, note) = (words(120), words(500))
    orchestra = base.librarian.send(Server.orchestras.add(OrchestraDetails { name, address: note }))
    work = base.librarian.send(Server.catalog.add(WorkDetails {
      composer: name,
      title: name,
      edition: note,
    }))

    library = Library { ..base, work }
    set = library.clean_set(words(20), contents: note)
    record_marks(library, set, library.zlin, made: in_may_2025)
    id = library.librarian.send(Server.requests.add(work, Request {
      dates: Dates(terms("03-08", "03-20", keep: "12-31")),
      orchestra,
    }))

    book_set(library, id, set)
    tab = open_slip(library, id)

    // Inside its margins of 15 mm, an A4 page is 680 pixels by 1009.
    tab.resize(680, 1009)
    tab.set_printing(true)
    sheet = tab.bounding_box(css(".slip"))
    expect entries(tab).size == 20 and sheet.y + sheet.height <= 1009.0
    expect not tab.overflows_horizontally(css("html"))
    expect tab.texts(css("a, button, nav")).is_empty()
  })
}

test "a librarian is warned that a set's contents go on its slip" with test_tabs {
  play(() => {
    library = open_library()
    tab = library.librarian.open_tab("/works/{library.work}")
    tab.click("Add a set")
    expect tab.has_text(css("dialog"), "will read this on the packing slip, so don't name one")
  })
}
