import test_tabs { css }
import server/scenarios { TestClient }
import ./loans
import ./main { play }
import ./testing/days { on, terms }
import ./testing/fixture { open_library }
import ./testing/steps { book_set, cancel_loan, redate, request, return_loan, send_loan, status }

with scenarios

test "dates that make no sense are refused, each in its own words" {
  play(() => {
    library = open_library()
    far_off = on("2207-06-01")
    for (dates, message) in [
      (Dates { from: on("02-28"), until: on("03-05") }, "The first day has already passed."),
      (Dates { from: on("04-02"), until: on("04-01") }, "The last day can't be before the first."),
      (
        Dates { from: on("04-01"), until: far_off },
        "The last day can't be more than 5 years ahead.",
      ),
      (
        Dates { from: on("04-01"), until: on("04-09"), keep_until: on("04-08") },
        "The keep date can't be before the last day.",
      ),
      (
        Dates { from: on("04-01"), until: on("04-09"), keep_until: far_off },
        "The keep date can't be more than 5 years ahead.",
      ),
    ] {
      expect library.ann.send(Server.requests.add(library.work, Request { dates })) fails e
        and e.message == message
    }
  })
}

test "an orchestra can't see, cancel or make another's request" {
  play(() => {
    library = open_library()
    id = request(library, library.ann, "04-01", "04-10")
    expect library.bo.send(Server.loans.list()).is_empty()
    expect status(library.bo, id) fails e and e.kind is :not_found
    canceling = Server.requests.cancel(Seen.of(status(library.ann, id)))
    expect library.bo.send(canceling) fails e and e.kind is :not_found

    for_brno = Request { dates: Dates(terms("04-01", "04-10")), orchestra: library.brno }
    expect library.bo.send(Server.requests.add(library.work, for_brno)) fails e
      and e.kind is :not_found
  })
}

test "an orchestra can request a whole season in a day, but can't flood the desk" {
  set_time_limit(2m)
  play(() => {
    library = open_library()
    ids = List.filled_by(200, _ => request(library, library.ann, "04-01", "04-10"))

    // A canceled loan is kept too, so canceling makes no room.
    cancel_loan(library.ann, ids[0])
    expect request(library, library.ann, "04-01", "04-10") fails e
      and e.message == "You've made 200 requests today. Ask the library to record any more."

    _ = request(library, library.bo, "04-01", "04-10")
    for_brno = Request { dates: Dates(terms("04-01", "04-10")), orchestra: library.brno }
    _ = library.librarian.send(Server.requests.add(library.work, for_brno))
    redate(library.ann, ids[1], "04-02", "04-10")
    scenarios.wait(24h)
    _ = request(library, library.ann, "04-01", "04-10")
  })
}

test "once a set is booked, an orchestra can change only its keep date, and only if that fits" {
  play(() => {
    library = open_library()
    (set, id) = (library.clean_set("A"), request(library, library.ann, "04-01", "04-10"))
    redate(library.ann, id, "04-02", "04-12")
    book_set(library, id, set)
    book_set(library, request(library, library.bo, "06-01", "06-10"), set)

    expect redate(library.ann, id, "04-02", "04-13") fails e and e.kind is :forbidden
    expect redate(library.ann, id, "04-02", "04-12", keep: "06-01") fails e
      and e.message.contains("booked from 1 Jun 2027")
    redate(library.ann, id, "04-02", "04-12", keep: "05-31")
    expect library.set(set).bookings[0].terms == terms("04-02", "04-12", keep: "05-31")
  })
}

test "a loan that's out can be extended up to the next booking, but not canceled or moved" {
  play(() => {
    library = open_library()
    (set, id) = (library.clean_set("A"), request(library, library.ann, "03-01", "03-10"))
    book_set(library, id, set)
    book_set(library, request(library, library.bo, "04-01", "04-10"), set)
    send_loan(library, id)

    expect cancel_loan(library.ann, id) fails e
      and e.message == "It's too late to cancel this loan."
    expect redate(library.ann, id, "03-01", "03-20") fails e and e.kind is :forbidden
    expect redate(library.librarian, id, "03-02", "03-10") fails e
      and e.message.contains("has been sent")
    expect redate(library.librarian, id, "03-01", "04-01") fails e
      and e.message == "The set is booked until 10 Apr 2027."
    redate(library.librarian, id, "03-01", "03-31")
    return_loan(library, id)
    expect redate(library.librarian, id, "03-01", "03-20") fails e
      and e.message == "This loan is closed."
  })
}

test "a loan that's to get its own marks isn't postponed past another orchestra's" {
  play(() => {
    library = open_library()
    (set, id) =
      (library.marked_set("A", library.brno), request(library, library.ann, "04-01", "04-10"))
    book_set(library, id, set)
    book_set(library, request(library, library.bo, "05-01", "05-10"), set)

    expect redate(library.librarian, id, "06-01", "06-10") fails e
      and e.message.starts_with("The loan from 1 May 2027 would then come between")
    redate(library.librarian, id, "04-21", "04-30")
  })
}

test "canceling a booking frees its set, but not from a page that still shows a request" {
  play(() => {
    library = open_library()
    (set, id) =
      (library.clean_set("A"), request(library, library.ann, "04-01", "04-10", keep: "12-31"))
    as_a_request = status(library.ann, id)
    book_set(library, id, set)
    expect library.ann.send(Server.requests.cancel(Seen.of(as_a_request))) fails e
      and e.code == "changed_elsewhere"
    cancel_loan(library.ann, id)
    book_set(library, request(library, library.bo, "04-01", "04-10"), set)
  })
}

// ## Through the page

test "a librarian moves a request's dates past a protection, and can then book it" with test_tabs {
  play(() => {
    library = open_library()
    _ = library.marked_set("A", library.zlin, keep: "04-02")
    tab = library.librarian.open_tab("/loans/{request(library, library.ann, "04-01", "04-10")}")
    expect tab.is_visible(
      "No set is free. Ask for marks to be let go, change the dates, or decline the request."
    )
    tab.click("Change the dates")
    tab.type("First day", "2027-04-03")
    tab.click("Save")
    tab.click("Book set A")
    expect tab.is_visible("Send set A by 3 Apr 2027")
  })
}

test "an orchestra requests a work, finds it among its loans, and cancels it" with test_tabs {
  play(() => {
    tab = open_library().ann.open_tab("/loans")
    expect tab.is_visible("There are no loans yet.")
    tab.click("Request a work")
    tab.click("Asrael")
    tab.type("First day", "2027-04-01")
    tab.type("Last day", "2027-03-10")
    tab.type("Keep the marks until", "2027-12-31")
    tab.type("Note for the library", "Easter concert")
    tab.click("Send the request")
    expect tab.is_visible("The last day can't be before the first.")
    tab.type("Last day", "2027-04-10")
    tab.click("Send the request")
    expect tab.texts(css(".facts dd"))
      == ["1–10 Apr 2027", "31 Dec 2027", "1 Mar 2027", "Easter concert"]

    tab.click("Cancel loan")
    tab.click("Yes, cancel it")
    tab.click("Loans")
    expect tab.is_visible("1–10 Apr 2027") and tab.texts(css("td .badge")) == ["Canceled"]
  })
}

test "a loan whose keep date was removed says that it has none, as one that never had it does"
    with test_tabs {
  play(() => {
    library = open_library()
    id = request(library, library.ann, "04-01", "04-10", keep: each(none, some("12-31")))
    redate(library.librarian, id, "04-01", "04-10")
    tab = library.ann.open_tab("/loans/{id}")
    expect tab.texts(css(".facts dd")) == ["1–10 Apr 2027", "No keep date", "1 Mar 2027"]
  })
}

test "a librarian records a loan for an orchestra, which sees it too" with test_tabs {
  play(() => {
    library = open_library()
    tab = library.librarian.open_tab("/works/{library.work}")
    tab.click("Record a loan")
    tab.type("Orchestra", "Zlín Sinfonia")
    tab.type("First day", "2027-04-01")
    tab.type("Last day", "2027-04-10")
    tab.click("Find a set")
    expect library.bo.send(Server.loans.list()).size == 1
    expect library.ann.send(Server.loans.list()).is_empty()
  })
}

test "a request is made once, whatever the network does" with test_tabs {
  play(() => {
    library = open_library()
    tab = library.ann.open_tab("/works/{library.work}")
    tab.type("First day", "2027-04-01")
    tab.type("Last day", "2027-04-10")
    tab.set_network(each(:lost_request(1), :lost_reply(1), :repeat(5s)))
    tab.click("Send the request")
    scenarios.wait(45s)
    expect library.ann.send(Server.loans.list()).size == 1 and tab.is_visible("Cancel loan")
  })
}

test "a librarian is warned wherever an orchestra will read what they type about a loan or a set"
    with test_tabs {
  play(() => {
    library = open_library()
    id = request(library, library.ann, "04-01", "04-10")
    (address, button) = each(
      ("/works/{library.work}", "Record a loan"),
      ("/works/{library.work}", "Add a set"),
      ("/loans/{id}", "Decline"),
    )

    tab = library.librarian.open_tab(address)
    tab.click(button)
    expect not tab.is_visible("Note for the library")
    expect tab.has_text(css("dialog"), "will read this, so don't name")
  })
}
