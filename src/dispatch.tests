import tasks
import test_tabs { css }
import server/scenarios { checkpoint, kill, start, wait }
import ./loans { Dates }
import ./main { play }
import ./marks { Keep }
import ./outlook
import ./requests { Request }
import ./testing/days { on, terms }
import ./testing/fixture { Library, open_library }
import ./testing/inbox { mail_to }
import ./testing/steps {
  add_orchestra, add_work, book_set, decline, keep_call, record_marks, request, return_loan,
  send_loan, sending_call, status,
}

with scenarios

test "a set isn't sent until another orchestra's protection has ended" {
  play(() => {
    library = open_library()
    (set, id) = (
      library.marked_set("A", library.brno, keep: "03-02"),
      request(library, library.bo, "03-03", "03-10"),
    )
    book_set(library, id, set)
    wait(24h)
    expect send_loan(library, id) fails e
      and e.message == "The marks in the set are protected until 2 Mar 2027."
    wait(24h)
    send_loan(library, id)
    expect library.set(set).marks?.orchestra_name == "Zlín Sinfonia"
  })
}

test "a set that's late isn't sent to the next orchestra, even after a restart" {
  play(() => {
    library = open_library()
    set = library.clean_set("A")
    (first, second) = (
      request(library, library.ann, "03-01", "03-02"),
      request(library, library.bo, "03-03", "03-10"),
    )
    book_set(library, first, set)
    book_set(library, second, set)
    send_loan(library, first)
    wait(72h)
    kill()
    start([])
    expect send_loan(library, second) fails e and e.message == "The set hasn't come back yet."
    return_loan(library, first)
    expect library.set(set).marks?.marks.made_on == on("03-04")
    send_loan(library, second)
  })
}

test "a set is sent and taken back once each, and only by a librarian" {
  play(() => {
    library = open_library()
    id = request(library, library.ann, "03-01", "03-10")
    book_set(library, id, library.clean_set("A"))
    call = sending_call(library, id)
    expect library.ann.send(call) fails e and e.kind is :forbidden
    library.librarian.send(call)
    expect library.librarian.send(call) fails e
      and e.message == "This loan isn't waiting to be sent."

    taking_back = Server.dispatch.take_back(Seen.of(status(library.ann, id)), true)
    expect library.ann.send(taking_back) fails e and e.kind is :forbidden
    library.librarian.send(taking_back)
    expect library.librarian.send(taking_back) fails e
      and e.message == "This set isn't out on loan."
  })
}

test "marks that were recorded since the librarian looked aren't erased unseen" {
  play(() => {
    library = open_library()
    (set, id) = (library.clean_set("A"), request(library, library.ann, "03-01", "03-10"))
    book_set(library, id, set)
    as_clean = sending_call(library, id)
    record_marks(library, set, library.zlin)
    expect library.librarian.send(as_clean) fails e and e.code == "changed_elsewhere"
  })
}

test "marks aren't erased without the librarian seeing a request that came since they looked" {
  play(() => {
    library = open_library()
    unaware = sending_call(library, booked_for_august(library))
    _ = request(library, library.ann, "09-01", "09-10")
    expect library.librarian.send(unaware) fails e and e.code == "changed_elsewhere"
  })
}

test "a set is sent, and its marks erased, just once, even if the server crashes or its disk fails" {
  set_time_limit(3m)
  play(() => {
    library = open_library()
    id = request(library, library.bo, "03-01", "03-10")
    book_set(library, id, library.marked_set("A", library.brno))
    (call, same_key) =
      (sending_call(library, id), library.librarian.with_header("idempotency-key", "k1"))
    _ = simulate(() => same_key.post_call(call))

    report = library.ann.send(Server.marks.report())
    is_sent = status(library.bo, id).stage is :out
    expect (report.surviving.size, report.erased.size) == if is_sent { (0, 1) } else { (1, 0) }
    same_key.send(call)
    expect library.ann.send(Server.marks.report()).erased.size == 1
  })
}

test "of a renewal and a sending that race, just one succeeds" {
  play(() => {
    simulate(only: [], () => {
      library = open_library()
      (set, id) =
        (library.marked_set("A", library.brno), request(library, library.bo, "04-01", "04-10"))
      book_set(library, id, set)
      renewal = keep_call(set, none, "03-20")
      call = sending_call(library, id)
      replies = tasks.map_index(2, i => if i == 0 {
        library.ann.post_call(renewal)
      } else {
        library.librarian.post_call(call)
      })

      expect replies.count(reply => reply.status() == 200) == 1
      expect library.set(set).marks?.marks.orchestra
        == if replies[0].status() == 200 { library.brno } else { library.zlin }
    })
  })
}

// ## Going early

// Set A has Brno's unprotected marks, and is booked for Zlín. Returns Zlín's loan.
fn booked_for_august(library: Library) -> Text {
  id = request(library, library.bo, "08-01", "08-10")
  book_set(library, id, library.marked_set("A", library.brno))
  wait(1m)  // for the mail
  id
}

fn answer_first(days: Str) -> Text {
  "Sending it early would erase the marks of Brno Philharmonic, whose request for {days} has to be answered first."
}

test "a set doesn't go early over a request of its marks' orchestra, until that's answered" {
  play(() => {
    library = open_library()
    id = booked_for_august(library)
    (waiting, since) = (request(library, library.ann, "04-01", "04-10"), checkpoint())
    expect send_loan(library, id) fails e and e.message == answer_first("1–10 Apr 2027")
    expect library.ann.send(Server.marks.report()).surviving.size == 1
    expect library.ann.send(Server.outlook.of_loan(waiting))?.prospect == :own("A")
    expect mail_to("ann", since).is_empty() and mail_to("bo", since).is_empty()

    decline(library, waiting)
    send_loan(library, id)
    expect status(library.bo, id).dates.from == on("03-01")
    expect mail_to("ann", since).any(line => line.starts_with("There are no marks of yours"))
  })
}

test "a request holds a set back through its last day, and no longer" {
  play(() => {
    library = open_library()
    id = booked_for_august(library)
    _ = request(library, library.ann, "03-01", "03-02")
    wait(24h)
    expect send_loan(library, id) fails e and e.message == answer_first("1–2 Mar 2027")
    wait(24h)
    send_loan(library, id)
  })
}

test "a request that's been given another set doesn't hold the marked one back" {
  play(() => {
    library = open_library()
    id = booked_for_august(library)
    book_set(library, request(library, library.ann, "04-01", "04-10"), library.clean_set("B"))
    send_loan(library, id)
  })
}

test "a request that races an early sending either stops it, or comes after it" {
  play(() => {
    simulate(only: [], () => {
      library = open_library()
      call = sending_call(library, booked_for_august(library))
      asking = Server.requests.add(library.work, Request { dates: Dates(terms("04-01", "04-10")) })
      replies = tasks.map_index(2, i => if i == 0 {
        library.ann.post_call(asking)
      } else {
        library.librarian.post_call(call)
      })

      // Ids sort in the order that they were made.
      (waiting, report) = (
        library.ann.send(Server.loans.list())[0].status.id,
        library.ann.send(Server.marks.report()),
      )
      if report.erased.first() is some(erasure) {
        expect replies[1].status() == 200 and erasure.id < waiting
      } else {
        expect replies[1].status() == 400 and report.surviving.size == 1
      }
    })
  })
}

// ## Through the page

test "the desk says whose request has to be answered before a set goes early" with test_tabs {
  play(() => {
    library = open_library()
    id = booked_for_august(library)
    (from, until, days) =
      each(("04-01", "04-10", "1–10 Apr 2027"), ("07-20", "07-31", "20–31 Jul 2027"))
    _ = request(library, library.ann, from, until)
    tab = library.librarian.open_tab(each("/", "/loans/{id}"))
    expect tab.texts(css(".parcel-note")) == ["Not yet. {answer_first(days)}"]
    expect tab.is_disabled("Send")
    expect send_loan(library, id) fails e and e.message == answer_first(days)
  })
}

test "any other set goes early, and the librarian reads if its marks' orchestra is asking too"
    with test_tabs {
  play(() => {
    library = open_library()
    id = booked_for_august(library)
    (brno, asrael) = (library.brno, library.work)
    (linz, ripening) =
      (add_orchestra(library.librarian, "Linz"), add_work(library.librarian, "Suk", "Ripening"))
    (orchestra, work, from, until, is_said) = each(
      (brno, asrael, "07-20", "08-01", true),
      (brno, asrael, "09-01", "09-10", true),
      (linz, asrael, "04-01", "04-10", false),
      (brno, ripening, "04-01", "04-10", false),
    )

    _ = library.librarian.send(Server.requests.add(work, Request {
      dates: Dates(terms(from, until)),
      orchestra,
    }))

    tab = library.librarian.open_tab(each("/", "/loans/{id}"))
    asking = "They have a request waiting for this work too."
    notes = tab.texts(css(".parcel-note"))
    expect notes[0] == "Sending it erases the marks of Brno Philharmonic."
    expect notes[1..] == if is_said { [Text(asking)] } else { List<Text>() }
    tab.click("Send")
    expect tab.has_text(css("dialog"), asking) == is_said
    tab.click("Erase and send")
    expect status(library.bo, id).stage is :out
  })
}

test "a request that's made while the librarian is confirming stops the set" with test_tabs {
  play(() => {
    library = open_library()
    id = booked_for_august(library)
    tab = library.librarian.open_tab("/")
    tab.click("Send")
    _ = request(library, library.ann, "04-01", "04-10")
    wait(each(0s, 15s))  // The desk may or may not have heard of it.
    tab.click("Erase and send")
    wait(15s)
    expect tab.texts(css(".parcel-note")) == ["Not yet. {answer_first("1–10 Apr 2027")}"]
    expect status(library.bo, id).stage is :booked
    expect library.ann.send(Server.marks.report()).surviving.size == 1
  })
}

test "a librarian is told whose marks to rub out, sends the set early, and takes it back"
    with test_tabs {
  play(() => {
    library = open_library()
    (set, id) = (
      library.marked_set("A", library.zlin),
      request(library, library.ann, "04-01", "04-10", keep: "12-31"),
    )
    tab = library.librarian.open_tab("/loans/{id}")
    tab.click("Book set A")
    expect tab.texts(css(".parcel-note")) == ["Sending it erases the marks of Zlín Sinfonia."]
    tab.click("Send")
    expect tab.has_text(css("dialog"), "The loan will start today, 31 days early.")
    tab.click("Erase and send")
    expect tab.is_visible("1 Mar – 10 Apr 2027") and tab.is_visible("Due back 10 Apr 2027")

    (finding, kept_until) = each(
      ("The marks of Brno Philharmonic", some(on("12-31"))),
      ("No marks, so any protection ends", none),
    )
    tab.click("Take back")
    tab.click(finding)
    tab.click("Record the return")
    expect tab.is_visible("Returned") and library.set(set).marks?.marks.kept_until == kept_until
  })
}

test "a returning orchestra's set is sent untouched" with test_tabs {
  play(() => {
    library = open_library()
    id = request(library, library.ann, "04-01", "04-10")
    book_set(library, id, library.marked_set("A", library.brno, keep: "12-31"))
    tab = library.librarian.open_tab("/loans/{id}")
    expect tab.texts(css(".parcel-note")) == ["Send it as it is. Don't rub anything out."]
  })
}
