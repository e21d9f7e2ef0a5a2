import calls { Seen }
import server/scenarios { Checkpoint, checkpoint, start, wait }
import ./main { play }
import ./people { invited }
import ./testing/days { on }
import ./testing/fixture { library_with_bara, open_library }
import ./testing/inbox { from_now, letters_to_brno, mail_to, unreadable_setting, warning }
import ./testing/steps {
  book_set, cancel_loan, record_marks, redate, request, return_loan, send_loan,
}

with scenarios

test "the borrower hears of each step, and the owner of the marks is warned and then told" {
  play(() => {
    library = open_library()
    (set, since) = (library.marked_set("A", library.brno), checkpoint())
    id = request(library, library.bo, "04-01", "04-10", keep: "12-31")
    book_set(library, id, set)
    wait(1m)
    send_loan(library, id)
    expect mail_to("bo", since) == [
      "We've booked set A of Asrael (Suk) for you, for 1–10 Apr 2027. Your marks are to be kept until 31 Dec 2027.",
      "We've sent you set A of Asrael (Suk). It's due back on 10 Apr 2027.",
    ]
    expect mail_to("ann", since) == [
      "We've booked set A of Asrael (Suk) for another orchestra from 1 Apr 2027, when your marks won't be protected. They'll be erased when it's sent. The set may be sent sooner, unless the marks are protected.",
      "There are no marks of yours in set A of Asrael (Suk) any more. They weren't protected, and the set has been lent again.",
    ]
  })
}

test "if a set comes back with no marks, its borrower hears of that and then of the return" {
  play(() => {
    library = library_with_bara()
    id = request(library, library.ann, "03-01", "03-10")
    book_set(library, id, library.clean_set("A"))
    send_loan(library, id)
    since = from_now()
    return_loan(library, id, is_marked: false)
    expect letters_to_brno(since).map(letter => (letter.text(), letter.link())) == [
      (
        "There are no marks of yours in set A of Asrael (Suk) any more. We found none when it came back.",
        "https://app.example/marks",
      ),
      ("We have set A of Asrael (Suk) back. Thank you.", "https://app.example/loans/{id}"),
    ]
  })
}

test "an orchestra is warned about marks that it has yet to make, if a later loan was booked first" {
  play(() => {
    library = open_library()
    (set, since) = (library.clean_set("A"), checkpoint())
    (first, second) = (
      request(library, library.ann, "04-01", "04-10"),
      request(library, library.bo, "06-01", "06-10"),
    )
    book_set(library, second, set)
    book_set(library, first, set)
    expect mail_to("ann", since) == [
      "We've booked set A of Asrael (Suk) for you, for 1–10 Apr 2027.",
      warning("A", on("06-01")),
    ]

    send_loan(library, first)
    return_loan(library, first)
    send_loan(library, second)
    expect mail_to("ann", since).filter(line => line.contains("marks")) == [
      warning("A", on("06-01")),
      "There are no marks of yours in set A of Asrael (Suk) any more. They weren't protected, and the set has been lent again.",
    ]
  })
}

test "an orchestra is warned if its marks are recorded in a set that's already booked" {
  play(() => {
    library = open_library()
    (set, since) = (library.clean_set("A"), checkpoint())
    book_set(library, request(library, library.bo, "06-01", "06-10"), set)
    record_marks(library, set, library.brno)
    expect mail_to("ann", since) == [warning("A", on("06-01"))]
  })
}

test "an orchestra is warned again just when the day changes" {
  play(() => {
    library = open_library()
    (set, since) = (library.marked_set("A", library.brno), checkpoint())
    (first, second) = (
      request(library, library.bo, "05-01", "05-10"),
      request(library, library.bo, "06-01", "06-10"),
    )
    book_set(library, first, set)
    book_set(library, second, set)
    redate(library.librarian, first, "05-01", "05-20")
    expect mail_to("ann", since) == [warning("A", on("05-01"))]
    redate(library.librarian, first, "04-01", "04-10")
    wait(1m)
    cancel_loan(library.bo, first)
    expect mail_to("ann", since)
      == [warning("A", on("05-01")), warning("A", on("04-01")), warning("A", on("06-01"))]
  })
}

test "an orchestra is told when the library cancels, but not when it does so itself" {
  play(() => {
    (library, since) = (open_library(), checkpoint())
    for who in [library.ann, library.librarian] {
      id = request(library, library.ann, "04-01", "04-10")
      cancel_loan(who, id)
    }

    expect mail_to("ann", since) == ["We've canceled your loan of Asrael (Suk) for 1–10 Apr 2027."]
  })
}

test "mail that's waiting isn't sent to someone who has since been unlinked" {
  play(() => {
    library = open_library()
    (_, cy) = invited("cy", orchestra: library.brno)
    (set, id) = (library.clean_set("A"), request(library, library.ann, "04-01", "04-10"))
    scenarios.set_peer("smtp", :down)
    book_set(library, id, set)
    wait(1s)
    library.librarian.send(Server.people.link(cy, Seen.of(some(library.brno)), none))
    since = checkpoint()
    scenarios.set_peer("smtp", :ok)
    wait(15m)
    expect mail_to("ann", since).size == 1 and mail_to("cy", since).is_empty()
  })
}

test "a warning waits while any mail setting is wrong or missing" {
  play(() => {
    (name, right) = each(
      ("MAIL_FROM", Text("app@example.com")),
      ("SITE_URL", Text("https://app.example")),
      ("SMTP", scenarios.mail_relay_address("smtp")),
    )

    (library, since) = (open_library(), checkpoint())
    start(["{name}={each("", unreadable_setting)}"])
    set = library.marked_set("A", library.brno)
    book_set(library, request(library, library.bo, "06-01", "06-10"), set)
    wait(5m)
    start(["{name}={right}"])
    expect mail_to("ann", since) == [warning("A", on("06-01"))]
  })
}
