import calls { Seen }
import server/scenarios { checkpoint, kill, start, wait }
import ./loans { Dates }
import ./main { play }
import ./outlook { Outlook }
import ./testing/days { on, terms }
import ./testing/fixture { open_library }
import ./testing/inbox { mail_to, warning }
import ./testing/steps {
  book_set, change_keep, choice_of, redate, request, send_loan, sending_call, status,
}

with scenarios

test "a booking that was never sent doesn't stand between an orchestra and its marks" {
  play(() => {
    library = open_library()
    (set, _) = (library.marked_set("A", library.brno), library.clean_set("B"))
    keep = each(none, some("12-31"))
    book_set(library, request(library, library.bo, "03-01", "03-02", keep), set)
    wait(48h)

    in_may = Server.outlook.preview(library.work, Dates(terms("05-01", "05-10")))
    expect library.ann.send(in_may) == Outlook { prospect: :own("A") }
    expect library.bo.send(in_may) == Outlook { prospect: :clean }

    effect = choice_of(library, request(library, library.bo, "05-01", "05-10"), set).effect
    expect effect is :erases(theirs) and theirs.owner.value.orchestra_name == "Brno Philharmonic"

    change_keep(library.ann, set, none, "06-30", library.brno)
    expect library.set(set).marks?.marks.kept_until == on("06-30")
  })
}

test "a booking lasts until midnight in Prague, and is then a request that can be booked again" {
  play(() => {
    library = open_library()
    (set, id) = (library.clean_set("A"), request(library, library.bo, "03-01", "03-01"))
    book_set(library, id, set)
    wait(13h + 55m)
    expect status(library.bo, id).stage is :booked

    since = checkpoint()
    wait(5m)
    expect status(library.bo, id).stage is :requested and library.set(set).bookings.is_empty()
    expect mail_to("bo", since) == [
      "We didn't send you set A of Asrael (Suk) for 1 Mar 2027, so that loan no longer holds the set or keeps any marks in it. If you still need the work, change the dates of your request.",
    ]

    redate(library.bo, id, "03-02", "03-09")
    book_set(library, id, set)
    send_loan(library, id)
  })
}

test "bookings that lapsed while the server was down are released, but not a loan that's out" {
  play(() => {
    library = open_library()
    set = library.clean_set("A")
    ids = [
      ("03-01", library.ann),
      ("03-02", library.bo),
      ("03-03", library.bo),
      ("06-01", library.bo),
    ].map(((day, who)) => request(library, who, day, day))
    for id in ids { book_set(library, id, set) }
    send_loan(library, ids[0])
    wait(1m)
    kill()
    since = checkpoint()
    wait(96h)
    start([])

    expect mail_to("ann", since).has(warning("A", on("06-01")))
    expect ids.map(id => status(library.librarian, id).stage)
      == [:out, :requested, :requested, :booked]
  })
}

test "a set that's sent as midnight strikes either goes or is released, and never both" {
  play(() => {
    library = open_library()
    (set, id) =
      (library.marked_set("A", library.brno), request(library, library.bo, "03-01", "03-01"))
    book_set(library, id, set)
    sending = sending_call(library, id)
    midnight = calendar.end_of(on("03-01")) else never
    wait(midnight - Moment.from_ms(checkpoint().at) - each(0ms, 1ms, 20ms))
    reply = simulate(only: [], () => library.librarian.post_call(sending))
    wait(1m)

    expect (status(library.bo, id).stage, library.set(set).marks?.marks.orchestra)
      == if reply.status() == 200 {
        (:out, some(library.zlin))
      } else {
        (:requested, some(library.brno))
      }
  })
}
