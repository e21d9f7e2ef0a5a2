// The mail that's owed when a keep date is cut short.
import server/scenarios { Checkpoint, TestClient, checkpoint, wait }
import ./loans { Dates }
import ./main { play }
import ./marks { Keep }
import ./people { invited }
import ./requests { Request }
import ./testing/days { on, terms }
import ./testing/fixture { Library, open_library }
import ./testing/steps { book_set, request, status }

with scenarios

fn in_march(keep: Str?) -> Dates { Dates(terms("03-10", "03-15", keep)) }

fn request_march(library: Library) -> Text {
  request(library, library.ann, "03-10", "03-15", keep: "2028-03-01")
}

// Waits for any earlier mail first.
fn from_now() -> Checkpoint {
  wait(1m)
  checkpoint()
}

// The subject and first line of each mail, which both of Brno's people have to get.
fn brno_mail(since: Checkpoint) -> List<(Text, Text)> {
  wait(1m)
  [to_ann, to_bara, to_bo] = ["ann", "bara", "bo"].map(name => {
    since.outgoing_calls("MAIL {name}@example.com")
      .map(letter => (Text(letter.header("subject")), Text(letter.body.lines()[0])))
  }) else never

  expect to_ann == to_bara and to_bo.is_empty()
  to_ann
}

// Returns the mail that Brno gets for it.
fn change_loan(who: TestClient, id: Str, dates: Dates) -> List<(Text, Text)> {
  since = from_now()
  _ = who.send(Server.requests.change_dates(id, calls.Edit.of(status(who, id).dates, dates)))
  brno_mail(since)
}

// The same, for the marks in a set.
fn change_marks(who: TestClient, set: Str, from: Str?, to: Str?) -> List<(Text, Text)> {
  (since, change) = (
    from_now(),
    calls.Edit.of(Keep { until: from.map(day => on(day)) }, Keep { until: to.map(day => on(day)) }),
  )
  _ = who.send(Server.marks.keep(set, none, change))
  brno_mail(since)
}

test "an orchestra is told when the library shortens or removes a loan's keep date" {
  play(() => {
    library = open_library()
    _ = invited("bara", orchestra: library.brno)
    (id, is_booked) = (request_march(library), each(true, false))
    if is_booked { book_set(library, id, library.clean_set("A")) }
    (loan, ordinary) = if is_booked {
      ("your booking of set A of Asrael (Suk)", "We've booked set A of Asrael (Suk) for you,")
    } else {
      ("your request for Asrael (Suk)", "Your request for Asrael (Suk) is now")
    }

    expect change_loan(library.librarian, id, in_march("09-01")) == [
      (
        "The library has shortened your keep date for Asrael (Suk), from 1 Mar 2028 to 1 Sep 2027",
        "The library has shortened the keep date of {loan}, for 10–15 Mar 2027. It was 1 Mar 2028, and is now 1 Sep 2027. Any other keep date of yours still stands.",
      ),
    ]
    expect change_loan(library.librarian, id, in_march(none)) == [
      (
        "The library has removed your keep date for Asrael (Suk), which was 1 Sep 2027",
        "The library has removed the keep date of {loan}, for 10–15 Mar 2027. It was 1 Sep 2027, and now there's none. Any other keep date of yours still stands.",
      ),
    ]
    expect change_loan(library.librarian, id, in_march("2028-06-01")) == [
      (
        "Your loan of Asrael (Suk)",
        "{ordinary} for 10–15 Mar 2027. Your marks are to be kept until 1 Jun 2028.",
      ),
    ]
  })
}

test "the mail about a booking's keep date doesn't call marks unprotected that still are" {
  play(() => {
    library = open_library()
    _ = invited("bara", orchestra: library.brno)
    (set, id) = (library.marked_set("A", library.brno, keep: "2028-06-01"), request_march(library))
    book_set(library, id, set)

    [(subject, text)] =
      change_loan(library.librarian, id, in_march(none)) else panic("not one mail")
    expect text.contains("It was 1 Mar 2028") and not "{subject} {text}".contains("protect")
    expect library.ann.send(Server.marks.report()).surviving[0].survival.kept_until
      == on("2028-06-01")
  })
}

test "one mail gives both a loan's new days and the keep date that went with the old ones" {
  play(() => {
    library = open_library()
    _ = invited("bara", orchestra: library.brno)
    id = request_march(library)
    book_set(library, id, library.clean_set("A"))

    moved = Dates { from: on("04-01"), until: on("04-10") }
    [(_, text)] = change_loan(library.librarian, id, moved) else panic("not one mail")
    expect text.contains("for 1–10 Apr 2027. It was 1 Mar 2028, and now there's none.")
  })
}

test "all of an orchestra's people hear who has shortened or given up its protection" {
  play(() => {
    library = open_library()
    bara = invited("bara", orchestra: library.brno).0
    set = library.marked_set("A", library.brno, keep: "2028-03-01")

    expect change_marks(library.ann, set, "2028-03-01", "2028-06-01").is_empty()
    expect change_marks(library.ann, set, "2028-06-01", "05-01") == [
      (
        "ann@example.com has shortened your keep date for Asrael (Suk), from 1 Jun 2028 to 1 May 2027",
        "ann@example.com has shortened the keep date of your marks in set A of Asrael (Suk). It was 1 Jun 2028, and is now 1 May 2027. Any other keep date of yours still stands.",
      ),
    ]
    expect change_marks(bara, set, "05-01", none) == [
      (
        "bara@example.com has given up your keep date for Asrael (Suk), which was 1 May 2027",
        "bara@example.com has given up the keep date of your marks in set A of Asrael (Suk). It was 1 May 2027, and now there's none. Any other keep date of yours still stands.",
      ),
    ]
  })
}

test "they hear who has given up a booking's keep date, but not of a change to their request" {
  play(() => {
    library = open_library()
    _ = invited("bara", orchestra: library.brno)
    id = request_march(library)
    expect change_loan(library.ann, id, in_march("12-01")).is_empty()

    book_set(library, id, library.clean_set("A"))
    expect change_loan(library.ann, id, in_march(none)) == [
      (
        "ann@example.com has given up your keep date for Asrael (Suk), which was 1 Dec 2027",
        "ann@example.com has given up the keep date of your booking of set A of Asrael (Suk), for 10–15 Mar 2027. It was 1 Dec 2027, and now there's none. Any other keep date of yours still stands.",
      ),
    ]
    expect change_loan(library.ann, id, in_march("06-01")).is_empty()
  })
}

test "giving up a protection is mailed through its last day, and not once it has ended" {
  play(() => {
    library = open_library()
    _ = invited("bara", orchestra: library.brno)
    (last_day, count) = each(("03-01", 1), ("02-28", 0))
    set = library.marked_set("A", library.brno, keep: last_day)
    expect change_marks(library.ann, set, last_day, none).size == count
  })
}

test "a keep date is given up with its mail or not at all, even if the server crashes" {
  set_time_limit(3m)
  play(() => {
    library = open_library()
    (set, since) = (library.marked_set("A", library.brno, keep: "12-31"), from_now())
    change = calls.Edit.of(Keep { until: on("12-31") }, Keep { until: none })
    _ = simulate(() => library.ann.post_call(Server.marks.keep(set, none, change)))

    wait(15m)
    is_given_up = not library.set(set).is_protected
    expect since.outgoing_calls("MAIL ann@example.com").any(it => it.contains("31 Dec 2027"))
      == is_given_up
  })
}
