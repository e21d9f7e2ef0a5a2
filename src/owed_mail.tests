// The mail that's owed when a keep date is cut short.
import server/scenarios { Checkpoint, TestClient, checkpoint, wait }
import ./main { play }
import ./marks { Keep }
import ./people { invited }
import ./testing/days { on }
import ./testing/fixture { Library, library_with_bara, open_library }
import ./testing/inbox { from_now, letters_to_brno, mail_to }
import ./testing/steps { book_set, change_keep, keep_call, redate, request }

with scenarios

fn request_march(library: Library) -> Text {
  request(library, library.ann, "03-10", "03-15", keep: "2028-03-01")
}

// The subject and text of each mail that Brno's people get for the change. Zlín has to get none.
fn mail_about(change: fn()) -> List<(Text, Text)> {
  since = from_now()
  change()
  letters = letters_to_brno(since)
  expect mail_to("bo", since).is_empty()
  letters.map(letter => (letter.subject, letter.text()))
}

test "an orchestra is told when the library shortens or removes a loan's keep date" {
  play(() => {
    library = library_with_bara()
    (id, is_booked) = (request_march(library), each(true, false))
    if is_booked { book_set(library, id, library.clean_set("A")) }
    (loan, ordinary) = if is_booked {
      ("your booking of set A of Asrael (Suk)", "We've booked set A of Asrael (Suk) for you,")
    } else {
      ("your request for Asrael (Suk)", "Your request for Asrael (Suk) is now")
    }

    expect mail_about(() => redate(library.librarian, id, "03-10", "03-15", keep: "09-01")) == [
      (
        "The library has shortened your keep date for Asrael (Suk), from 1 Mar 2028 to 1 Sep 2027",
        "The library has shortened the keep date of {loan}, for 10–15 Mar 2027. It was 1 Mar 2028, and is now 1 Sep 2027. Any other keep date of yours still stands.",
      ),
    ]
    expect mail_about(() => redate(library.librarian, id, "03-10", "03-15")) == [
      (
        "The library has removed your keep date for Asrael (Suk), which was 1 Sep 2027",
        "The library has removed the keep date of {loan}, for 10–15 Mar 2027. It was 1 Sep 2027, and now there's none. Any other keep date of yours still stands.",
      ),
    ]
    expect mail_about(() => redate(library.librarian, id, "03-10", "03-15", keep: "2028-06-01"))
      == [
        (
          "Your loan of Asrael (Suk)",
          "{ordinary} for 10–15 Mar 2027. Your marks are to be kept until 1 Jun 2028.",
        ),
      ]
  })
}

test "the mail about a booking's keep date doesn't call marks unprotected that still are" {
  play(() => {
    library = library_with_bara()
    (set, id) = (library.marked_set("A", library.brno, keep: "2028-06-01"), request_march(library))
    book_set(library, id, set)

    [(subject, text)] =
      mail_about(() => redate(library.librarian, id, "03-10", "03-15")) else panic("not one mail")
    expect text.contains("It was 1 Mar 2028") and not "{subject} {text}".contains("protect")
    expect library.ann.send(Server.marks.report()).surviving[0].survival.kept_until
      == on("2028-06-01")
  })
}

test "one mail gives both a loan's new days and the keep date that went with the old ones" {
  play(() => {
    library = library_with_bara()
    id = request_march(library)
    book_set(library, id, library.clean_set("A"))

    [(_, text)] =
      mail_about(() => redate(library.librarian, id, "04-01", "04-10")) else panic("not one mail")
    expect text.contains("for 1–10 Apr 2027. It was 1 Mar 2028, and now there's none.")
  })
}

test "all of an orchestra's people hear who has shortened or given up its protection" {
  play(() => {
    library = open_library()
    bara = invited("bara", orchestra: library.brno).0
    set = library.marked_set("A", library.brno, keep: "2028-03-01")

    expect mail_about(() => change_keep(library.ann, set, "2028-03-01", "2028-06-01")).is_empty()
    expect mail_about(() => change_keep(library.ann, set, "2028-06-01", "05-01")) == [
      (
        "ann@example.com has shortened your keep date for Asrael (Suk), from 1 Jun 2028 to 1 May 2027",
        "ann@example.com has shortened the keep date of your marks in set A of Asrael (Suk). It was 1 Jun 2028, and is now 1 May 2027. Any other keep date of yours still stands.",
      ),
    ]
    expect mail_about(() => change_keep(bara, set, "05-01", none)) == [
      (
        "bara@example.com has given up your keep date for Asrael (Suk), which was 1 May 2027",
        "bara@example.com has given up the keep date of your marks in set A of Asrael (Suk). It was 1 May 2027, and now there's none. Any other keep date of yours still stands.",
      ),
    ]
  })
}

test "they hear who has given up a booking's keep date, but not of a change to their request" {
  play(() => {
    library = library_with_bara()
    id = request_march(library)
    expect mail_about(() => redate(library.ann, id, "03-10", "03-15", keep: "12-01")).is_empty()

    book_set(library, id, library.clean_set("A"))
    expect mail_about(() => redate(library.ann, id, "03-10", "03-15")) == [
      (
        "ann@example.com has given up your keep date for Asrael (Suk), which was 1 Dec 2027",
        "ann@example.com has given up the keep date of your booking of set A of Asrael (Suk), for 10–15 Mar 2027. It was 1 Dec 2027, and now there's none. Any other keep date of yours still stands.",
      ),
    ]
    expect mail_about(() => redate(library.ann, id, "03-10", "03-15", keep: "06-01")).is_empty()
  })
}

test "giving up a protection is mailed through its last day, and not once it has ended" {
  play(() => {
    library = library_with_bara()
    (last_day, count) = each(("03-01", 1), ("02-28", 0))
    set = library.marked_set("A", library.brno, keep: last_day)
    expect mail_about(() => change_keep(library.ann, set, last_day, none)).size == count
  })
}

test "a keep date is given up with its mail or not at all, even if the server crashes" {
  set_time_limit(3m)
  play(() => {
    library = open_library()
    (set, since) = (library.marked_set("A", library.brno, keep: "12-31"), from_now())
    _ = simulate(() => library.ann.post_call(keep_call(set, "12-31", none)))

    wait(15m)
    is_given_up = not library.set(set).is_protected
    expect since.outgoing_calls("MAIL ann@example.com").any(it => it.contains("31 Dec 2027"))
      == is_given_up
  })
}
