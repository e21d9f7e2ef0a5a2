// A whole season in two worlds, in which Zlín and Plzeň change places. Brno shares three sets with
// them, and mustn't be able to tell the worlds apart by any reply, refusal or mail.
import calls { Edit, Seen }
import server/scenarios { Checkpoint, anonymous, checkpoint, wait }
import server/two_worlds
import ./answers
import ./catalog
import ./loans { Dates }
import ./main { play }
import ./marks
import ./outlook
import ./people { invited }
import ./requests { Request }
import ./sets
import ./testing/days { on, terms }
import ./testing/fixture { Library, open_library }
import ./testing/inbox { letters_to }
import ./testing/steps {
  add_orchestra, answer_call, ask_about, book_set, cancel_loan, change_keep, redate, request,
  return_loan, send_loan,
}

fn requesting(library: Library, orchestra: Str, dates: Dates) -> calls.ExportCall<Text> {
  Server.requests.add(library.work, Request { dates, orchestra })
}

fn lend(library: Library, orchestra: Str, set: Str, from: Str, until: Str) -> Text {
  id = library.librarian.send(requesting(library, orchestra, Dates(terms(from, until))))
  book_set(library, id, set)
  id
}

// Only the end of a scene is searched, so Ann also looks around after each step.
fn look_around(library: Library) {
  ann = library.ann
  (_, _) = (ann.send(Server.marks.report()), ann.send(Server.catalog.list()))
  _ = ann.send(Server.answers.waiting())
  for loan in ann.send(Server.loans.list()) { _ = ann.send(Server.outlook.of_loan(loan.status.id)) }
  for day in ["03-04", "03-15", "04-05", "05-05", "06-05", "07-05"] {
    for keep in [none, some("12-31")] {
      _ = ann.send(Server.outlook.preview(library.work, Dates(terms(day, day, keep))))
    }
  }
}

// Only replies are compared, so Ann pastes her mail into requests, and reads those back.
fn read_out_mail(library: Library, since: Checkpoint) -> List<Text> {
  letters = letters_to("ann", since).map(letter => "{letter.subject}\n{letter.body}")
  for note in letters {
    id = library.ann.send(Server.requests.add(library.work, Request {
      dates: Dates(terms("12-01", "12-01")),
      note,
    }))

    expect library.ann.send(Server.loans.one(id)).note == note
  }

  letters
}

// `first` erases Brno's marks in A, brings it back late, and books it again.
fn lose_marks(library: Library, set: Str, first: Str, their_loan: Str) {
  book_set(library, their_loan, set)
  look_around(library)
  send_loan(library, their_loan)
  look_around(library)
  wait(48h)
  look_around(library)
  return_loan(library, their_loan)
  look_around(library)
  _ = lend(library, first, set, "06-01", "06-10")
  look_around(library)
}

// Brno has its own set B until `second` does, and is refused more time. Two of its keep dates are
// cut.
fn be_refused(library: Library, set: Str, second: Str) {
  own_loan = request(library, library.ann, "03-10", "03-20")
  book_set(library, own_loan, set)
  their_loan = lend(library, second, set, "05-01", "05-10")
  refusal = "The set is booked from 1 May 2027, so marks can't be kept that long."
  expect redate(library.ann, own_loan, "03-10", "03-20", keep: "05-01") fails e
    and e.message.starts_with(refusal)
  expect change_keep(library.ann, set, "04-01", "05-01", library.brno) fails e
    and e.message.starts_with(refusal)
  expect redate(library.ann, own_loan, "03-10", "05-05") fails e and e.kind is :forbidden
  redate(library.ann, own_loan, "03-10", "03-20", keep: "04-30")
  redate(library.librarian, own_loan, "03-10", "03-20")
  change_keep(library.ann, set, "04-01", "03-31", library.brno)

  guess = Edit.of(Dates(terms("05-01", "05-10")), Dates(terms("07-01", "07-10")))
  expect library.ann.send(Server.requests.change_dates(their_loan, guess)) fails e
    and e.kind is :not_found
  redate(library.librarian, their_loan, "05-02", "05-10")
  look_around(library)
}

// Brno erases the marks of `second` in C, which is already booked for `first`.
fn erase_theirs(library: Library, first: Str, second: Str) {
  set = library.marked_set("C", second)
  their_loan = lend(library, first, set, "04-01", "04-10")
  _ = lend(library, second, set, "07-01", "07-10")
  own_loan = lend(library, library.brno, set, "03-03", "03-05")
  look_around(library)
  send_loan(library, own_loan)
  return_loan(library, own_loan)
  cancel_loan(library.librarian, their_loan)
  look_around(library)
}

test "through a season, an orchestra can't tell two others apart" with scenarios {
  set_time_limit(40m)
  two_worlds.run(play, worlds => {
    library = open_library()
    (admin, plzen) = (library.librarian, add_orchestra(library.librarian, "Plzeň Opera"))
    (a, b) =
      (library.marked_set("A", library.brno), library.marked_set("B", library.brno, keep: "04-01"))
    (dates, since) = (Dates(terms("03-01", "03-02", keep: "03-31")), checkpoint())
    _ = worlds.secretly_either(
      owner: admin,
      outsiders: [library.ann, anonymous()],
      () => admin.post_call(requesting(library, library.zlin, dates)),
      () => admin.post_call(requesting(library, plzen, dates)),
    )

    theirs = copy admin.send(Server.loans.list())[0]
    (first, second) =
      (theirs.orchestra, if theirs.orchestra == plzen { library.zlin } else { plzen })
    lose_marks(library, a, first, theirs.status.id)
    be_refused(library, b, second)
    erase_theirs(library, first, second)

    letters = read_out_mail(library, since)
    for subject in [
      "Your loan of",
      "are due to be erased",
      "are gone",
      "ends soon",
      "has removed",
      "has shortened",
    ] {
      expect letters.any(letter => letter.lines()[0].contains(subject))
    }
  })
}

// Brno is asked, and its yes is refused. It then says no, or else yes to a loan that falls through.
test "a keeper can't tell who is asking, and before a yes nothing but the first day"
    with scenarios {
  set_time_limit(10m)
  is_yes = each(false, true)
  two_worlds.run(play, worlds => {
    library = open_library()
    (admin, plzen) = (library.librarian, add_orchestra(library.librarian, "Plzeň Opera"))
    (set, since) = (library.marked_set("A", library.brno, keep: "12-31"), checkpoint())
    other_terms = if is_yes {
      terms("06-01", "06-10")
    } else {
      terms("06-01", "08-05", keep: "11-30")
    }

    _ = worlds.secretly_either(
      owner: admin,
      outsiders: [library.ann, anonymous()],
      () => admin.post_call(requesting(library, library.zlin, Dates(terms("06-01", "06-10")))),
      () => admin.post_call(requesting(library, plzen, Dates(other_terms))),
    )

    theirs = copy admin.send(Server.loans.list())[0].status.id
    ask_about(library, theirs, set)
    own_loan = lend(library, library.brno, set, "08-01", "08-10")
    look_around(library)
    expect library.ann.send(answer_call(library, true)) fails e and e.kind is :invalid

    cancel_loan(library.ann, own_loan)
    library.ann.send(answer_call(library, is_yes))
    look_around(library)
    cancel_loan(admin, theirs)
    expect read_out_mail(library, since).any(letter => letter.starts_with("Would you let"))
  })
}

test "a borrower can't tell who is being asked" with scenarios {
  set_time_limit(10m)
  two_worlds.run(play, worlds => {
    library = open_library()
    (admin, plzen) = (library.librarian, add_orchestra(library.librarian, "Plzeň Opera"))
    (cy, set) = (invited("cy", orchestra: plzen).0, library.clean_set("A"))
    _ = worlds.secretly_either(
      owner: admin,
      outsiders: [library.ann, anonymous()],
      () => admin.post_call(Server.sets.record_marks(set, library.zlin, on("01-10"), on("12-31"))),
      () => admin.post_call(Server.sets.record_marks(set, plzen, on("01-10"), on("12-31"))),
    )

    (id, since) = (request(library, library.ann, "06-01", "06-10"), checkpoint())
    ask_about(library, id, set)
    look_around(library)

    keeper = if library.set(set).marks?.marks.orchestra == plzen { cy } else { library.bo }
    keeper.send(answer_call(Library { ..library, ann: keeper }, true))
    look_around(library)
    expect read_out_mail(library, since).size == 1
  })
}
