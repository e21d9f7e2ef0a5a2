// These tests break each rule in `State.rules` on purpose. The mutations never do, so nothing else
// would notice if a rule were weakened or removed.

import ./questions { Question }
import ./testing/days { on, terms }
import ./testing/diaries { booked, let_go_for_june, marked }

const librarian = "lena"

// Returns the name of the rule that stops `user_id` from making this edit on 1 April. Ann works for
// Brno and Bo for Zlín, and there's one set, whose diary starts as `start`. Plzeň once lost marks.
// The librarian is still linked to Brno, from before she was promoted.
fn broken_rule(user_id: Str, start: Diary = Diary {}, make_edit: fn(edit State)) -> Text? {
  broken_after(starting_with(start), user_id, make_edit)
}

fn starting_with(start: Diary) -> State {
  var before = State {}
  before.memberships.put("ann", "brno")
  before.memberships.put("bo", "zlin")
  before.memberships.put("cy", "linz")
  before.memberships.put(librarian, "brno")
  write_diary(edit before, start)
  write_erasure(edit before, "plzen")
  before
}

fn broken_after(before: State, user_id: Str, make_edit: fn(edit State)) -> Text? {
  rank = if user_id == librarian { Role.staff.rank() } else { Role.member.rank() }
  var after = copy before, tx = saved_state.fake_tx(user_id, on("04-01").start_of_day(), rank)
  make_edit(edit after)
  saved_state.run_rules(before, after, edit tx)
  tx.broken_rule.map(broken => "{broken.text()}")
}

fn write_diary(edit db: State, written: Diary) {
  db.diaries.put("a", Private(ids.the_library, written))
}

fn write_erasure(edit db: State, orchestra: Str) {
  erasure = Erasure { set: "a", erased_on: on("04-01"), cause: :lent_on }
  db.erasures.put((orchestra, "1"), Private(orchestra, erasure))
}

fn sent_to(orchestra: Str) -> Diary {
  booked(Diary {}, orchestra, "04-01", "04-10").send("04-01", on("04-01"))
}

test "only librarians can set someone else's name" {
  expect broken_rule(each("ann", librarian), db => db.names.put("ann", "Ann")) is none
  expect broken_rule("bo", db => db.names.put("ann", "Ann"))
    == "only librarians can set someone else's name"
  expect broken_rule("bo", db => db.introductions.put("ann", "Zlín"))
    == "only librarians can set someone else's name"
}

test "only librarians keep the records" {
  (work, rule) = (Work { composer: "Suk", title: "Asrael" }, "only librarians keep the records")
  expect broken_rule(librarian, db => db.works.put("asrael", work)) is none
  expect broken_rule("ann", db => db.works.put("asrael", work)) == rule
  expect broken_rule("ann", db => db.memberships.put("ann", "zlin")) == rule

  orchestra = Private("zlin", Orchestra { name: "Zlín" })
  expect broken_rule("ann", db => db.orchestras.put("zlin", orchestra)) == rule
  expect broken_rule("ann", db => db.sets.put("a", PartSet { work: "asrael", label: "A" })) == rule
  expect broken_rule("ann", db => write_erasure(edit db, "brno")) == rule
}

test "people are only linked by someone above them" {
  (rank, their_rank) = (each(Role.staff, Role.admin).rank(), each(0..=Role.admin.rank()))
  var tx = saved_state.fake_tx(librarian, on("04-01").start_of_day(), rank)
  theirs = members.add_account(edit tx, "cy@example.com", members.no_password(), database).id
  members.set_role(edit tx, theirs, their_rank, members.allowed_by_app(), database)

  id = each(theirs, librarian)
  var linked = State {}
  linked.memberships.put(id, "brno")
  (before, after) = each((State {}, linked), (linked, State {}))
  saved_state.run_rules(before, after, edit tx)
  is_allowed = id == theirs and (their_rank == 0 or rank == Role.admin.rank())
  expect tx.broken_rule.map(broken => "{broken.text()}")
    == if is_allowed { none } else { some("people are only linked by someone above them") }
}

test "protected marks aren't lent to another orchestra" {
  (keep, rule) =
    each(("03-31", none), ("04-01", some("protected marks aren't lent to another orchestra")))
  broken = broken_rule(librarian, marked("brno", keep: keep), db => {
    write_diary(edit db, sent_to("zlin"))
    write_loan(edit db, "zlin", :out)
    write_erasure(edit db, "brno")
  })

  expect broken == rule
}

test "marks that are let go are kept from any other loan" {
  start = let_go_for_june(marked("brno", keep: "04-01"))
  ended = Diary { ..start, marks: marked("brno", keep: "03-20").marks }
  (was, now) = each(
    (ended, sent_to("linz")),
    (ended, ended.without("06-01")),
    (ended, Diary { ..ended, waiver: none }),
    (ended, start),
  )

  expect broken_rule(librarian, was, db => write_diary(edit db, now))
    == "marks that are let go are kept from any other loan"
}

test "a set comes back before it's sent again" {
  expect broken_rule(librarian, sent_to("brno"), db => write_diary(edit db, sent_to("zlin")))
    == "a set comes back before it's sent again"
}

test "a set doesn't go early over a request for its marks" {
  (orchestra, work) = (each("brno", "plzen"), each("asrael", "ripening"))
  (stage, until) = (each(Stage.requested, :declined), each("03-31", "04-01", "04-04", "04-05"))
  asked = Loan {
    orchestra,
    work,
    terms: terms("03-30", until),
    note: "",
    requested_on: on("03-01"),
    stage,
  }

  // Zlín's loan was to start on 5 April, and goes on the 1st.
  var before = State {}
  var tx = saved_state.fake_tx(librarian, on("04-01").start_of_day(), Role.staff.rank())
  before.sets.put("a", PartSet { work: "asrael", label: "A" })
  before.loans.put("asked", asked.sealed())
  zlin = Booking { orchestra: "zlin", terms: terms("04-05", "04-10") }
  write_diary(edit before, marked("brno").book("04-01", zlin, on("03-01")))

  var after = copy before
  write_diary(edit after, sent_to("zlin"))
  write_loan(edit after, "zlin", :out)
  write_erasure(edit after, "brno")
  saved_state.run_rules(before, after, edit tx)
  is_overridden =
    (orchestra, work, stage) == ("brno", "asrael", :requested) and until is "04-01" | "04-04"
  expect tx.broken_rule.map(broken => "{broken.text()}")
    == if is_overridden {
      some("a set doesn't go early over a request for its marks")
    } else {
      none
    }
}

test "only an orchestra shortens its own protection" {
  (start, shorter) = (marked("brno", keep: "06-30"), marked("brno", keep: each("03-31", "06-29")))
  expect broken_rule("ann", start, db => write_diary(edit db, shorter)) is none
  expect broken_rule("bo", start, db => write_diary(edit db, shorter)) is not none
  expect broken_rule(librarian, start, db => write_diary(edit db, shorter))
    == "only an orchestra shortens its own protection"
}

test "the end of a protection is never backdated" {
  (was, now) =
    each(("06-30", none), ("06-30", some("03-30")), ("03-20", none), ("03-20", some("03-19")))
  expect broken_rule(
    "ann",
    marked("brno", keep: was),
    db => write_diary(edit db, marked("brno", keep: now)),
  ) == "the end of a protection is never backdated"
}

test "nobody comes between an orchestra's marks and its next loan" {
  brno_first = each(marked("brno"), booked(Diary {}, "brno", "03-05", "03-10"))
  with_zlin = booked(brno_first, "zlin", "04-01", "04-10")
  cut_in = booked(with_zlin, "brno", "06-01", "06-10")
  (in_march, in_july) = (terms("03-20", "03-25"), terms("07-01", "07-10"))

  // Zlín's loan is new, or it's brought forward, or Brno's is postponed.
  start = each(
    cut_in.cancel("04-01"),
    cut_in.book("04-01", Booking { orchestra: "zlin", terms: in_july }, on("03-01")),
    cut_in.book("06-01", Booking { orchestra: "brno", terms: in_march }, on("03-01")),
  )

  expect broken_rule(librarian, start, db => write_diary(edit db, cut_in))
    == "nobody comes between an orchestra's marks and its next loan"
  expect diary.nobody_cuts_in(cut_in, start)
}

test "marks never vanish without a record" {
  rule = "marks never vanish without a record"
  expect broken_rule(
    librarian,
    marked("brno"),
    db => write_diary(edit db, each(Diary {}, marked("zlin"))),
  ) == rule
  expect broken_rule(librarian, marked("brno"), db => db.diaries.remove("a")) == rule
  expect broken_rule(librarian, db => db.erasures.remove(("plzen", "1"))) == rule
  expect broken_rule(librarian, marked("brno"), db => {
    write_diary(edit db, Diary {})
    write_erasure(edit db, "zlin")
  }) == rule
}

fn write_loan(edit db: State, orchestra: Str, stage: Stage = :requested) {
  set = if stage is :booked | :out | :returned { some("a") } else { none }
  loan = Loan {
    orchestra,
    work: "asrael",
    terms: terms("04-01", "04-10"),
    note: "",
    requested_on: on("03-01"),
    stage,
    set,
  }

  db.loans.put("04-01", loan.sealed())
}

test "an orchestra only changes its own loans" {
  expect broken_rule(each("ann", librarian), db => write_loan(edit db, "brno")) is none
  expect broken_rule(each("bo", "newcomer"), db => write_loan(edit db, "brno"))
    == "an orchestra only changes its own loans"
}

test "an orchestra only adds so many loans a day" {
  (who, count, broken) = each<(Str, Int, Str?)>(
    ("ann", 200, none),
    ("ann", 201, some("an orchestra only adds so many loans a day")),
    (librarian, 201, none),
  )

  loan = Loan {
    orchestra: "brno",
    work: "asrael",
    terms: terms("04-01", "04-10"),
    note: "",
    requested_on: on("04-01"),
  }

  expect broken_rule(who, db => {
    for id in 0..count { db.loans.put("{id}", loan.sealed()) }
  }) == broken
}

test "an orchestra can't lend a set, or change another's booking or marks" {
  for_brno = booked(Diary {}, "brno", "04-01", "04-10")
  (who, start, changed) = each(
    ("ann", Diary {}, for_brno),
    ("ann", for_brno, sent_to("brno")),
    ("ann", Diary {}, marked("brno")),
    ("bo", for_brno, Diary {}),
    ("bo", marked("brno"), marked("brno", keep: "06-30")),
  )

  expect broken_rule(who, start, db => write_diary(edit db, changed))
    == "an orchestra can't lend a set, or change another's booking or marks"
}

test "with nobody behind it, a change only releases a booking whose last day has passed" {
  (own_loans, own_bookings) = (
    "an orchestra only changes its own loans",
    "an orchestra can't lend a set, or change another's booking or marks",
  )

  (who, today) = (each("", "bo"), on(each("04-10", "04-11")))
  (stage, left) =
    (each(Stage.requested, :canceled), each(marked("brno"), marked("brno", keep: "06-30")))
  var before = State {}, tx = saved_state.fake_tx(who, today.start_of_day())
  write_diary(edit before, booked(marked("brno"), "brno", "04-01", "04-10"))
  write_loan(edit before, "brno", :booked)

  var after = copy before
  write_diary(edit after, left)
  write_loan(edit after, "brno", stage)
  saved_state.run_rules(before, after, edit tx)
  broken = tx.broken_rule.map(rule => "{rule.text()}")
  if who != "" or today == on("04-10") or stage is :canceled {
    expect broken == own_loans
  } else {
    expect broken == if left == marked("brno") { none } else { some(own_bookings) }
  }
}

test "a set's diary has just its booked and sent loans" {
  (for_brno, rule) =
    (booked(Diary {}, "brno", "04-01", "04-10"), "a set's diary has just its booked and sent loans")
  (orchestra, stage, broken) = each<(Str, Stage, Str?)>(
    ("brno", Stage.booked, none),
    ("zlin", Stage.booked, some(rule)),
    ("brno", Stage.out, some(rule)),
    ("brno", Stage.canceled, some(rule)),
  )

  expect broken_rule(librarian, db => {
    write_diary(edit db, for_brno)
    write_loan(edit db, orchestra, stage)
  }) == broken

  expect broken_rule(librarian, db => write_loan(edit db, "brno", :booked)) == rule
}

// ## Questions

fn asked_of_brno(answer_by: Str = "04-01", is_refused: Bool = false) -> Question {
  Question { id: "q", keeper: "brno", first_day: on("06-01"), answer_by: on(answer_by), is_refused }
}

fn zlin_in_june() -> Loan {
  Loan {
    orchestra: "zlin",
    work: "asrael",
    terms: terms("06-01", "06-10"),
    note: "",
    requested_on: on("03-01"),
  }
}

fn write_question(edit db: State, question: Question?) {
  db.put_questions(
    "a",
    question.map(it => Questions {}.with_question("06-01", it)) else Questions {},
  )
}

// Brno's marks are in the way of Zlín's request.
fn with_request(question: Question?) -> State {
  var db = starting_with(marked("brno", keep: "11-30"))
  db.put_loan("06-01", zlin_in_june())
  write_question(edit db, question)
  db
}

fn write_yes(edit db: State, agreed: Diary = let_go_for_june(), loan: Loan = zlin_in_june()) {
  write_diary(edit db, agreed)
  db.put_loan("06-01", Loan { ..loan, stage: :booked, set: "a" })
}

test "only the keeper's yes to an open question books another orchestra's request" {
  (open, rule) = (with_request(asked_of_brno()), "an orchestra only changes its own loans")
  expect broken_after(open, "ann", db => write_yes(edit db)) is none
  expect broken_after(open, each("cy", ""), db => write_yes(edit db)) == rule
  expect broken_after(open, "bo", db => write_yes(edit db))
    == "an orchestra can't lend a set, or change another's booking or marks"
  expect broken_after(open, librarian, db => write_yes(edit db))
    == "marks are only let go by their orchestra's yes"

  closed = each(none, some(asked_of_brno("03-31")), some(asked_of_brno(is_refused: true)))
  expect broken_after(with_request(closed), "ann", db => write_yes(edit db)) == rule
}

test "a yes changes nothing else" {
  (agreed, loan) = (let_go_for_june(), zlin_in_june())
  (written, changed) = each(
    (agreed, Loan { ..loan, note: "Changed" }),
    (Diary { ..agreed, waiver: none }, loan),
    (Diary { ..agreed, marks: marked("brno", keep: "05-30").marks }, loan),
    (let_go_for_june(marked("brno", keep: "11-29")), loan),
    (booked(agreed, "brno", "08-01", "08-10"), loan),
  )

  expect broken_after(
    with_request(asked_of_brno()),
    "ann",
    db => write_yes(edit db, written, changed),
  ) == "an orchestra only changes its own loans"
}

test "a borrower who cancels gives back just the old keep date" {
  var before = with_request(none)
  write_yes(edit before)
  keep = each("05-31", "11-30", "12-01")
  broken = broken_after(before, "bo", db => {
    write_diary(edit db, marked("brno", keep: keep))
    db.put_loan("06-01", Loan { ..zlin_in_june(), stage: :canceled })
  })

  expect (broken is none) == (keep == "11-30")
}

test "only librarians ask, only the keeper says no, and that's final" {
  (open, refused) = (some(asked_of_brno()), some(asked_of_brno(is_refused: true)))
  (was, now, allowed) = each<(Question?, Question?, List<Str>)>(
    (none, open, [librarian]),
    (asked_of_brno("03-31"), open, [librarian]),
    (open, refused, ["ann"]),
    (open, none, [librarian, "bo"]),
    (open, asked_of_brno("04-02"), []),
    (none, refused, []),
    (asked_of_brno("03-31"), asked_of_brno("03-31", is_refused: true), []),
    (refused, open, []),
    (refused, none, []),
  )

  for who in [librarian, "ann", "bo", "cy", ""] {
    expect broken_after(with_request(was), who, db => write_question(edit db, now))
      == if allowed.has(who) {
        none
      } else {
        some("only librarians ask, only the keeper says no, and that's final")
      }
  }
}
