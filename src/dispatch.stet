// Sending a booked set to its orchestra, and taking it back.
import calls { Seen }
import time { Date }
import server/backend { Now, Staff, Tx }
import ../share/dates
import ./access { Viewer }
import ./calendar
import ./diary { Marks }
import ./ledger
import ./lending { Victim }
import ./loans { Status }
import ./owners { Demand }
import ./refusals
import ./state { Loan, State }

// What sending a loan today would do. `problem` says why it can't go yet.
pub data Parcel { loan: Status, erases: Victim?, days_early: Int, problem: Text? }

pub fn parcel_for(
  db: State,
  librarian: Viewer,
  edit demand: Demand,
  id: Str,
  today: Date,
) -> Parcel? {
  // It names the marks in the loan's set, unless there are none or they're the borrower's own.
  claim if succeeds
      and result is some(shown)
      and db.loan_at(id) is some(loan)
      and loan.set is some(set) {
    if db.diary_at(set).present_marks_for(id) is some(marks) and marks.orchestra != loan.orchestra {
      shown.erases?.owner.value.marks == marks
        and shown.erases?.owner.value.orchestra_name == db.orchestra_at(marks.orchestra)?.name
    } else {
      shown.erases is none
    }
  }

  // A set that its diary lets go is held back just when sending it would override a request.
  claim if succeeds
      and result is some(shown)
      and db.loan_at(id)?.set is some(set)
      and db.diary_at(set).send(id, today) returns _ {
    (shown.problem is not none) == would_override(db, set, id, today)
  }

  loan = access.loan(db, librarian, id)
  if loan.stage is not :booked { return none }

  set = try loan.set
  diary = access.diary(db, librarian, set)
  Parcel {
    loan: Status(id, loan),
    erases: marks_of_others(diary.present_marks_for(id), loan.orchestra)
      .map(marks => lending.victim(db, librarian, edit demand, loan.work, marks)),
    days_early: dates.days_between(today, loan.terms.from),
    problem: problem_sending(db, librarian, set, id, today),
  }
}

fn marks_of_others(marks: Marks?, orchestra: Str) -> Marks? {
  if marks?.orchestra == orchestra { none } else { marks }
}

// Only a librarian may read this, since it can name an orchestra.
pub fn problem_sending(db: State, librarian: Viewer, set: Str, id: Str, today: Date) -> Text? {
  claim if succeeds and db.diary_at(set).send(id, today) returns _ {
    (result is not none) == would_override(db, set, id, today)
  }

  diary = access.diary(db, librarian, set)
  _ = diary.send(id, today) catch obstacle { return refusals.explain(obstacle) }

  booking = diary.bookings.get(id) else never
  owner = try marks_of_others(diary.marks, booking.orchestra)?.orchestra
  work = access.set(db, librarian, set).work
  waiting = try request_between(db, librarian, owner, work, today, booking.terms.from)
  name = access.orchestra(db, librarian, owner).name
  days = dates.span(waiting.terms.from, waiting.terms.until)
  "Sending it early would erase the marks of {name}, whose request for {days} has to be answered first."
}

fn request_between(
  db: State,
  librarian: Viewer,
  orchestra: Str,
  work: Str,
  today: Date,
  due: Date,
) -> Loan? {
  claim if succeeds {
    (result is not none) == any id: Text { asks_between(db, id, orchestra, work, today, due) }
  }

  ids = db.loans.all_with_key(it => it.open, orchestra).keys()
  for at, id in ids {
    invariant every done in ids[..at] { not asks_between(db, done, orchestra, work, today, due) }

    loan = access.loan(db, librarian, id)
    if loan.stage is :requested and loan.work == work and today <= loan.terms.until < due {
      return loan
    }
  }

  none
}

export query parcel(staff: Staff, db: State, now: Now, id: Text) -> Parcel? {
  librarian = access.librarian(staff)
  var demand = Demand.for_loan(db, librarian, id)
  parcel_for(db, librarian, edit demand, id, calendar.day_at(now))
}

// This is the moment at which another orchestra's marks are erased.
export mutation send(staff: Staff, edit db: State, edit tx: Tx, seen: Seen<Parcel>) {
  // The librarian saw the marks that it erases.
  claim if succeeds
      and (old db).loan_at(seen.value.loan.id) is some(loan)
      and loan.set is some(set)
      and (old db).diary_at(set).present_marks_for(seen.value.loan.id) is some(marks) {
    marks.orchestra == loan.orchestra or seen.value.erases?.owner.value.marks == marks
  }

  (librarian, today, id) = (access.librarian(staff), calendar.day_at(tx.now), seen.value.loan.id)
  loan = access.loan(db, librarian, id)
  (:booked, some(set)) =
    (loan.stage, loan.set) else fail calls.invalid("This loan isn't waiting to be sent.")

  diary = access.diary(db, librarian, set)
  sent = diary.send(id, today) catch obstacle { fail refusals.refusal(obstacle) }
  var demand = Demand.for_loan(db, librarian, id)
  current = parcel_for(db, librarian, edit demand, id, today) else never
  if current.problem is some(problem) { fail calls.invalid(problem) }
  seen.check_unchanged(current)
  prove not would_override(db, set, id, today)

  holder = sent.holder() else never
  if marks_of_others(diary.marks, holder.orchestra) is some(erased) {
    ledger.record_erasure(edit db, edit tx, librarian, set, erased, :lent_on)
  }

  ledger.save_diary(edit db, edit tx, set, diary, sent)
  ledger.save_loan(edit db, edit tx, librarian, id, Loan {
    ..loan,
    stage: :out,
    terms: holder.terms,
  })
}

// `is_marked` is false if the librarian finds no marks in the parts.
export mutation take_back(
  staff: Staff,
  edit db: State,
  edit tx: Tx,
  seen: Seen<Status>,
  is_marked: Bool,
) {
  (librarian, id) = (access.librarian(staff), seen.value.id)
  loan = access.loan(db, librarian, id)
  (:out, some(set)) = (loan.stage, loan.set) else fail calls.invalid("This set isn't out on loan.")
  seen.check_unchanged(Status(id, loan))

  diary = access.diary(db, librarian, set)
  returned = diary.take_back(is_marked, calendar.day_at(tx.now))
  if not is_marked and diary.marks is some(erased) {
    ledger.record_erasure(edit db, edit tx, librarian, set, erased, :returned_clean)
  }

  ledger.save_diary(edit db, edit tx, set, diary, returned)
  ledger.save_loan(edit db, edit tx, librarian, id, Loan { ..loan, stage: :returned })
}

// ## What the claims mean

// Whether sending the set for this loan would erase marks that are asked for in the meantime.
pub spec fn would_override(db: State, set: Str, id: Str, today: Date) -> Bool {
  booking = db.diary_at(set).bookings.get(id) else return false
  owner = db.diary_at(set).marks?.orchestra else return false
  work = db.sets.row(set)?.work else return false
  owner != booking.orchestra and any request: Text {
    asks_between(db, request, owner, work, today, booking.terms.from)
  }
}

pub spec fn asks_between(
  db: State,
  id: Str,
  orchestra: Str,
  work: Str,
  today: Date,
  due: Date,
) -> Bool {
  db.loans.row(id)?.owner == orchestra
    and db.loan_at(id) is some(loan)
    and loan.stage is :requested
    and loan.work == work
    and today <= loan.terms.until < due
}
