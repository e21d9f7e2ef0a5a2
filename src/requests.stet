// What an orchestra can do about its loans. A librarian can do each of these on its behalf.
import calls { Edit, Seen }
import time { Date }
import server/backend { Tx }
import ./access
import ./calendar
import ./diary { Terms }
import ./ledger
import ./loans { Dates, Status }
import ./masked
import ./state { Loan, Note, State }

// Only a librarian needs to say which orchestra it's for.
pub data Request { dates: Dates, note: Note = "", orchestra: Text? = none }

pub fn checked_terms(dates: Dates, today: Date) -> Terms {
  calendar.check_upcoming(dates.from, today, "The first day")
  checked_ending(dates, today)
}

// This leaves the first day alone, which may have passed since it was checked.
fn checked_ending(dates: Dates, today: Date) -> Terms {
  Dates { from, until, keep_until } = dates
  if until < from {
    fail calls.invalid("The last day can't be before the first.")
  }

  calendar.check_upcoming(until, today, "The last day")
  if keep_until is some(last_day) {
    if last_day < until {
      fail calls.invalid("The keep date can't be before the last day.")
    }

    calendar.check_upcoming(last_day, today, "The keep date")
  }

  Terms { from, until, keep_until }
}

export mutation add(edit db: State, edit tx: Tx, work_id: Text, request: Request) -> Text {
  (viewer, today) = (access.writer(db, tx), calendar.day_at(tx.now))
  _ = access.work(db, viewer, work_id)
  loan = Loan {
    orchestra: access.acting_for(db, viewer, request.orchestra),
    work: work_id,
    terms: checked_terms(request.dates, today),
    note: request.note,
    requested_on: today,
  }

  access.check_may_add(db, viewer, loan)
  id = tx.new_id()
  db.add_loan(id, loan)
  id
}

export mutation cancel(edit db: State, edit tx: Tx, seen: Seen<Status>) {
  (viewer, id) = (access.writer(db, tx), seen.value.id)
  loan = access.loan(db, viewer, id)
  seen.check_unchanged(Status(id, loan))
  if loan.stage is not :requested | :booked {
    fail calls.invalid("It's too late to cancel this loan.")
  }

  if loan.set is some(set) {
    masked.open(db, viewer, loan.orchestra, set).cancel(edit db, edit tx, id)
  }

  ledger.save_loan(edit db, edit tx, viewer, id, Loan { ..loan, stage: :canceled, set: none })
}

export mutation change_dates(edit db: State, edit tx: Tx, id: Text, change: Edit<Dates>) -> Dates {
  (viewer, today) = (access.writer(db, tx), calendar.day_at(tx.now))
  loan = access.loan(db, viewer, id)
  dates = change.over(Dates(loan.terms))
  if dates == Dates(loan.terms) { return dates }

  check_open_to_change(loan, dates)
  if dates.from != loan.terms.from or dates.until != loan.terms.until {
    access.check_may_move(viewer, loan)
  }

  terms = if dates.from == loan.terms.from {
    checked_ending(dates, today)
  } else {
    checked_terms(dates, today)
  }

  if loan.set is some(set) {
    masked.open(db, viewer, loan.orchestra, set).rebook(edit db, edit tx, id, terms, today)
  }

  ledger.save_loan(edit db, edit tx, viewer, id, Loan { ..loan, terms })
  dates
}

// Once a set has been sent, its keep date belongs to the marks, and marks.keep changes it.
fn check_open_to_change(loan: Loan, dates: Dates) {
  if loan.stage is :returned | :declined | :canceled { fail calls.invalid("This loan is closed.") }
  if loan.stage is :out and (dates.from != loan.terms.from or dates.keep_until is not none) {
    fail calls.invalid("The set has been sent, so only the last day can change here.")
  }
}
