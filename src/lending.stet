// What librarians decide about a loan: which set it gets, or that it gets none.
import calls { Seen }
import time { Date }
import server/backend { Now, Staff, Tx }
import ./access { Viewer }
import ./calendar
import ./diary { Marks }
import ./ledger
import ./loans { Status }
import ./news
import ./offers { Offer }
import ./state { Loan, Note, State }

// An Offer, in words that a librarian may read.
pub type Effect =
  | own(made_on: Date)
  | own_to_come(made_on: Date)
  | clean
  | erases(Victim)
  | unavailable(reason: Text)

// An orchestra whose marks a loan would erase.
pub data Victim {
  orchestra_name: Text,
  marks: Marks,
  unprotected_after: Date,
  is_asking_too: Bool,  // It has a request waiting for the same work.
}

pub data Choice { loan: Status, key set: Text, label: Text, effect: Effect }

// The best comes first, and is the app's proposal unless no set is free.
pub fn choices_for(db: State, librarian: Viewer, id: Str, today: Date) -> List<Choice> {
  loan = access.loan(db, librarian, id)
  if loan.stage is not :requested | :booked { return [] }

  set_ids = db.sets_of(loan.work).filter(set => not access.diary(db, librarian, set).is_withdrawn)
  offered = set_ids.map(set => offer_of(db, librarian, id, set, today))
  offers.best_first(offered).map(i => choice(db, librarian, id, set_ids[i], offered[i]))
}

fn offer_of(db: State, librarian: Viewer, id: Str, set: Str, today: Date) -> Offer {
  booking = access.loan(db, librarian, id).booking_on(today) else return :unavailable(:lapsed)
  offers.offer(access.diary(db, librarian, set), id, booking, today)
}

fn choice(db: State, librarian: Viewer, id: Str, set: Str, offer: Offer) -> Choice {
  loan = access.loan(db, librarian, id)
  effect: Effect = match offer {
    :own(marks) => :own(marks.made_on)
    :own_to_come(marks) => :own_to_come(marks.made_on)
    :clean => :clean
    :erases(marks) => :erases(victim(db, librarian, loan.work, marks))
    :unavailable(obstacle) => :unavailable(ledger.explain(obstacle))
  }

  Choice { loan: Status(id, loan), set, label: access.set(db, librarian, set).label, effect }
}

fn victim(db: State, librarian: Viewer, work_id: Str, marks: Marks) -> Victim {
  their_loans = db.loans.all_with_key(it => it.open, marks.orchestra).keys()
  Victim {
    orchestra_name: access.orchestra(db, librarian, marks.orchestra).name,
    marks,
    unprotected_after: offers.protection_end(marks),
    is_asking_too: their_loans.any(id => {
      loan = access.loan(db, librarian, id)
      loan.stage is :requested and loan.work == work_id
    }),
  }
}

export query choices(staff: Staff, db: State, now: Now, id: Text) -> List<Choice> {
  choices_for(db, access.librarian(staff), id, calendar.day_at(now))
}

// Books a set for a request, or moves a booking to another. The librarian has to have seen whose
// marks that would erase.
export mutation book(staff: Staff, edit db: State, edit tx: Tx, seen: Seen<Choice>) {
  (librarian, today) = (access.librarian(staff), calendar.day_at(tx.now))
  (id, set) = (seen.value.loan.id, seen.value.set)
  loan = access.loan(db, librarian, id)
  if loan.stage is not :requested | :booked {
    fail calls.invalid("This loan is no longer waiting for a set.")
  }

  if access.set(db, librarian, set).work != loan.work {
    fail calls.invalid("That set is of another work.")
  }

  if loan.set == set {
    fail calls.invalid("That set is already booked for this loan.")
  }

  booking = loan.booking_on(today) else fail ledger.refusal(:lapsed)
  diary = access.diary(db, librarian, set)
  booked = diary.book(id, booking, today) catch obstacle { fail ledger.refusal(obstacle) }
  offer = offer_of(db, librarian, id, set, today)
  seen.check_unchanged(choice(db, librarian, id, set, offer))
  if offer is :erases(marks) {
    news.marks_threatened(db, edit tx, marks.orchestra, set, booking.terms.from)
  }

  if loan.set is some(old_set) {
    ledger.save_diary(edit db, old_set, access.diary(db, librarian, old_set).cancel(id))
  }

  ledger.save_diary(edit db, set, booked)
  ledger.save_loan(edit db, edit tx, librarian, id, Loan {
    ..loan,
    stage: :booked,
    set,
    terms: booking.terms,
  })
}

export mutation decline(
  staff: Staff,
  edit db: State,
  edit tx: Tx,
  seen: Seen<Status>,
  reply: Note,
) {
  (librarian, id) = (access.librarian(staff), seen.value.id)
  loan = access.loan(db, librarian, id)
  seen.check_unchanged(Status(id, loan))
  if loan.stage is not :requested {
    fail calls.invalid("Only a waiting request can be declined.")
  }

  ledger.save_loan(edit db, edit tx, librarian, id, Loan { ..loan, stage: :declined, reply })
}
