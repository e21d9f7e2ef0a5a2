// The librarians' record of each set of parts, and of whose marks it carries.
import calls { Edit, Seen }
import time { Date }
import unicode
import server/backend { Now, Staff, Tx }
import ./access { Viewer }
import ./calendar
import ./diary { Diary, Marks, Terms }
import ./ledger
import ./refusals
import ./state { Label, Note, PartSet, State }

pub data SetDetails { label: Label, contents: Note = "" }
pub data NamedMarks { orchestra_name: Text, marks: Marks }
pub data ShownBooking { key loan: Text, orchestra_name: Text, terms: Terms, is_out: Bool }

pub data ShownSet {
  key id: Text,
  details: SetDetails,
  marks: NamedMarks?,
  bookings: List<ShownBooking>,  // in order of date
  is_protected: Bool,
  returns_to: Date?,  // The old keep date, while the marks are let go for one loan.
  is_overdue: Bool,
  is_withdrawn: Bool,
}

fn named(db: State, librarian: Viewer, marks: Marks) -> NamedMarks {
  claim if succeeds {
    result.marks == marks and db.orchestra_at(marks.orchestra)?.name == result.orchestra_name
  }

  NamedMarks { orchestra_name: access.orchestra(db, librarian, marks.orchestra).name, marks }
}

pub fn shown(db: State, librarian: Viewer, id: Str, today: Date) -> ShownSet {
  (set, diary) = (access.set(db, librarian, id), access.diary(db, librarian, id))
  bookings = diary.bookings.map((loan, booking) => ShownBooking {
    loan,
    orchestra_name: access.orchestra(db, librarian, booking.orchestra).name,
    terms: booking.terms,
    is_out: diary.out == loan,
  })

  ShownSet {
    id,
    details: SetDetails { label: set.label, contents: set.contents },
    marks: diary.marks.map(marks => named(db, librarian, marks)),
    bookings: bookings.sorted_by(booking => booking.terms.from),
    is_protected: diary.marks is some(marks) and marks.is_protected(today),
    returns_to: diary.date_if_loan_falls_through(),
    is_overdue: diary.is_overdue(today),
    is_withdrawn: diary.is_withdrawn,
  }
}

export query of_work(staff: Staff, db: State, now: Now, work_id: Text) -> List<ShownSet> {
  db.sets_of(work_id).map(id => shown(db, access.librarian(staff), id, calendar.day_at(now)))
}

export mutation add(
  staff: Staff,
  edit db: State,
  edit tx: Tx,
  work_id: Text,
  details: SetDetails,
) -> Text {
  _ = access.work(db, access.librarian(staff), work_id)
  id = tx.new_id()
  save_details(edit db, id, work_id, details)
  db.add_diary(id)
  id
}

export mutation update(
  staff: Staff,
  edit db: State,
  id: Text,
  change: Edit<SetDetails>,
) -> SetDetails {
  set = access.set(db, access.librarian(staff), id)
  details = change.over(SetDetails { label: set.label, contents: set.contents })
  save_details(edit db, id, set.work, details)
  details
}

// The label is all that tells two sets of a work apart on the shelf.
fn save_details(edit db: State, id: Str, work_id: Str, details: SetDetails) {
  label_key = unicode.name_key(details.label)
  is_taken = db.sets_of(work_id).any(other => {
    other != id and db.sets.get(other) is some(set) and unicode.name_key(set.label) == label_key
  })

  if is_taken {
    fail calls.invalid("This work already has a set with that label.")
  }

  db.sets.put(id, PartSet { work: work_id, label: details.label, contents: details.contents })
}

export mutation set_withdrawn(
  staff: Staff,
  edit db: State,
  edit tx: Tx,
  id: Text,
  is_withdrawn: Bool,
) {
  diary = access.diary(db, access.librarian(staff), id)
  if not diary.bookings.is_empty() {
    fail calls.invalid("The set is booked, so it can't be withdrawn.")
  }

  if diary.marks is not none {
    fail calls.invalid("Record that the set's marks are gone first.")
  }

  ledger.save_diary(edit db, edit tx, id, diary, Diary { is_withdrawn })
}

// For marks that were made before the library used this app.
export mutation record_marks(
  staff: Staff,
  edit db: State,
  edit tx: Tx,
  id: Text,
  orchestra: Text,
  made_on: Date,
  kept_until: Date?,
) {
  (librarian, today) = (access.librarian(staff), calendar.day_at(tx.now))
  _ = access.orchestra(db, librarian, orchestra)
  diary = access.diary(db, librarian, id)
  if diary.marks is not none { fail calls.invalid("The set already carries marks.") }
  if today < made_on {
    fail calls.invalid("That day hasn't come yet.", field: "made_on")
  }

  if kept_until is some(last_day) and today <= last_day {
    calendar.check_upcoming(last_day, today, "The keep date")
  }

  marked = diary.with_marks(Marks { orchestra, made_on, kept_until }) catch obstacle {
    fail refusals.refusal(obstacle)
  }

  ledger.save_diary(edit db, edit tx, id, diary, marked)
}

pub type Reason = cleaned | accident | mistake

// Only `cleaned` is the library's choice, so only that waits for the protection to end.
export mutation erase_marks(
  staff: Staff,
  edit db: State,
  edit tx: Tx,
  id: Text,
  seen: Seen<Marks>,
  reason: Reason,
) {
  // `State.rules` lets any marks be recorded as gone, so it doesn't cover this.
  claim if succeeds and reason is :cleaned {
    (old db).diary_at(id).may_be_cleaned(calendar.day_at(old tx.now))
  }

  librarian = access.librarian(staff)
  diary = access.diary(db, librarian, id)
  marks = diary.marks else fail calls.invalid("Those marks have already been erased.")
  seen.check_unchanged(marks)
  erased = (if reason is :cleaned {
    diary.cleaned(calendar.day_at(tx.now))
  } else {
    diary.without_marks()
  }) catch obstacle {
    fail refusals.refusal(obstacle)
  }

  ledger.save_diary(edit db, edit tx, id, diary, erased)
  ledger.record_erasure(edit db, edit tx, librarian, id, marks, cause_of(reason))
}

table cause_of(reason: Reason) -> state.Cause {
  :cleaned  => :cleaned
  :accident => :accident
  :mistake  => :mistake
}
