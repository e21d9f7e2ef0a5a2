// Lemmas for the claims about a diary.
part of diary

spec fn start_of(bookings: [Booking], at: Int, otherwise: Date) -> Date {
  bookings.get(at)?.terms.from else otherwise
}

// What one loan leaves is what the set carries until the next.
proof fn carries_on(diary: Diary, found: Marks?, loan: Booking, day: Date) {
  require any _, booking in diary.bookings { booking == loan }
  require diary.will_carry(found, loan.terms.from) and loan.terms.from < day
  require every _, other in diary.bookings { not (loan.terms.from < other.terms.from < day) }

  claim diary.will_carry(loan.leaves(found), day)

  prove every _, other in diary.bookings {
    if other.terms.from == loan.terms.from { other == loan }
  }

  prove diary.are_last_made(loan.leaves(found), day)
  prove every kept: Date {
    diary.is_promised(loan.orchestra, kept, day)
      == (loan.terms.keep_until == kept or diary.is_promised(loan.orchestra, kept, loan.terms.from))
  }

  prove every kept: Date {
    if diary.is_promised(loan.orchestra, kept, loan.terms.from) {
      found?.orchestra == loan.orchestra
    }
  }
}

// Sending moves a keep date from the first booking to the marks, where it counts for just as much.
proof fn same_forecast_once_sent(was: Diary, now: Diary, id: Str, marks: Marks?, day: Date) {
  require was.bookings.get(id) is some(waiting)
    and now.bookings.get(id) is some(holder)
    and holder.orchestra == waiting.orchestra
    and holder.terms.from <= waiting.terms.from < day
    and holder.terms.until == waiting.terms.until
    and holder.terms.keep_until is none
    and now.marks == waiting.leaves(was.marks)
    and every other_id, other in was.bookings {
      other_id == id or waiting.terms.from < other.terms.from
    }

  require every other: Text {
    other == id or now.bookings.get(other) == was.bookings.get(other)
  }

  require was.will_carry(marks, day)

  claim now.will_carry(marks, day)

  prove now.are_last_made(marks, day)

  if marks is some(found) and was.bookings.get(id) is some(loan) {
    orchestra = found.orchestra
    prove now.goes_elsewhere(orchestra, none, day) == was.goes_elsewhere(orchestra, none, day)
    prove every _, other in was.bookings {
      now.goes_elsewhere(orchestra, other.terms.from, day)
        == was.goes_elsewhere(orchestra, other.terms.from, day)
    }

    prove if loan.orchestra == orchestra {
      was.goes_elsewhere(orchestra, none, day)
        == was.goes_elsewhere(orchestra, loan.terms.from, day)
    } else {
      was.goes_elsewhere(orchestra, none, day)
    }

    prove every kept: Date {
      if now.is_promised(orchestra, kept, day) { was.is_promised(orchestra, kept, day) }
    } by {
      prove every other_id, other in now.bookings {
        if now.promises(other, orchestra, kept, day) {
          was.bookings.get(other_id) == other and was.promises(other, orchestra, kept, day)
        }
      }

      prove if now.marks?.orchestra == orchestra
          and now.marks?.kept_until == kept
          and not now.goes_elsewhere(orchestra, none, day) {
        was.promises(loan, orchestra, kept, day)
          or (was.marks?.orchestra == orchestra and was.marks?.kept_until == kept)
      }
    }

    prove every kept: Date {
      if was.is_promised(orchestra, kept, day) {
        now.is_promised(orchestra, kept, day)
          or (now.marks?.kept_until is some(longer)
            and kept < longer
            and now.is_promised(orchestra, longer, day))
      }
    } by {
      prove every other_id, other in was.bookings {
        if other_id != id and was.promises(other, orchestra, kept, day) {
          now.bookings.get(other_id) == other and now.promises(other, orchestra, kept, day)
        }
      }

      prove if was.promises(loan, orchestra, kept, day)
          or (was.marks?.orchestra == orchestra
            and was.marks?.kept_until == kept
            and not was.goes_elsewhere(orchestra, none, day)) {
        now.marks?.kept_until is some(longer)
          and kept <= longer
          and now.is_promised(orchestra, longer, day)
      }
    }
  }
}

// Going day by day comes to the same as the tests that `Diary.book` makes.
proof fn free_means_room(diary: Diary, wanted: Booking, today: Date) {
  claim diary.is_free_for(wanted, today)
    == (not diary.is_withdrawn
      and not diary.is_overdue(today)
      and respects(wanted, diary.marks_if_loan_falls_through())
      and (every _, loan in diary.bookings { can_share(wanted, loan) })
      and not diary.is_awaited(wanted))
}

// A loan makes no difference to what it finds itself, and doesn't find another's protected marks.
pub proof fn loan_finds_what_others_leave(
  rest: Diary,
  booked: Diary,
  id: Str,
  loan: Booking,
  found: Marks?,
) {
  require booked.bookings.get(id) == loan
    and not rest.bookings.has(id)
    and booked.differs_only_at(rest, id)
  require booked.will_carry(found, loan.terms.from)

  claim rest.will_carry(found, loan.terms.from)
  claim if found is some(marks) and marks.is_protected(loan.terms.from) {
    marks.orchestra == loan.orchestra
  }

  day = loan.terms.from
  prove rest.are_last_made(found, day)
  if found is some(marks) {
    prove every after: Date? {
      rest.goes_elsewhere(marks.orchestra, after, day)
        == booked.goes_elsewhere(marks.orchestra, after, day)
    }

    prove every kept: Date {
      rest.is_promised(marks.orchestra, kept, day) == booked.is_promised(marks.orchestra, kept, day)
    }
  }
}

// The old keep date of marks that were let go counts for any loan but theirs.
pub proof fn loan_counts_old_date(
  rest: Diary,
  booked: Diary,
  id: Str,
  loan: Booking,
  found: Marks,
) {
  require booked.bookings.get(id) == loan
    and not rest.bookings.has(id)
    and booked.differs_only_at(rest, id)
  require rest.waiver == if booked.waiver?.loan == id { none } else { booked.waiver }
  require rest.will_carry(found, loan.terms.from)

  claim rest.will_carry_with_old_date(
    booked.forecast_marks_for(id, found, loan.terms.from),
    loan.terms.from,
  )

  day = loan.terms.from
  if rest.marks is some(marks) {
    prove rest.goes_elsewhere(marks.orchestra, none, day)
      == booked.goes_elsewhere(marks.orchestra, none, day)
    prove rest.goes_elsewhere(marks.orchestra, none, day) or found.orchestra == marks.orchestra
  }
}
