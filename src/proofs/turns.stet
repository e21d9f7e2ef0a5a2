// Lemmas that show that `Diary.book` refuses just the changes that `nobody_cuts_in` forbids.
part of diary

spec fn is_cut_off(was: Diary, now: Diary, loan: Booking, by_loan: Booking) -> Bool {
  loan.orchestra != by_loan.orchestra
    and was.follows_own_marks(loan.orchestra, loan.terms.from)
    and not now.follows_own_marks(loan.orchestra, loan.terms.from)
}

spec fn Diary.is_parted_by_move(self, loan: Booking, new_day: Date) -> Bool {
  (orchestra, old_day) = (loan.orchestra, loan.terms.from)
  if old_day < new_day {
    @goes_elsewhere(orchestra, old_day, new_day) and @follows_own_marks(orchestra, old_day)
  } else {
    @goes_elsewhere(orchestra, new_day, old_day) and any _, next in @bookings {
      next.orchestra == orchestra
        and old_day < next.terms.from
        and not @goes_elsewhere(orchestra, old_day, next.terms.from)
    }
  }
}

spec fn is_passed(other: Booking, loan: Booking, new_day: Date) -> Bool {
  other.orchestra != loan.orchestra
    and (loan.terms.from < other.terms.from < new_day
      or new_day < other.terms.from < loan.terms.from)
}

spec fn is_booked_as(was: Diary, now: Diary, id: Str, booking: Booking) -> Bool {
  now.bookings.get(id) == booking
    and now.differs_only_at(was, id)
    and (was.bookings.get(id) is not some(loan) or loan.orchestra == booking.orchestra)
}

// A booking either comes between another orchestra and its marks, or moves away from its own.
proof fn ways_to_cut_in(was: Diary, now: Diary, id: Str, booking: Booking) {
  require is_booked_as(was, now, id, booking)

  claim nobody_cuts_in(was, now)
    == ((every _, loan in was.bookings { not is_cut_off(was, now, loan, booking) })
      and not (was.bookings.get(id) is some(moved)
        and was.is_parted_by_move(moved, booking.terms.from)))

  if nobody_cuts_in(was, now) {
    prove every loan_id, loan in was.bookings { not is_cut_off(was, now, loan, booking) } by {
      not_cut_off(was, now, id, booking, loan_id)
    }

    not_parted(was, now, id, booking)
  } else if (every _, loan in was.bookings { not is_cut_off(was, now, loan, booking) })
      and not (was.bookings.get(id) is some(moved)
        and was.is_parted_by_move(moved, booking.terms.from)) {
    prove every loan_id, _ in was.bookings { stays_with_marks(was, now, loan_id) } by {
      keeps_marks(was, now, id, booking, loan_id)
    }

    prove every loan_id, _ in was.bookings {
      every earlier_id, _ in was.bookings { stay_together(was, now, earlier_id, loan_id) }
    } by {
      keeps_together(was, now, id, booking, earlier_id, loan_id)
    }
  }
}

proof fn not_cut_off(was: Diary, now: Diary, id: Str, booking: Booking, loan_id: Str) {
  require is_booked_as(was, now, id, booking) and nobody_cuts_in(was, now)

  claim if was.bookings.get(loan_id) is some(loan) { not is_cut_off(was, now, loan, booking) }

  prove stays_with_marks(was, now, loan_id)
  prove every earlier_id, _ in was.bookings { stay_together(was, now, earlier_id, loan_id) }
}

proof fn not_parted(was: Diary, now: Diary, id: Str, booking: Booking) {
  require is_booked_as(was, now, id, booking) and nobody_cuts_in(was, now)

  claim if was.bookings.get(id) is some(loan) {
    not was.is_parted_by_move(loan, booking.terms.from)
  }

  prove stays_with_marks(was, now, id)
  prove every other_id, _ in was.bookings {
    stay_together(was, now, other_id, id) and stay_together(was, now, id, other_id)
  }
}

proof fn keeps_marks(was: Diary, now: Diary, id: Str, booking: Booking, loan_id: Str) {
  require is_booked_as(was, now, id, booking)
  require every _, loan in was.bookings { not is_cut_off(was, now, loan, booking) }
  require not (was.bookings.get(id) is some(moved)
    and was.is_parted_by_move(moved, booking.terms.from))

  claim stays_with_marks(was, now, loan_id)

  if was.bookings.get(loan_id) is some(loan)
      and loan.orchestra != booking.orchestra
      and was.marks?.orchestra == loan.orchestra {
    stays_out(was, now, id, booking, none, loan)
  }
}

proof fn keeps_together(
  was: Diary,
  now: Diary,
  id: Str,
  booking: Booking,
  earlier_id: Str,
  loan_id: Str,
) {
  require is_booked_as(was, now, id, booking)
  require every _, loan in was.bookings { not is_cut_off(was, now, loan, booking) }
  require not (was.bookings.get(id) is some(moved)
    and was.is_parted_by_move(moved, booking.terms.from))

  claim stay_together(was, now, earlier_id, loan_id)

  if was.bookings.get(loan_id) is some(loan)
      and was.bookings.get(earlier_id) is some(earlier)
      and loan.orchestra != booking.orchestra
      and earlier.orchestra == loan.orchestra {
    stays_out(was, now, id, booking, earlier.terms.from, loan)
  }
}

// A booking that landed before `loan` would cut off the first of that orchestra's loans after it.
proof fn stays_out(was: Diary, now: Diary, id: Str, booking: Booking, after: Date?, loan: Booking) {
  require is_booked_as(was, now, id, booking)
  require every _, other in was.bookings { not is_cut_off(was, now, other, booking) }
  require loan.orchestra != booking.orchestra and any _, other in was.bookings { other == loan }
  require if after is none {
    was.marks?.orchestra == loan.orchestra
  } else {
    any _, earlier in was.bookings {
      earlier.orchestra == loan.orchestra and earlier.terms.from == after
    }
  }

  claim if now.goes_elsewhere(loan.orchestra, after, loan.terms.from) {
    was.goes_elsewhere(loan.orchestra, after, loan.terms.from)
  }

  if now.goes_elsewhere(loan.orchestra, after, loan.terms.from)
      and not was.goes_elsewhere(loan.orchestra, after, loan.terms.from) {
    prove booking.terms.from < loan.terms.from
      and (after is not some(day) or day < booking.terms.from)
    theirs = was.bookings.values()
      .filter(other => other.orchestra == loan.orchestra and booking.terms.from < other.terms.from)
    prove theirs.has(loan)
    if theirs.min_by(other => other.terms.from) is some(first) {
      prove every _, other in was.bookings {
        if other.orchestra == loan.orchestra and other.terms.from < first.terms.from {
          other.terms.from < booking.terms.from
        }
      }

      prove was.follows_own_marks(loan.orchestra, first.terms.from)
      prove is_cut_off(was, now, first, booking)
    }
  }
}

// A new booking cuts a loan off just when the set is waiting for that loan's orchestra.
proof fn awaited_means_cut_off(was: Diary, now: Diary, id: Str, booking: Booking) {
  require is_booked_as(was, now, id, booking)

  claim if not was.bookings.has(id) {
    was.is_awaited(booking) == any _, loan in was.bookings { is_cut_off(was, now, loan, booking) }
  }

  if was.bookings.has(id) { return }
  day = booking.terms.from
  prove every other_id, other in was.bookings {
    now.bookings.get(other_id) == other and other.terms.from != day
  }

  if every _, loan in was.bookings { not is_cut_off(was, now, loan, booking) } {
    ways_to_cut_in(was, now, id, booking)
    prove every next_id, next in was.bookings {
      if next.orchestra != booking.orchestra
          and day < next.terms.from
          and not was.goes_elsewhere(next.orchestra, day, next.terms.from) {
        not was.follows_own_marks(next.orchestra, day)
      }
    } by {
      prove stays_with_marks(was, now, next_id)
      prove every earlier_id, _ in was.bookings { stay_together(was, now, earlier_id, next_id) }
    }
  } else {
    prove every _, loan in was.bookings {
      if is_cut_off(was, now, loan, booking) {
        day < loan.terms.from
          and was.follows_own_marks(loan.orchestra, day)
          and not was.goes_elsewhere(loan.orchestra, day, loan.terms.from)
      }
    }
  }
}
