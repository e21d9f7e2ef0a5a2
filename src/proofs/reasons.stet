// Lemmas that show what a loan's keep date has to do with the reason that it's given.
part of diary

// A booking only cuts off loans that start after it.
proof fn cuts_off_later_loans(was: Diary, now: Diary, id: Str, booking: Booking) {
  require is_booked_as(was, now, id, booking)

  claim if was.spoiled_by(booking, now) is some(loan) { booking.terms.from < loan.terms.from }

  if was.spoiled_by(booking, now) is some(loan) and loan.terms.from <= booking.terms.from {
    prove every after: Date? {
      if now.goes_elsewhere(loan.orchestra, after, loan.terms.from) {
        was.goes_elsewhere(loan.orchestra, after, loan.terms.from)
      }
    }

    prove every other_id, other in was.bookings {
      other.orchestra != loan.orchestra or now.bookings.get(other_id) == other
    }

    prove now.follows_own_marks(loan.orchestra, loan.terms.from)
  }
}

proof fn room_without_keep_date(diary: Diary, id: Str, wanted: Booking) {
  require diary.bookings.get(id) is not some(loan) or loan.orchestra == wanted.orchestra

  claim {
    answer = diary.lack_of_room(id, wanted)
    diary.lack_of_room(id, wanted.without_keep_date())
      == if answer is some(:keep_date_too_late(_)) { none } else { answer }
  }

  bare = wanted.without_keep_date()
  prove every _, other in diary.bookings {
    if wanted.terms.until < other.terms.from {
      can_share(bare, other)
    } else {
      can_share(bare, other) == can_share(wanted, other)
    }
  }

  if diary.first_clash(id, wanted) is some(first) and first.terms.from <= wanted.terms.until {
    prove diary.first_clash(id, bare)?.terms.from == first.terms.from
    prove diary.first_clash(id, bare)?.terms == first.terms
  } else {
    prove diary.first_clash(id, bare) is none
  }
}

// Whom a booking cuts off depends only on its orchestra and its first day.
proof fn same_loans_cut_off(was: Diary, a: Diary, b: Diary, id: Str, in_a: Booking, in_b: Booking) {
  require is_booked_as(was, a, id, in_a) and is_booked_as(was, b, id, in_b)
  require in_a.orchestra == in_b.orchestra and in_a.terms.from == in_b.terms.from

  claim was.spoiled_by(in_a, a)?.terms.from == was.spoiled_by(in_b, b)?.terms.from

  prove every _, loan in was.bookings {
    is_cut_off(was, a, loan, in_a) == is_cut_off(was, b, loan, in_b)
  } by {
    prove every after: Date? {
      a.goes_elsewhere(loan.orchestra, after, loan.terms.from)
        == b.goes_elsewhere(loan.orchestra, after, loan.terms.from)
    }
  }
}
