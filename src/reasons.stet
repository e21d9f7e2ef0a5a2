// Proves that the reason that comes with "not free" is true, and that its advice frees the set.
// Nothing calls this.
part of diary

pub proof fn gives_true_reasons(diary: Diary, id: Str, wanted: Booking, today: Date) {
  require diary.bookings.get(id) is not some(loan) or loan.orchestra == wanted.orchestra

  claim if diary.obstacle_to(id, wanted, today) is some(obstacle) {
    diary.bears_out(obstacle, wanted, today)
  }

  blames_keep_date_fairly(diary, id, wanted, today)
  bare = wanted.without_keep_date()
  if diary.with_booking(id, wanted) returns booked {
    cuts_off_later_loans(diary, booked, id, wanted)
  }

  if diary.with_booking(id, bare) returns booked { cuts_off_later_loans(diary, booked, id, bare) }
}

// A loan's keep date is only blamed if the set is free without it. Any other answer is the one that
// the loan would get if it had none.
pub proof fn blames_keep_date_fairly(diary: Diary, id: Str, wanted: Booking, today: Date) {
  require diary.bookings.get(id) is not some(loan) or loan.orchestra == wanted.orchestra

  claim {
    answer = diary.obstacle_to(id, wanted, today)
    bare = Booking { ..wanted, terms: Terms { ..wanted.terms, keep_until: none } }
    diary.obstacle_to(id, bare, today)
      == if answer is some(:keep_date_too_late(_)) { none } else { answer }
  }

  shorn = wanted.without_keep_date()
  room_without_keep_date(diary, id, wanted)
  if diary.with_booking(id, wanted) returns a and diary.with_booking(id, shorn) returns b {
    same_loans_cut_off(diary, a, b, id, wanted, shorn)
  }
}

// A request that's told of a booking from some day gets the set with any keep date before that.
pub proof fn earlier_keep_date_frees(
  diary: Diary,
  id: Str,
  wanted: Booking,
  today: Date,
  day: Date,
) {
  require not diary.bookings.has(id)

  claim if diary.obstacle_to(id, wanted, today) is some(:keep_date_too_late(from))
      and wanted.terms.until <= day < from {
    diary.is_free_for(Booking { ..wanted, terms: Terms { ..wanted.terms, keep_until: day } }, today)
  }

  if diary.obstacle_to(id, wanted, today) is some(:keep_date_too_late(from))
      and wanted.terms.until <= day < from {
    (bare, sooner) = (
      wanted.without_keep_date(),
      Booking { ..wanted, terms: Terms { ..wanted.terms, keep_until: day } },
    )
    blames_keep_date_fairly(diary, id, wanted, today)
    prove diary.is_free_for(bare, today)
    free_means_room(diary, bare, today)
    free_means_room(diary, sooner, today)
    prove diary.first_clash(id, wanted)?.terms.from == from
    prove every _, loan in diary.bookings { can_share(sooner, loan) }
    prove not diary.is_awaited(sooner)
  }
}

spec fn Diary.bears_out(self, obstacle: Obstacle, wanted: Booking, today: Date) -> Bool {
  (first_day, last_day) = (wanted.terms.from, wanted.terms.until)
  match obstacle {
    :withdrawn => @is_withdrawn
    :overdue => any id, loan in @bookings { @out == id and loan.terms.until < today }
    :booked(until) => any _, loan in @bookings {
      loan.terms.until == until and loan.terms.from <= last_day and first_day <= until
    }
    :protected(until) => first_day <= until and @keeps_others_marks(wanted, until)
    :keep_date_too_late(from) => any _, loan in @bookings {
      loan.orchestra != wanted.orchestra
        and loan.terms.from == from
        and last_day < from <= (wanted.terms.keep_until else last_day)
    }
    :awaited(from) => any _, loan in @bookings {
      loan.orchestra != wanted.orchestra
        and loan.terms.from == from
        and first_day < from
        and @follows_own_marks(loan.orchestra, from)
    }
    :passed(from) => any _, loan in @bookings {
      loan.orchestra != wanted.orchestra and loan.terms.from == from
    }
    :not_back | :not_next | :lapsed | :let_go => false
  }
}

// Whether that's the keep date of another orchestra's marks, in the set now or made before the
// loan.
spec fn Diary.keeps_others_marks(self, wanted: Booking, until: Date) -> Bool {
  (@marks is some(marks)
      and marks.orchestra != wanted.orchestra
      and (marks.kept_until == until or @waiver?.old_day == until))
    or any _, loan in @bookings {
      loan.orchestra != wanted.orchestra
        and loan.terms.until < wanted.terms.from
        and loan.terms.keep_until == until
    }
}
