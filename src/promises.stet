// How a diary may change. Each change claims these, and `State.rules` holds every mutation to them.
part of diary

pub fn only_touches(orchestra: Text?, was: Diary, now: Diary) -> Bool {
  now.out == was.out
    and now.is_withdrawn == was.is_withdrawn
    and now.marks?.orchestra == was.marks?.orchestra
    and (leaves_marks(was, now)
      or (was.marks?.orchestra == orchestra and was.waiver is none and now.waiver is none))
    and now.bookings.all((id, booking) => was.bookings.get(id)?.orchestra == booking.orchestra)
    and was.bookings.all(
      (id, booking) => booking.orchestra == orchestra or now.bookings.get(id) == booking
    )
}

// Nothing changes, except that bookings whose last day has passed may go.
pub fn only_drops_lapsed(was: Diary, now: Diary, today: Date) -> Bool {
  now.out == was.out
    and now.is_withdrawn == was.is_withdrawn
    and leaves_marks(was, now)
    and now.bookings.all((id, booking) => was.bookings.get(id) == booking)
    and was.bookings.all((id, booking) => now.bookings.has(id) or booking.terms.until < today)
}

// The marks are as they were, unless they were let go for a loan that's no longer booked. Then they
// have their old keep date back.
fn leaves_marks(was: Diary, now: Diary) -> Bool {
  if was.waiver is some(waiver) and not now.bookings.has(waiver.loan) {
    now.waiver is none and now.marks == was.marks_if_loan_falls_through()
  } else {
    now.waiver == was.waiver and now.marks == was.marks
  }
}

// Nothing changes, except that the marks are let go for one new loan, which starts on `first_day`.
pub fn only_lets_go(was: Diary, now: Diary, first_day: Date) -> Bool {
  (some(waiver), some(marks)) = (now.waiver, was.marks) else return false
  new_day = now.marks?.kept_until else return false
  was.waiver is none
    and marks.kept_until == waiver.old_day
    and now.marks == Marks { ..marks, kept_until: new_day }
    and new_day.day_number() == min(waiver.old_day.day_number(), first_day.day_number() - 1)
    and now.out == was.out
    and now.is_withdrawn == was.is_withdrawn
    and not was.bookings.has(waiver.loan)
    and now.bookings.get(waiver.loan)?.terms.from == first_day
    and now.bookings.all((id, _) => id == waiver.loan or was.bookings.has(id))
    and was.bookings.all((id, booking) => now.bookings.get(id) == booking)
}

// Marks that are let go are lost to no other loan until their old keep date has passed. While they
// remain, only that date's return or a loan of their own changes how long they're kept.
pub fn honors_waiver(was: Diary, now: Diary, today: Date) -> Bool {
  waiver = was.waiver else return true
  marks = now.marks else return true
  if marks.orchestra != was.marks?.orchestra {
    return now.out == waiver.loan or waiver.old_day < today
  }

  if not now.bookings.has(waiver.loan) { return leaves_marks(was, now) }
  is_sent = was.out is none and now.out is not none
  now.waiver == waiver and (is_sent or marks.kept_until == was.marks?.kept_until)
}

pub fn spares_protected_marks(was: Diary, now: Diary, today: Date) -> Bool {
  marks = was.marks else return true
  holder = now.holder() else return true
  holder.orchestra == marks.orchestra or not marks.is_protected(today)
}

pub fn comes_back_first(was: Diary, now: Diary) -> Bool {
  was.out is none
    or now.out is none
    or (now.out == was.out and now.holder()?.orchestra == was.holder()?.orchestra)
}

// Marks that have been lost have no protection left to keep. Another rule sees that it's recorded.
pub fn keeps_protection(was: Diary, now: Diary, today: Date) -> Bool {
  marks = was.marks else return true
  not marks.is_protected(today) or now.marks is none or still_keeps(now.marks, marks)
}

// Sets are proposed by when their protection ended, so a day that was protected stays so.
pub fn keeps_past_protection(was: Diary, now: Diary, today: Date) -> Bool {
  marks = was.marks else return true
  last_day = marks.kept_until else return true
  if now.marks?.orchestra != marks.orchestra { return true }

  new_day = now.marks?.kept_until else return false
  last_day <= new_day or today.day_number() - 1 <= new_day.day_number()
}

// A loan that's to get its orchestra's marks has nobody else put between it and them. They may be
// in the set now, or be made during an earlier loan. Either loan can still be canceled.
pub fn nobody_cuts_in(was: Diary, now: Diary) -> Bool {
  was.bookings.all((id, _) => {
    stays_with_marks(was, now, id)
      and was.bookings.all((earlier_id, _) => stay_together(was, now, earlier_id, id))
  })
}

fn stays_with_marks(was: Diary, now: Diary, id: Str) -> Bool {
  loan = was.bookings.get(id) else return true
  before = now.bookings.get(id)?.terms.from else return true
  was.marks?.orchestra != loan.orchestra
    or was.goes_elsewhere(loan.orchestra, none, loan.terms.from)
    or not now.goes_elsewhere(loan.orchestra, none, before)
}

fn stay_together(was: Diary, now: Diary, earlier_id: Str, id: Str) -> Bool {
  earlier = was.bookings.get(earlier_id) else return true
  loan = was.bookings.get(id) else return true
  if earlier.orchestra != loan.orchestra or loan.terms.from <= earlier.terms.from { return true }

  after = now.bookings.get(earlier_id)?.terms.from else return true
  before = now.bookings.get(id)?.terms.from else return true
  was.goes_elsewhere(loan.orchestra, earlier.terms.from, loan.terms.from)
    or not now.goes_elsewhere(loan.orchestra, after, before)
}

// What every change keeps to, unless it's an orchestra's own change to its keep date.
spec fn keeps_promises(was: Diary, now: Diary, today: Date) -> Bool {
  spares_protected_marks(was, now, today)
    and comes_back_first(was, now)
    and keeps_protection(was, now, today)
    and keeps_past_protection(was, now, today)
    and nobody_cuts_in(was, now)
    and honors_waiver(was, now, today)
    and (now.waiver is none or now.waiver == was.waiver)
}

// Whether a loan to anyone else starts between the two days, or with no `after`, before the second.
pub fn Diary.goes_elsewhere(self, orchestra: Str, after: Date?, before: Date) -> Bool {
  @bookings.any((_, other) => {
    other.orchestra != orchestra
      and other.terms.from < before
      and (after is not some(day) or day < other.terms.from)
  })
}
