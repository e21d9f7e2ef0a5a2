// How a diary may change. Each change claims these, and `State.rules` holds every mutation to them.
part of diary

pub fn only_touches(orchestra: Text?, was: Diary, now: Diary) -> Bool {
  now.out == was.out
    and now.is_withdrawn == was.is_withdrawn
    and now.marks?.orchestra == was.marks?.orchestra
    and (now.marks == was.marks or was.marks?.orchestra == orchestra)
    and now.bookings.all((id, booking) => was.bookings.get(id)?.orchestra == booking.orchestra)
    and was.bookings.all(
      (id, booking) => booking.orchestra == orchestra or now.bookings.get(id) == booking
    )
}

pub fn spares_protected_marks(was: Diary, now: Diary, today: Date) -> Bool {
  marks = was.marks else return true
  holder = now.holder() else return true
  holder.orchestra == marks.orchestra or not marks.is_protected(today)
}

pub fn comes_back_first(was: Diary, now: Diary) -> Bool {
  was.out is none
    or now.out is none
    or (now.out == was.out and now.holder()?.orchestra == was.holder()?.orchestra)
}

// Marks that have been lost have no protection left to keep. Another rule sees that it's recorded.
pub fn keeps_protection(was: Diary, now: Diary, today: Date) -> Bool {
  marks = was.marks else return true
  not marks.is_protected(today) or now.marks is none or still_keeps(now.marks, marks)
}

// What every change keeps to, unless it's an orchestra's own change to its keep date.
spec fn keeps_promises(was: Diary, now: Diary, today: Date) -> Bool {
  spares_protected_marks(was, now, today)
    and comes_back_first(was, now)
    and keeps_protection(was, now, today)
}

// Whether a loan to anyone else starts between the two days, or with no `after`, before the second.
pub fn Diary.goes_elsewhere(self, orchestra: Str, after: Date?, before: Date) -> Bool {
  @bookings.any((_, other) => {
    other.orchestra != orchestra
      and other.terms.from < before
      and (after is not some(day) or day < other.terms.from)
  })
}
