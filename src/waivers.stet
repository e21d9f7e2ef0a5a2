// Marks that their orchestra has let go for one loan. That loan sees their new keep date, and every
// other still sees the old one.
part of diary

// `old_day` is the keep date that the marks had until then.
pub data Waiver { loan: Text, old_day: Date }

// Whether the marks are still there, their loan is still to be sent, and no other is in the way of
// their old keep date.
fn Waiver.fits(self, marks: Marks?, bookings: Map<Text, Booking>, out: Text?) -> Bool {
  keeper = marks?.orchestra else return false
  out != @loan
    and bookings.get(@loan) is some(loan)
    and loan.orchestra != keeper
    and bookings.all(
      (id, other) => id == @loan or other.orchestra == keeper or @old_day < other.terms.from
    )
}

// Shortens the keep date of the marks for this loan alone, and books it.
pub fn Diary.let_go(self, id: Str, booking: Booking, today: Date) -> Diary fails Obstacle {
  require not @bookings.has(id)
  require @marks is some(marks)
    and marks.orchestra != booking.orchestra
    and marks.kept_until is not none

  claim if succeeds {
    result.bookings.get(id) == booking and result.waiver?.loan == id
  }

  claim if succeeds { only_lets_go(self, result, booking.terms.from) }
  claim if succeeds { nobody_cuts_in(self, result) }

  // It's accepted just when the set would be free but for the keep date of the marks now in it.
  claim succeeds == (@waiver is none and @is_free_but_for_keep_date(booking, today))

  if @waiver is not none { fail Obstacle.let_go }
  booked = @shortened_for(booking.terms.from).book(id, booking, today)
  Diary { ..booked, waiver: Waiver { loan: id, old_day: @marks?.kept_until else never } }
}

// The diary as it would be if its marks' protection ended before that day.
pub fn Diary.shortened_for(self, first_day: Date) -> Diary {
  marks = @marks else return self
  if not marks.is_protected(first_day) { return self }

  eve = first_day.plus_days(-1) else panic("no loan starts on the first day of the calendar")
  Diary { ..self, marks: Marks { ..marks, kept_until: eve } }
}

// ## Which keep date counts
// `Diary.marks` has the shortened date, which is right for saying how long the marks are safe. To
// judge a loan, use one of the first two below, and for what the keeper would get back, the others.

// The marks that are in the set now, with the keep date that this loan has to respect.
pub fn Diary.present_marks_for(self, id: Str) -> Marks? {
  if @waiver?.loan == id { @marks } else { @marks_if_loan_falls_through() }
}

// The same for the marks that `marks_on` has found for the loan's first day. If another orchestra
// is to have the set before then, they aren't the ones that were let go.
pub fn Diary.forecast_marks_for(self, id: Str, found: Marks, day: Date) -> Marks {
  (some(waiver), some(marks)) = (@waiver, @marks) else return found
  if waiver.loan == id or @goes_elsewhere(marks.orchestra, none, day) { return found }
  waiver.put_date_back(found)
}

// The marks as they'll be if the loan that they were let go for is canceled, moved to another set
// or lapses. Any others stay as they are.
pub fn Diary.marks_if_loan_falls_through(self) -> Marks? {
  marks = try @marks
  if @waiver is some(waiver) { waiver.put_date_back(marks) } else { marks }
}

// Just their keep date, for a screen. It's none unless the marks are let go.
pub fn Diary.date_if_loan_falls_through(self) -> Date? {
  (try @waiver).put_date_back(try @marks).kept_until
}

// A loan of the keeper's own may since have brought a later date, which stands.
fn Waiver.put_date_back(self, marks: Marks) -> Marks {
  Marks { ..marks, kept_until: later(marks.kept_until, @old_day) }
}

// ## What's proved of it

// If the loan falls through, it's as if nobody had been asked.
pub proof fn falling_through_undoes_it(diary: Diary, id: Str, booking: Booking, today: Date) {
  require not diary.bookings.has(id)
  require diary.marks is some(marks)
    and marks.orchestra != booking.orchestra
    and marks.kept_until is not none

  claim if diary.let_go(id, booking, today) returns agreed {
    undone = agreed.cancel(id)
    undone.waiver is none and not undone.bookings.has(id) and undone.differs_only_at(diary, id)
  }
}

// On no day that the marks were to be kept does anyone else have the set, but for that one loan.
pub proof fn let_go_for_one_loan(diary: Diary, day: Date) {
  claim if diary.waiver is some(waiver) and day <= waiver.old_day {
    every id, booking in diary.bookings {
      if booking.terms.from <= day {
        id == waiver.loan or booking.orchestra == diary.marks?.orchestra
      }
    }
  }
}
