// What a set will carry on a later day and whether it's free then, said without working either out.
// Only claims use these.
part of diary

// Whether `marks` are what a loan that starts on `day` finds, if every earlier booking goes ahead.
pub spec fn Diary.will_carry(self, marks: Marks?, day: Date) -> Bool {
  @are_last_made(marks, day) and (marks is not some(found) or @has_promised_date(found, day))
}

// They're the last borrower's, and if there's none they're the marks that are there now.
pub spec fn Diary.are_last_made(self, marks: Marks?, day: Date) -> Bool {
  if every _, booking in @bookings { day <= booking.terms.from } {
    marks == @marks
  } else {
    any _, last in @bookings {
      last.terms.from < day
        and (every _, other in @bookings { not (last.terms.from < other.terms.from < day) })
        and marks?.orchestra == last.orchestra
        and marks?.made_on == last.terms.until
    }
  }
}

// They're kept until the latest day that their orchestra has been promised, and no longer.
pub spec fn Diary.has_promised_date(self, marks: Marks, day: Date) -> Bool {
  (marks.kept_until is not some(last_day) or @is_promised(marks.orchestra, last_day, day))
    and every promised: Date {
      if @is_promised(marks.orchestra, promised, day) { marks.is_protected(promised) }
    }
}

// Whether the orchestra has `keep_date` for marks that it makes before `day`, and that last till
// then.
pub spec fn Diary.is_promised(self, orchestra: Str, keep_date: Date, day: Date) -> Bool {
  (@marks?.orchestra == orchestra
      and @marks?.kept_until == keep_date
      and not @goes_elsewhere(orchestra, none, day))
    or any _, loan in @bookings { @promises(loan, orchestra, keep_date, day) }
}

pub spec fn Diary.promises(
  self,
  loan: Booking,
  orchestra: Str,
  keep_date: Date,
  day: Date,
) -> Bool {
  loan.orchestra == orchestra
    and loan.terms.keep_until == keep_date
    and loan.terms.from < day
    and not @goes_elsewhere(orchestra, loan.terms.from, day)
}

// As `will_carry`, for a loan that the marks weren't let go for. Their old keep date counts too.
pub spec fn Diary.will_carry_with_old_date(self, marks: Marks, day: Date) -> Bool {
  // If no loan comes first, `are_last_made` asks for the very marks on record, shortened date and
  // all. Giving it that date leaves it to say whose they are and when they were made. The date
  // itself is judged by the lines after it.
  with_date_on_record = Marks { ..marks, kept_until: @marks?.kept_until }
  @are_last_made(with_date_on_record, day)
    and (marks.kept_until is not some(last_day) or @is_owed(marks.orchestra, last_day, day))
    and every owed: Date {
      if @is_owed(marks.orchestra, owed, day) { marks.is_protected(owed) }
    }
}

pub spec fn Diary.is_owed(self, orchestra: Str, keep_date: Date, day: Date) -> Bool {
  @is_promised(orchestra, keep_date, day)
    or (@marks?.orchestra == orchestra
      and @waiver?.old_day == keep_date
      and not @goes_elsewhere(orchestra, none, day))
}

// Whether the set is the orchestra's own on `day`: it has marked it, or will, and nobody has it
// since.
pub spec fn Diary.follows_own_marks(self, orchestra: Str, day: Date) -> Bool {
  (@marks?.orchestra == orchestra and not @goes_elsewhere(orchestra, none, day))
    or any _, loan in @bookings {
      loan.orchestra == orchestra
        and loan.terms.from < day
        and not @goes_elsewhere(orchestra, loan.terms.from, day)
    }
}

pub spec fn Diary.will_erase(self, orchestra: Str, day: Date) -> Bool {
  @follows_own_marks(orchestra, day)
    and any _, loan in @bookings { loan.orchestra != orchestra and loan.terms.from == day }
}

// Whether a new loan may have the set. This goes day by day, and shares nothing with `Diary.book`.
pub spec fn Diary.is_free_for(self, wanted: Booking, today: Date) -> Bool {
  @is_free_but_for_keep_date(wanted, today)
    and if @marks is some(marks) and marks.orchestra != wanted.orchestra {
      (marks.kept_until is not some(last_day) or last_day < wanted.terms.from)
        and (@waiver is not some(waiver) or waiver.old_day < wanted.terms.from)
    }
}

pub spec fn Diary.is_free_but_for_keep_date(self, wanted: Booking, today: Date) -> Bool {
  not @is_withdrawn
    and (every id, loan in @bookings {
      if @out == id { today <= loan.terms.until }
    })
    and (every _, loan in @bookings { never_meet(wanted, loan) })
    and not @is_awaited(wanted)
}

pub spec fn never_meet(a: Booking, b: Booking) -> Bool {
  every day: Date {
    not (a.keeps_from(b.orchestra, day) and b.keeps_from(a.orchestra, day))
  }
}

// Whether this loan keeps the set from `orchestra` that day, by having it or by having marks kept.
pub spec fn Booking.keeps_from(self, orchestra: Str, day: Date) -> Bool {
  @terms.from <= day <= @terms.until
    or (@orchestra != orchestra
      and @terms.keep_until is some(last_day)
      and @terms.from <= day <= last_day)
}

// Whether the set is then another orchestra's own, and that one is the next to have it.
pub spec fn Diary.is_awaited(self, wanted: Booking) -> Bool {
  any _, next in @bookings {
    next.orchestra != wanted.orchestra
      and wanted.terms.from < next.terms.from
      and @follows_own_marks(next.orchestra, wanted.terms.from)
      and not @goes_elsewhere(next.orchestra, wanted.terms.from, next.terms.from)
  }
}

// `will_carry` leaves no choice: just one answer fits it.
pub proof fn has_one_forecast(diary: Diary, day: Date, first: Marks?, second: Marks?) {
  claim if diary.will_carry(first, day) and diary.will_carry(second, day) { first == second }
}

// Sending one loan doesn't change what any later one is to find.
pub proof fn sending_keeps_forecast(diary: Diary, id: Str, today: Date, marks: Marks?, day: Date) {
  require diary.bookings.get(id) is some(first) and first.terms.from < day
  require diary.will_carry(marks, day)

  claim if diary.send(id, today) returns sent { sent.will_carry(marks, day) }

  if diary.send(id, today) returns sent { same_forecast_once_sent(diary, sent, id, marks, day) }
}
