// Sending a set, taking it back, and changing the marks that it carries.
part of diary

// The loan starts today if the set is sent early. Any other orchestra's marks are erased.
pub fn Diary.send(self, id: Str, today: Date) -> Diary fails Obstacle {
  require @bookings.has(id)

  claim never panics
  claim if succeeds {
    @out is none and result.out == id and keeps_promises(self, result, today)
  }

  claim if succeeds { result.marks?.orchestra == @bookings.get(id)?.orchestra }
  claim if succeeds and @bookings.get(id)?.terms.keep_until is some(last_day) {
    result.marks is some(marks) and marks.is_protected(last_day)
  }

  // Protected marks are only ever sent to their own orchestra, and they stay protected.
  claim if succeeds and @marks is some(marks) and marks.is_protected(today) {
    @bookings.get(id)?.orchestra == marks.orchestra and still_keeps(result.marks, marks)
  }

  // A loan whose turn it is can be sent, once the set is back and no other's marks are protected.
  claim if @bookings.get(id) is some(loan) {
    succeeds
      == (@out is none
        and today <= loan.terms.until
        and (@present_marks_for(id) is not some(marks)
          or marks.orchestra == loan.orchestra
          or not marks.is_protected(today))
        and every _, other in @bookings { loan.terms.from <= other.terms.from })
  }

  // The forecast comes true: the loan finds the marks that it was to.
  claim if succeeds and @bookings.get(id) is some(loan) { @will_carry(@marks, loan.terms.from) }
  claim if succeeds and @bookings.get(id) is some(loan) and @marks is some(marks) {
    marks.orchestra == loan.orchestra or @will_erase(marks.orchestra, loan.terms.from)
  }

  booking = @bookings.get(id) else never
  if @out is not none { fail Obstacle.not_back }
  if booking.terms.until < today { fail Obstacle.lapsed }
  if @bookings.any((_, other) => other.terms.from < booking.terms.from) { fail Obstacle.not_next }

  from = if today < booking.terms.from { today } else { booking.terms.from }
  found = @present_marks_for(id)
  if not respects(Booking { ..booking, terms: Terms { ..booking.terms, from } }, found) {
    fail Obstacle.protected(found?.kept_until else never)
  }

  // The keep date passes from the booking to the marks, so that there's only one to change.
  var bookings = copy @bookings
  bookings[id] = Booking { ..booking, terms: Terms { from, until: booking.terms.until } }
  waiver = if @marks?.orchestra == booking.orchestra { @waiver } else { none }
  Diary { ..self, marks: booking.leaves(@marks), bookings, out: id, waiver }
}

// Whether `marks` are the same orchestra's as `earlier`, and are protected for at least as long.
pub fn still_keeps(marks: Marks?, earlier: Marks) -> Bool {
  now = marks else return false
  now.orchestra == earlier.orchestra
    and (earlier.kept_until is not some(last_day) or now.is_protected(last_day))
}

pub fn Diary.take_back(self, is_marked: Bool, today: Date) -> Diary {
  require @out is not none

  claim never panics
  claim result.out is none and (result.marks is not none) == is_marked
  claim keeps_promises(self, result, today)
  claim if is_marked { result.marks?.orchestra == @marks?.orchestra }
  claim if is_marked {
    result.marks?.kept_until == @marks?.kept_until and result.marks?.made_on == today
  }

  claim every id: Text {
    result.bookings.get(id) == if @out == id { none } else { @bookings.get(id) }
  }

  var bookings = copy @bookings
  _ = bookings.swap_remove(@out else never)
  marks = if is_marked { @marks.map(marks => Marks { ..marks, made_on: today }) } else { none }
  Diary { ..self, marks, bookings, out: none, waiver: if is_marked { @waiver } else { none } }
}

// Records marks, or changes how long they're kept. That can't take away anyone's booking.
pub fn Diary.with_marks(self, marks: Marks) -> Diary fails Obstacle {
  require @marks is none or @marks?.orchestra == marks.orchestra

  claim never panics
  claim succeeds
    == (not @is_withdrawn
      and @waiver is none
      and every _, booking in @bookings { respects(booking, marks) })
  claim if succeeds {
    result.marks == marks and result.bookings == @bookings and result.out == @out
  }

  if @is_withdrawn { fail Obstacle.withdrawn }
  if @waiver is not none { fail Obstacle.let_go }
  if @first_to_erase(marks) is some(first) { fail Obstacle.keep_date_too_late(first.terms.from) }
  Diary { ..self, marks }
}

// The first booking that would erase these marks while they're protected.
fn Diary.first_to_erase(self, marks: Marks) -> Booking? {
  claim @is_first(result, booking => not respects(booking, marks))

  earliest(@bookings.values().filter(booking => not respects(booking, marks)))
}

// For marks that have gone, whether or not they should have.
pub fn Diary.without_marks(self) -> Diary fails Obstacle {
  claim never panics

  if @out is not none { fail Obstacle.not_back }
  Diary { ..self, marks: none, waiver: none }
}

// For marks that the library chooses to rub out.
pub fn Diary.cleaned(self, today: Date) -> Diary fails Obstacle {
  claim if succeeds { @may_be_cleaned(today) }

  if @waiver is not none { fail Obstacle.let_go }
  if @marks is some(marks) and marks.is_protected(today) {
    fail Obstacle.protected(marks.kept_until else never)
  }

  if @next_booking() is some(next) and next.orchestra == @marks?.orchestra {
    fail Obstacle.awaited(next.terms.from)
  }

  @without_marks()
}

// The marks aren't protected or let go for a loan, and their orchestra isn't booked to get them
// back.
pub spec fn Diary.may_be_cleaned(self, today: Date) -> Bool {
  @waiver is none
    and (@marks is not some(marks) or not marks.is_protected(today))
    and every _, loan in @bookings {
      loan.orchestra != @marks?.orchestra or @goes_elsewhere(loan.orchestra, none, loan.terms.from)
    }
}

// The first booking that hasn't been sent.
pub fn Diary.next_booking(self) -> Booking? {
  claim if result is some(next) {
    any id, loan in @bookings { id != @out and loan == next }
  }

  claim every id, loan in @bookings {
    id == @out or (result is some(next) and next.terms.from <= loan.terms.from)
  }

  waiting = @bookings.keys().filter(id => id != @out).filter_map(id => @bookings.get(id))
  waiting.min_by(booking => booking.terms.from)
}
