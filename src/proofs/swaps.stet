// Lemmas that show that a diary gives an orchestra the same answers if two others change places.
part of diary

// The two orchestras that change places.
pub data Swap { one: Text, other: Text }

pub spec fn Swap.turns(self, name: Str, into: Str) -> Bool {
  if name == @one { into == @other } else if name == @other { into == @one } else { into == name }
}

pub spec fn Swap.spares(self, name: Str) -> Bool { name != @one and name != @other }

// Whether `b` is `a`, but with each of the two orchestras' marks and bookings given to the other.
pub spec fn Swap.relates(self, a: Diary, b: Diary) -> Bool {
  a.out == b.out
    and a.is_withdrawn == b.is_withdrawn
    and a.waiver == b.waiver
    and @relates_marks(a.marks, b.marks)
    and every id: Text { @relates_bookings(a.bookings.get(id), b.bookings.get(id)) }
}

pub spec fn Swap.relates_marks(self, a: Marks?, b: Marks?) -> Bool {
  first = a else return b is none
  b is some(second)
    and @turns(first.orchestra, second.orchestra)
    and first.made_on == second.made_on
    and first.kept_until == second.kept_until
}

pub spec fn Swap.relates_bookings(self, a: Booking?, b: Booking?) -> Bool {
  first = a else return b is none
  b is some(second) and @turns(first.orchestra, second.orchestra) and first.terms == second.terms
}

spec fn Diary.is_first(self, found: Booking?, is_wanted: fn(Booking) -> Bool) -> Bool {
  (found is not some(first) or (is_wanted(first) and any _, loan in @bookings { loan == first }))
    and every _, loan in @bookings {
      if is_wanted(loan) { found is some(first) and first.terms.from <= loan.terms.from }
    }
}

pub proof fn same_gaps(swap: Swap, a: Diary, b: Diary, name: Str, new_name: Str) {
  require swap.relates(a, b) and swap.turns(name, new_name)

  claim every after: Date? {
    every day: Date {
      a.goes_elsewhere(name, after, day) == b.goes_elsewhere(new_name, after, day)
    }
  }

  claim every day: Date {
    a.follows_own_marks(name, day) == b.follows_own_marks(new_name, day)
  }

  prove every after: Date? {
    every day: Date {
      a.goes_elsewhere(name, after, day) == b.goes_elsewhere(new_name, after, day)
    }
  }
}

pub proof fn same_marks(swap: Swap, a: Diary, b: Diary, in_a: Marks?, in_b: Marks?, day: Date) {
  require swap.relates(a, b) and a.will_carry(in_a, day) and b.will_carry(in_b, day)

  claim swap.relates_marks(in_a, in_b)

  if in_a is some(first) and in_b is some(second) {
    prove swap.turns(first.orchestra, second.orchestra) and first.made_on == second.made_on
    same_gaps(swap, a, b, first.orchestra, second.orchestra)
    prove every kept: Date {
      a.is_promised(first.orchestra, kept, day) == b.is_promised(second.orchestra, kept, day)
    } by {
      prove every id, loan in a.bookings {
        b.bookings.get(id) is some(twin)
          and a.promises(loan, first.orchestra, kept, day)
            == b.promises(twin, second.orchestra, kept, day)
      }

      prove every id, twin in b.bookings {
        a.bookings.get(id) is some(loan)
          and a.promises(loan, first.orchestra, kept, day)
            == b.promises(twin, second.orchestra, kept, day)
      }
    }
  }
}

pub proof fn same_count(
  swap: Swap,
  a: Diary,
  b: Diary,
  id: Str,
  in_a: Marks,
  in_b: Marks,
  day: Date,
) {
  require swap.relates(a, b) and swap.relates_marks(in_a, in_b)

  claim swap.relates_marks(a.forecast_marks_for(id, in_a, day), b.forecast_marks_for(id, in_b, day))

  if a.marks is some(first) and b.marks is some(second) {
    same_gaps(swap, a, b, first.orchestra, second.orchestra)
  }
}

proof fn same_spoiled(
  swap: Swap,
  a: Diary,
  b: Diary,
  new_a: Diary,
  new_b: Diary,
  booking: Booking,
) {
  require swap.relates(a, b) and swap.relates(new_a, new_b) and swap.spares(booking.orchestra)

  claim a.spoiled_by(booking, new_a)?.terms.from == b.spoiled_by(booking, new_b)?.terms.from

  prove every id: Text {
    if a.bookings.get(id) is some(first) and b.bookings.get(id) is some(second) {
      is_cut_off(a, new_a, first, booking) == is_cut_off(b, new_b, second, booking)
    }
  } by {
    if a.bookings.get(id) is some(first) and b.bookings.get(id) is some(second) {
      same_gaps(swap, a, b, first.orchestra, second.orchestra)
      same_gaps(swap, new_a, new_b, first.orchestra, second.orchestra)
    }
  }
}

proof fn same_cutting_in(swap: Swap, a: Diary, b: Diary, loan: Booking, day: Date) {
  require swap.relates(a, b) and swap.spares(loan.orchestra)

  claim a.cutting_in(loan, day)?.terms.from == b.cutting_in(loan, day)?.terms.from

  same_gaps(swap, a, b, loan.orchestra, loan.orchestra)
  prove a.is_parted_by_move(loan, day) == b.is_parted_by_move(loan, day)
}

// Only lemmas call this. As a `spec fn`, they'd also have to prove that `with_booking` returns.
fn Diary.lack_of_room(self, id: Str, booking: Booking) -> Obstacle? {
  require @bookings.get(id) is not some(loan) or loan.orchestra == booking.orchestra

  _ = @with_booking(id, booking) catch obstacle { return obstacle }
  none
}

proof fn same_room(swap: Swap, a: Diary, b: Diary, id: Str, booking: Booking) {
  require swap.relates(a, b) and swap.spares(booking.orchestra)
  require a.bookings.get(id) is not some(loan) or loan.orchestra == booking.orchestra

  claim a.lack_of_room(id, booking) == b.lack_of_room(id, booking)

  prove respects(booking, a.present_marks_for(id)) == respects(booking, b.present_marks_for(id))
  prove every other_id, other in a.bookings {
    b.bookings.get(other_id) is some(twin)
      and twin.terms == other.terms
      and can_share(booking, other) == can_share(booking, twin)
  }

  prove every other_id, other in b.bookings {
    a.bookings.get(other_id) is some(twin)
      and twin.terms == other.terms
      and can_share(booking, other) == can_share(booking, twin)
  }

  prove a.first_clash(id, booking)?.terms.from == b.first_clash(id, booking)?.terms.from
  prove a.first_clash(id, booking)?.terms == b.first_clash(id, booking)?.terms
}

proof fn same_turn(swap: Swap, a: Diary, b: Diary, id: Str, booking: Booking) {
  require swap.relates(a, b) and swap.spares(booking.orchestra)
  require a.bookings.get(id) is not some(loan) or loan.orchestra == booking.orchestra

  claim a.obstacle_in_turn(id, booking) == b.obstacle_in_turn(id, booking)

  same_room(swap, a, b, id, booking)
  prove a.bookings.get(id) == b.bookings.get(id)
  if a.with_booking(id, booking) returns new_a and b.with_booking(id, booking) returns new_b {
    same_spoiled(swap, a, b, new_a, new_b, booking)
    if a.bookings.get(id) is some(loan) { same_cutting_in(swap, a, b, loan, booking.terms.from) }
  }
}

pub proof fn same_obstacle(swap: Swap, a: Diary, b: Diary, id: Str, booking: Booking, today: Date) {
  require swap.relates(a, b) and swap.spares(booking.orchestra)
  require a.bookings.get(id) is not some(loan) or loan.orchestra == booking.orchestra

  claim a.obstacle_to(id, booking, today) == b.obstacle_to(id, booking, today)

  same_turn(swap, a, b, id, booking)
  same_turn(swap, a, b, id, booking.without_keep_date())
  prove a.is_overdue(today) == b.is_overdue(today) and a.bookings.get(id) == b.bookings.get(id)
}

// Only lemmas call this too.
pub fn Diary.obstacle_to_keeping(self, marks: Marks) -> Obstacle? {
  require @marks?.orchestra == marks.orchestra

  _ = @with_marks(marks) catch obstacle { return obstacle }
  none
}

pub proof fn same_obstacle_to_keeping(swap: Swap, a: Diary, b: Diary, marks: Marks) {
  require swap.relates(a, b)
    and swap.spares(marks.orchestra)
    and a.marks?.orchestra == marks.orchestra

  claim a.obstacle_to_keeping(marks) == b.obstacle_to_keeping(marks)

  prove a.first_to_erase(marks)?.terms.from == b.first_to_erase(marks)?.terms.from
}

pub proof fn same_next_booking(swap: Swap, a: Diary, b: Diary) {
  require swap.relates(a, b)

  claim swap.relates_bookings(a.next_booking(), b.next_booking())

  prove a.next_booking()?.terms.from == b.next_booking()?.terms.from
}
