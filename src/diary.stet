// A set's diary says whose marks it carries, who has it now, and who has booked it. Everything here
// is a pure function, and each change gives a new Diary or fails with the Obstacle that stops it.
part custody
part forecast
part promises
part reasons
part waivers
part proofs/diary
part proofs/reasons
part proofs/swaps
part proofs/turns

import time { Date }

// The days of a loan, and the last day on which the marks that are made during it are protected.
pub data Terms { from: Date, until: Date, keep_until: Date? = none }
  where from <= until <= (keep_until else until)

// No other orchestra may have the set until after this day.
pub fn Terms.held_until(self) -> Date { @keep_until else @until }

pub data Booking { orchestra: Text, terms: Terms }

// `made_on` is the day that the set came back with these marks, or is due to.
pub data Marks { orchestra: Text, made_on: Date, kept_until: Date? = none }

pub fn Marks.is_protected(self, day: Date) -> Bool {
  claim result == (@kept_until is some(last_day) and day <= last_day)

  if @kept_until is some(last_day) { day <= last_day } else { false }
}

// Bookings are kept by their loans' ids until they're returned or canceled. `out` is the one that
// has the set now, and from the day that it's sent, any marks in the set are that orchestra's.
pub data Diary {
  marks: Marks? = none,
  bookings: Map<Text, Booking> = Map(),
  out: Text? = none,
  is_withdrawn: Bool = false,
  waiver: Waiver? = none,
}
  where bookings.all((i, a) => bookings.all((j, b) => i == j or can_share(a, b))),
    bookings.all((_, booking) => respects(booking, marks)),
    out is not some(id)
      or (bookings.get(id) is some(booking) and booking.orchestra == marks?.orchestra),
    not is_withdrawn or (marks is none and bookings.is_empty()),
    waiver is not some(agreed) or agreed.fits(marks, bookings, out)

// An orchestra can borrow a set again while its own marks are being kept. Another has to wait.
fn can_share(a: Booking, b: Booking) -> Bool {
  if a.orchestra == b.orchestra {
    a.terms.until < b.terms.from or b.terms.until < a.terms.from
  } else {
    a.terms.held_until() < b.terms.from or b.terms.held_until() < a.terms.from
  }
}

fn respects(booking: Booking, marks: Marks?) -> Bool {
  present = marks else return true
  present.orchestra == booking.orchestra or not present.is_protected(booking.terms.from)
}

// These two say what the `where` lines mean for an orchestra, on any day at all.
pub proof fn never_booked_twice(diary: Diary, day: Date) {
  claim every i, a in diary.bookings {
    every j, b in diary.bookings {
      if a.terms.from <= day <= a.terms.until and b.terms.from <= day <= b.terms.until { i == j }
    }
  }
}

pub proof fn never_booked_over_kept_marks(diary: Diary, day: Date) {
  claim every _, booking in diary.bookings {
    if booking.terms.from <= day <= booking.terms.until {
      (if diary.marks is some(marks) and marks.kept_until is some(last_day) and day <= last_day {
        marks.orchestra == booking.orchestra
      })
        and every _, other in diary.bookings {
          if other.terms.keep_until is some(keep_until) and other.terms.from <= day <= keep_until {
            other.orchestra == booking.orchestra
          }
        }
    }
  }
}

// Why a set can't be had. Orchestras are shown these too, so none of them names anyone.
pub type Obstacle =
  | withdrawn
  | overdue
  | booked(until: Date)
  | protected(until: Date)
  | keep_date_too_late(from: Date)  // All else fits, but it runs into another's booking.
  | awaited(from: Date)  // The orchestra whose marks it would erase is coming back for them.
  | passed(from: Date)  // New dates would put another's loan between it and its orchestra's marks.
  | not_back
  | not_next  // An earlier booking hasn't been sent.
  | lapsed    // The loan's last day has passed.
  | let_go    // The marks have been let go for a loan that's still to be sent.

// ## What the set will carry

pub fn Diary.holder(self) -> Booking? { @bookings.get(try @out) }

pub fn Diary.is_overdue(self, today: Date) -> Bool {
  @holder() is some(booking) and booking.terms.until < today
}

// The marks that this loan leaves in a set that carried `earlier`.
fn Booking.leaves(self, earlier: Marks?) -> Marks {
  own_date = if earlier?.orchestra == @orchestra { earlier?.kept_until } else { none }
  Marks {
    orchestra: @orchestra,
    made_on: @terms.until,
    kept_until: later(own_date, @terms.keep_until),
  }
}

fn later(a: Date?, b: Date?) -> Date? {
  first = a else return b
  if b is some(second) and first < second { second } else { first }
}

// The marks that a loan starting on `day` will find, if every booking before it goes ahead.
pub fn Diary.marks_on(self, day: Date) -> Marks? {
  claim @will_carry(result, day)

  in_order = @bookings_before(day)
  var marks = copy @marks
  for at, booking in in_order {
    invariant @will_carry(marks, start_of(in_order, at, day))

    proof carries_on(self, marks, booking, start_of(in_order, at + 1, day))
    marks = booking.leaves(marks)
  }

  marks
}

fn Diary.bookings_before(self, day: Date) -> List<Booking> {
  claim every _, booking in @bookings { day <= booking.terms.from or result.has(booking) }
  claim every booking in result {
    booking.terms.from < day and any _, other in @bookings { other == booking }
  }

  claim every i in 0..result.size {
    every j in 0..i { result[j].terms.from < result[i].terms.from }
  }

  earlier = @bookings.values().filter(booking => booking.terms.from < day)

  // No two start on the same day, so the order is strict.
  prove every i in 0..earlier.size {
    every j in 0..i { earlier[j].terms.from != earlier[i].terms.from }
  }

  earlier.sorted_by(booking => booking.terms.from)
}

fn Diary.finds_own_marks(self, booking: Booking) -> Bool {
  claim result == @follows_own_marks(booking.orchestra, booking.terms.from)

  @marks_on(booking.terms.from)?.orchestra == booking.orchestra
}

// The orchestra's marks, which it may have yet to make, are due to be erased by a loan from that
// day.
pub data Threat { orchestra: Text, from: Date }

pub fn Diary.threats(self) -> List<Threat> {
  claim every threat: Threat {
    result.has(threat) == @will_erase(threat.orchestra, threat.from)
  }

  @bookings.values().filter_map(loan => @threat_of(loan))
}

fn Diary.threat_of(self, loan: Booking) -> Threat? {
  claim every threat: Threat {
    (result == threat)
      == (threat.from == loan.terms.from
        and threat.orchestra != loan.orchestra
        and @follows_own_marks(threat.orchestra, threat.from))
  }

  marks = try @marks_on(loan.terms.from)
  if marks.orchestra == loan.orchestra { return none }
  Threat { orchestra: marks.orchestra, from: loan.terms.from }
}

// ## Booking

// Adds a booking, or changes its terms.
pub fn Diary.book(self, id: Str, booking: Booking, today: Date) -> Diary fails Obstacle {
  require @bookings.get(id) is not some(loan) or loan.orchestra == booking.orchestra

  claim never panics
  claim if succeeds {
    result.bookings.get(id) == booking
      and result.differs_only_at(self, id)
      and result.waiver == @waiver
  }

  claim if succeeds { keeps_promises(self, result, today) }
  claim if succeeds and @bookings.get(id)?.orchestra == booking.orchestra {
    only_touches(booking.orchestra, self, result)
  }

  // A set that's free is never refused, and nor are new dates that fit and cut nobody off.
  claim if not @bookings.has(id) { succeeds == @is_free_for(booking, today) }
  claim if @bookings.has(id) and @with_booking(id, booking) returns moved {
    succeeds == nobody_cuts_in(self, moved)
  }

  proof free_means_room(self, booking, today)
  if @is_overdue(today) and not @bookings.has(id) { fail Obstacle.overdue }
  @with_booking_in_turn(id, booking) catch obstacle {
    // The keep date is only to blame if nothing else would be in the way.
    if obstacle is :keep_date_too_late(_)
        and @obstacle_in_turn(id, booking.without_keep_date()) is some(other) {
      fail other
    }

    fail obstacle
  }
}

// Why `book` would refuse, or none if it wouldn't.
pub fn Diary.obstacle_to(self, id: Str, booking: Booking, today: Date) -> Obstacle? {
  require @bookings.get(id) is not some(loan) or loan.orchestra == booking.orchestra

  _ = @book(id, booking, today) catch obstacle { return obstacle }
  none
}

fn Booking.without_keep_date(self) -> Booking {
  Booking { ..self, terms: Terms { from: @terms.from, until: @terms.until } }
}

// As `with_booking`, but nobody may be put between an orchestra's marks and its next loan.
fn Diary.with_booking_in_turn(self, id: Str, booking: Booking) -> Diary fails Obstacle {
  require @bookings.get(id) is not some(loan) or loan.orchestra == booking.orchestra

  booked = @with_booking(id, booking)
  proof ways_to_cut_in(self, booked, id, booking)
  proof awaited_means_cut_off(self, booked, id, booking)
  if @spoiled_by(booking, booked) is some(other) { fail Obstacle.awaited(other.terms.from) }
  if @bookings.get(id) is some(loan) and @cutting_in(loan, booking.terms.from) is some(other) {
    fail Obstacle.passed(other.terms.from)
  }

  booked
}

// Why `with_booking_in_turn` would refuse, or none if it wouldn't.
fn Diary.obstacle_in_turn(self, id: Str, booking: Booking) -> Obstacle? {
  require @bookings.get(id) is not some(loan) or loan.orchestra == booking.orchestra

  _ = @with_booking_in_turn(id, booking) catch obstacle { return obstacle }
  none
}

// Another orchestra's loan that was to get its own marks, and won't once the set is `booked`.
fn Diary.spoiled_by(self, booking: Booking, booked: Diary) -> Booking? {
  claim @is_first(result, other => is_cut_off(self, booked, other, booking))

  earliest(@bookings.values().filter(other => {
    other.orchestra != booking.orchestra
      and @finds_own_marks(other)
      and not booked.finds_own_marks(other)
  }))
}

// The booking that would part `loan` from the marks that it's to get, or from the loan that's to
// get its marks, if it were moved to `new_day`.
fn Diary.cutting_in(self, loan: Booking, new_day: Date) -> Booking? {
  claim (result is not none) == @is_parted_by_move(loan, new_day)
  claim result is none or @is_first(result, other => is_passed(other, loan, new_day))

  old_day = loan.terms.from
  others = @bookings.values().filter(other => other.orchestra != loan.orchestra)
  if old_day < new_day {
    if not @finds_own_marks(loan) { return none }
    return earliest(others.filter(other => old_day < other.terms.from < new_day))
  }

  next = try earliest(@bookings.values().filter(other => old_day < other.terms.from))
  if next.orchestra != loan.orchestra { return none }
  prove any _, other in @bookings { other == next }
  prove old_day < next.terms.from and not @goes_elsewhere(loan.orchestra, old_day, next.terms.from)
  earliest(others.filter(other => new_day < other.terms.from < old_day))
}

fn earliest(bookings: [Booking]) -> Booking? { bookings.min_by(booking => booking.terms.from) }

fn Diary.with_booking(self, id: Str, booking: Booking) -> Diary fails Obstacle {
  require @bookings.get(id) is not some(loan) or loan.orchestra == booking.orchestra

  // Refusing everything would keep the `where` lines too, so this claims just when it succeeds.
  claim succeeds
    == (not @is_withdrawn
      and respects(booking, @present_marks_for(id))
      and every other_id, other in @bookings { other_id == id or can_share(booking, other) })

  if @is_withdrawn { fail Obstacle.withdrawn }
  marks = @present_marks_for(id)
  if not respects(booking, marks) { fail Obstacle.protected(marks?.kept_until else never) }
  if @first_clash(id, booking) is some(first) { fail clash(booking.terms, first.terms) }

  var bookings = copy @bookings
  bookings[id] = booking
  Diary { ..self, bookings }
}

fn Diary.first_clash(self, id: Str, booking: Booking) -> Booking? {
  claim @is_first(result, other => @bookings.get(id) != other and not can_share(booking, other))

  earliest(
    @bookings.values().filter(other => @bookings.get(id) != other and not can_share(booking, other))
  )
}

fn clash(wanted: Terms, other: Terms) -> Obstacle {
  if wanted.until < other.from { return :keep_date_too_late(other.from) }
  if other.until < wanted.from { :protected(other.held_until()) } else { :booked(other.until) }
}

// Marks that were let go for this loan get their old keep date back.
pub fn Diary.cancel(self, id: Str) -> Diary {
  require @out != id

  claim never panics
  claim every today: Date { keeps_promises(self, result, today) }
  claim not result.bookings.has(id) and leaves_marks(self, result)
  claim identical(result, Diary { ..@without(id), marks: result.marks })

  rest = @without(id)
  if @waiver?.loan == id { Diary { ..rest, marks: @marks_if_loan_falls_through() } } else { rest }
}

// The other bookings, with the marks as this loan is to find them.
pub fn Diary.without(self, id: Str) -> Diary {
  require @out != id

  claim never panics
  claim not result.bookings.has(id) and result.differs_only_at(self, id)

  var bookings = copy @bookings
  _ = bookings.swap_remove(id)
  Diary { ..self, bookings, waiver: if @waiver?.loan == id { none } else { @waiver } }
}

pub spec fn Diary.differs_only_at(self, earlier: Diary, id: Str) -> Bool {
  @marks == earlier.marks
    and @out == earlier.out
    and @is_withdrawn == earlier.is_withdrawn
    and every other: Text {
      other == id or @bookings.get(other) == earlier.bookings.get(other)
    }
}
