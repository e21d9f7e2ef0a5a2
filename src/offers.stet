// What each set would mean for a request, and which of them the app proposes.
import time { Date }
import ./diary { Booking, Diary, Marks, Obstacle }

pub type Offer =
  | own(Marks)
  | own_to_come(Marks)  // The orchestra has the set for an earlier loan, and will mark it then.
  | clean
  | erases(Marks)
  | unavailable(Obstacle)

// What the set would carry when this booking starts. `id` is its loan's.
pub fn offer(set: Diary, id: Str, booking: Booking, today: Date) -> Offer {
  require set.out != id
  require set.bookings.get(id) is not some(loan) or loan.orchestra == booking.orchestra

  claim is_right(result, set, id, booking, today)

  // No loan is offered marks to erase that will still be protected when it starts.
  claim if result is :erases(theirs) { not theirs.is_protected(booking.terms.from) }

  // An orchestra that has let its marks go for one loan doesn't move them up the list for another.
  claim if result is :erases(theirs)
      and set.waiver is some(waiver)
      and waiver.loan != id
      and theirs.orchestra == set.marks?.orchestra
      and not set.without(id).goes_elsewhere(theirs.orchestra, none, booking.terms.from) {
    waiver.old_day <= protection_end(theirs)
  }

  // Marks are only promised if they're in the set now, and nobody else will have it first.
  claim if result is :own(_) {
    set.marks?.orchestra == booking.orchestra and every other_id, other in set.bookings {
      other_id == id
        or other.orchestra == booking.orchestra
        or booking.terms.from < other.terms.from
    }
  }

  booked = set.book(id, booking, today) catch obstacle { return :unavailable(obstacle) }
  found = booked.marks_on(booking.terms.from)
  proof diary.loan_finds_what_others_leave(set.without(id), booked, id, booking, found)
  marks = found else return :clean
  proof diary.loan_counts_old_date(set.without(id), booked, id, booking, marks)
  if marks.orchestra != booking.orchestra {
    return :erases(booked.forecast_marks_for(id, marks, booking.terms.from))
  }

  is_lent_first = booked.goes_elsewhere(booking.orchestra, none, booking.terms.from)
  is_there_now = set.marks?.orchestra == booking.orchestra
  if is_there_now and not is_lent_first { :own(marks) } else { :own_to_come(marks) }
}

// A set is offered just when it's free, with the marks that its other bookings will leave in it.
// `rest` only has a waiver if that's for another loan.
pub spec fn is_right(offered: Offer, set: Diary, id: Str, booking: Booking, today: Date) -> Bool {
  require set.out != id

  (rest, orchestra, day) = (set.without(id), booking.orchestra, booking.terms.from)
  is_untouched =
    rest.marks?.orchestra == orchestra and not rest.goes_elsewhere(orchestra, none, day)
  (set.bookings.has(id) or (offered is not :unavailable(_)) == set.is_free_for(booking, today))
    and match offered {
      :own(marks) => rest.will_carry(marks, day) and marks.orchestra == orchestra and is_untouched
      :own_to_come(marks) =>
        rest.will_carry(marks, day) and marks.orchestra == orchestra and not is_untouched
      :clean => rest.will_carry(none, day)
      :erases(marks) => rest.will_carry_with_old_date(marks, day) and marks.orchestra != orchestra
      :unavailable(_) => true
    }
}

// Marks are safe while their set is on loan, so protection never ends before they come back.
pub fn protection_end(marks: Marks) -> Date {
  claim marks.made_on <= result and (marks.kept_until else result) <= result
  claim result == marks.made_on or result == marks.kept_until

  if marks.kept_until is some(last_day) and marks.made_on < last_day {
    last_day
  } else {
    marks.made_on
  }
}

// The lowest is the best.
fn rank(offer: Offer) -> (Int, Int) {
  match offer {
    :own(marks) => (0, -marks.made_on.day_number())
    :own_to_come(marks) => (1, -marks.made_on.day_number())
    :clean => (2, 0)
    :erases(marks) => (3, protection_end(marks).day_number())
    :unavailable(_) => (4, 0)
  }
}

// Returns the offers' positions. The first is the one to propose, unless even that's unavailable.
pub fn best_first(offers: [Offer]) -> List<Int> {
  claim is_permutation(result, range_list(0, offers.size))
  claim every i in 0..result.size {
    every j in i..result.size { is_at_least_as_good(offers[result[i]], offers[result[j]]) }
  }

  List.filled_by(offers.size, i => Int(i)).sorted_by(i => rank(offers[i]))
}

// The brief's order, which is written out apart from `rank` so that each checks the other.
pub spec fn is_at_least_as_good(chosen: Offer, other: Offer) -> Bool {
  match other {
    :own(_) => chosen is :own(_)
    :own_to_come(_) => chosen is :own(_) | :own_to_come(_)
    :clean => chosen is :own(_) | :own_to_come(_) | :clean
    :erases(theirs) => match chosen {
      :erases(ours) => protection_end(ours).day_number() <= protection_end(theirs).day_number()
      else => chosen is not :unavailable(_)
    }
    :unavailable(_) => true
  }
}
