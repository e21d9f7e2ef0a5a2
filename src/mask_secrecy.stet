// Proves that a mask doesn't give away who else has rented or marked a set: if any two other
// orchestras change places in the diary, each answer and refusal is the same. Nothing calls this.
// Add a lemma here for each new question that a mask answers.
part of masked

pub spec fn are_twins(a: MaskedDiary, b: MaskedDiary, swap: Swap) -> Bool {
  a.set == b.set
    and a.orchestra == b.orchestra
    and swap.spares(a.orchestra)
    and swap.relates(a.diary, b.diary)
    and every request: Text {
      are_twin_questions(a.asked.by_request.get(request), b.asked.by_request.get(request), swap)
    }
}

spec fn are_twin_questions(a: Question?, b: Question?, swap: Swap) -> Bool {
  first = a else return b is none
  b is some(second)
    and swap.turns(first.keeper, second.keeper)
    and second == Question { ..first, keeper: second.keeper }
}

pub proof fn marks_name_nobody(a: MaskedDiary, b: MaskedDiary, swap: Swap) {
  require are_twins(a, b, swap)

  claim a.own_marks() == b.own_marks() and a.is_in_stock() == b.is_in_stock()

  diary.same_next_booking(swap, a.diary, b.diary)
  prove a.own_marks()?.erased_on == b.own_marks()?.erased_on
}

pub proof fn offers_name_nobody(
  a: MaskedDiary,
  b: MaskedDiary,
  swap: Swap,
  id: Str,
  terms: Terms,
  today: Date,
) {
  require are_twins(a, b, swap) and a.diary.out != id
  require a.diary.bookings.get(id) is not some(loan) or loan.orchestra == a.orchestra

  claim a.offer(id, terms, today) == b.offer(id, terms, today)

  booking = Booking { orchestra: a.orchestra, terms }
  diary.same_obstacle(swap, a.diary, b.diary, id, booking, today)
  if a.diary.book(id, booking, today) returns new_a
      and b.diary.book(id, booking, today) returns new_b {
    prove swap.relates(new_a, new_b)
    diary.same_marks(
      swap,
      new_a,
      new_b,
      new_a.marks_on(terms.from),
      new_b.marks_on(terms.from),
      terms.from,
    )
    diary.same_gaps(swap, new_a, new_b, a.orchestra, a.orchestra)
    if new_a.marks_on(terms.from) is some(in_a) and new_b.marks_on(terms.from) is some(in_b) {
      diary.same_count(swap, new_a, new_b, id, in_a, in_b, terms.from)
      (first, second) =
        (offers.offer(a.diary, id, booking, today), offers.offer(b.diary, id, booking, today))
      if in_a.orchestra == a.orchestra {
        prove in_a == in_b
        prove first == second
      } else {
        prove first == :erases(new_a.forecast_marks_for(id, in_a, terms.from))
        prove second == :erases(new_b.forecast_marks_for(id, in_b, terms.from))
      }
    }
  }
}

fn MaskedDiary.refusal_of_terms(self, id: Str, terms: Terms, today: Date) -> CallError? {
  require @diary.bookings.get(id)?.orchestra == @orchestra

  _ = @with_terms(id, terms, today) catch refusal { return refusal }
  none
}

pub proof fn refused_dates_name_nobody(
  a: MaskedDiary,
  b: MaskedDiary,
  swap: Swap,
  id: Str,
  terms: Terms,
  today: Date,
) {
  require are_twins(a, b, swap) and a.diary.bookings.get(id)?.orchestra == a.orchestra

  claim identical(a.refusal_of_terms(id, terms, today), b.refusal_of_terms(id, terms, today))

  diary.same_obstacle(swap, a.diary, b.diary, id, Booking { orchestra: a.orchestra, terms }, today)
}

fn MaskedDiary.refusal_of_keep_date(self, kept_until: Date?) -> CallError? {
  _ = @with_keep_date(kept_until) catch refusal { return refusal }
  none
}

pub proof fn refused_keep_dates_name_nobody(
  a: MaskedDiary,
  b: MaskedDiary,
  swap: Swap,
  kept_until: Date?,
) {
  require are_twins(a, b, swap) and a.diary.marks?.orchestra == a.orchestra

  claim identical(a.refusal_of_keep_date(kept_until), b.refusal_of_keep_date(kept_until))

  if a.diary.marks is some(marks) {
    diary.same_obstacle_to_keeping(swap, a.diary, b.diary, Marks { ..marks, kept_until })
  }
}

pub proof fn warnings_name_nobody(a: MaskedDiary, b: MaskedDiary, swap: Swap, day: Date) {
  require are_twins(a, b, swap)

  claim a.diary.will_erase(a.orchestra, day) == b.diary.will_erase(a.orchestra, day)

  diary.same_gaps(swap, a.diary, b.diary, a.orchestra, a.orchestra)
}

// A keeper's own question needs no lemma, since `own_question` claims all that's in it.
pub proof fn deadlines_name_nobody(
  a: MaskedDiary,
  b: MaskedDiary,
  swap: Swap,
  request: Str,
  today: Date,
) {
  require are_twins(a, b, swap)

  claim a.deadline_for(request, today) == b.deadline_for(request, today)
}

// The reason takes nothing of the request but its first day.
pub proof fn refused_yeses_name_nobody(
  a: MaskedDiary,
  b: MaskedDiary,
  swap: Swap,
  first_day: Date,
  today: Date,
) {
  require are_twins(a, b, swap)
    and swap.spares(ids.stranger)
    and not a.diary.bookings.has(ids.made_up_loan)

  claim if a.why_not_free(first_day, today) returns first
      and b.why_not_free(first_day, today) returns second {
    first == second
  }

  one_day = Booking { orchestra: ids.stranger, terms: Terms { from: first_day, until: first_day } }
  diary.same_obstacle(
    swap,
    a.diary.shortened_for(first_day),
    b.diary.shortened_for(first_day),
    ids.made_up_loan,
    one_day,
    today,
  )
}
