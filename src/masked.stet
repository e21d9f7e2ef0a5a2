// An orchestra can't open a diary, which names everyone who has had the set. It gets this instead,
// which only tells it about its own marks and bookings, and the library's questions about those.
part mask_questions, mask_secrecy

import calls { CallError }
import time { Date }
import server/backend { Tx }
import server/private_rows
import ./access { Viewer }
import ./calendar
import ./diary { Booking, Diary, Marks, Swap, Terms }
import ./ids
import ./ledger
import ./news
import ./offers { Offer }
import ./question_endings
import ./questions { Question, Questions }
import ./refusals
import ./state { Loan, State }

pub check MaskedDiary { set: Text, pub readonly orchestra: Text, diary: Diary, asked: Questions }

pub fn open(db: State, viewer: Viewer, orchestra: Str, set: Str) -> MaskedDiary {
  claim if succeeds { viewer.is_librarian or viewer.orchestra == result.orchestra }
  claim if succeeds { result.orchestra == orchestra and result.set == set }
  claim if succeeds { identical(result.diary, db.diary_at(result.set)) }
  claim if succeeds { identical(result.asked, db.questions_at(result.set)) }

  if viewer.is_librarian or viewer.orchestra == orchestra {
    if db.diaries.get(set) is some(stored)
        and stored.read(private_rows.read_as(stored.owner)) is some(diary) {
      asked = if db.questions.get(set) is some(row) {
        copy row.read(private_rows.read_as(row.owner)) else never
      } else {
        Questions {}
      }

      return MaskedDiary { set, orchestra, diary, asked }
    }
  }

  fail calls.not_found("That set wasn't found.")
}

pub fn MaskedDiary.is_in_stock(self) -> Bool { not @diary.is_withdrawn }

// An orchestra's marks in one set, and what's going to happen to them.
pub data Survival {
  made_on: Date,
  kept_until: Date?,
  is_with_them: Bool,
  held_for: Date?,   // Their own loan is the next.
  erased_on: Date?,  // The first day of the next loan to anyone else.
  // They're let go for one loan, and get this keep date back if it falls through.
  returns_to: Date? = none,
}

pub fn MaskedDiary.own_marks(self) -> Survival? {
  claim (result is not none) == (@diary.marks?.orchestra == @orchestra)
  claim if result is some(shown) { shown.kept_until == @diary.marks?.kept_until }

  // They're warned of every booking that would erase the marks, on or before its first day.
  claim if result is some(shown) {
    every _, booking in @diary.bookings {
      booking.orchestra == @orchestra
        or (shown.erased_on is some(day) and day <= booking.terms.from)
    }
  }

  claim if result?.erased_on is some(day) {
    any _, booking in @diary.bookings {
      booking.orchestra != @orchestra and booking.terms.from == day
    }
  }

  // Marks are only said to be held for a loan of theirs that nobody else comes before.
  claim if result?.held_for is some(day) {
    not @diary.goes_elsewhere(@orchestra, none, day) and any _, booking in @diary.bookings {
      booking.orchestra == @orchestra and booking.terms.from == day
    }
  }

  marks = try @diary.marks
  if marks.orchestra != @orchestra { return none }

  next = @diary.next_booking()
  others = @diary.bookings.values().filter(booking => booking.orchestra != @orchestra)
  Survival {
    made_on: marks.made_on,
    kept_until: marks.kept_until,
    is_with_them: @diary.out is not none,
    held_for: if next?.orchestra == @orchestra { next?.terms.from } else { none },
    erased_on: others.min_by(booking => booking.terms.from)?.terms.from,
    returns_to: @diary.date_if_loan_falls_through(),
  }
}

// As `offers.offer`, but without saying whose marks the loan would erase.
pub fn MaskedDiary.offer(self, id: Str, terms: Terms, today: Date) -> Offer {
  require @diary.out != id
  require @diary.bookings.get(id) is not some(loan) or loan.orchestra == @orchestra

  claim match result {
    :own(marks) | :own_to_come(marks) => marks.orchestra == @orchestra
    :erases(marks) => marks.orchestra == ids.hidden_orchestra
    :clean | :unavailable(_) => true
  }

  offer = offers.offer(@diary, id, Booking { orchestra: @orchestra, terms }, today)
  if offer is :erases(marks) {
    :erases(Marks { ..marks, orchestra: ids.hidden_orchestra })
  } else {
    offer
  }
}

pub fn MaskedDiary.keep_marks(self, edit db: State, edit tx: Tx, kept_until: Date?) {
  proved require identical(@diary, db.diary_at(@set))

  ledger.save_diary(edit db, edit tx, @set, @diary, @with_keep_date(kept_until))
}

fn MaskedDiary.with_keep_date(self, kept_until: Date?) -> Diary {
  marks = @diary.marks else never
  if marks.orchestra != @orchestra { panic("the caller has checked whose marks they are") }

  @diary.with_marks(Marks { ..marks, kept_until }) catch obstacle {
    fail refusals.refusal(obstacle)
  }
}

pub fn MaskedDiary.cancel(self, edit db: State, edit tx: Tx, id: Str) {
  proved require identical(@diary, db.diary_at(@set))

  @check_booked(id)
  ledger.save_diary(edit db, edit tx, @set, @diary, @diary.cancel(id))
}

pub fn MaskedDiary.rebook(self, edit db: State, edit tx: Tx, id: Str, terms: Terms, today: Date) {
  proved require identical(@diary, db.diary_at(@set))

  @check_booked(id)
  ledger.save_diary(edit db, edit tx, @set, @diary, @with_terms(id, terms, today))
}

fn MaskedDiary.with_terms(self, id: Str, terms: Terms, today: Date) -> Diary {
  require @diary.bookings.get(id)?.orchestra == @orchestra

  @diary.book(id, Booking { orchestra: @orchestra, terms }, today) catch obstacle {
    fail refusals.refusal(obstacle)
  }
}

fn MaskedDiary.check_booked(self, id: Str) {
  if @diary.bookings.get(id)?.orchestra != @orchestra {
    panic("a booked loan is in its set's diary")
  }
}
