// Saving a diary, a loan or an erasure, so that no change gets past the mail that it owes or the
// question that it ends.
import time { Date }
import server/backend { Tx }
import server/private_rows { Private }
import ../share/dates
import ./access { Viewer }
import ./calendar
import ./diary { Diary, Marks }
import ./masked
import ./news
import ./notices
import ./owed_mail
import ./question_endings
import ./state { Cause, Erasure, Loan, State }

// Every change to a diary is saved here, so an orchestra is told whichever one dooms its marks,
// cuts their protection short or gives it back.
pub fn save_diary(edit db: State, edit tx: Tx, set_id: Str, was: Diary, now: Diary) {
  proved require identical(was, db.diary_at(set_id))

  claim identical(db.diary_at(set_id), now) and db.diaries.differs_only_at((old db).diaries, set_id)
  claim identical(db.loans, (old db).loans) and identical(db.questions, (old db).questions)
  claim if was.marks is some(marks)
      and marks.kept_until is some(promised)
      and calendar.day_at(old tx.now) <= promised
      and now.marks?.orchestra == marks.orchestra
      and not lasts_until(now.marks?.kept_until, promised) {
    is_told_of(marks.orchestra, promised)
  }

  claim if was.waiver is not none
      and now.waiver is none
      and now.marks is some(marks)
      and marks.orchestra == was.marks?.orchestra {
    marks.kept_until is some(returned) and is_told_of(marks.orchestra, returned)
  }

  db.put_diary(set_id, now)
  owed_mail.send_for_diary(db, edit tx, set_id, was, now)
}

// Any change to a request ends the question that's open for it.
pub fn save_loan(edit db: State, edit tx: Tx, viewer: Viewer, id: Str, loan: Loan) {
  claim if succeeds
      and (old db).loan_at(id) is some(before)
      and (viewer.is_librarian or before.stage is not :requested)
      and loan.stage is not :out
      and before.terms.keep_until is some(promised)
      and not lasts_until(loan.terms.keep_until, promised) {
    is_told_of(loan.orchestra, promised)
  }

  claim identical(db.diaries, (old db).diaries) and identical(db.erasures, (old db).erasures)

  was = access.loan(db, viewer, id)
  if was.stage is :requested {
    masked.end_question_for(edit db, edit tx, viewer, id, calendar.day_at(tx.now))
  }

  db.put_loan(id, loan)
  owed_mail.send_for_loan(db, edit tx, viewer, id, was, loan)
}

// Any question about the marks ends with them.
pub fn record_erasure(
  edit db: State,
  edit tx: Tx,
  librarian: Viewer,
  set_id: Str,
  marks: Marks,
  cause: Cause,
) {
  claim identical(db.diaries, (old db).diaries)
  claim db.erasures.count_under(marks.orchestra) > (old db).erasures.count_under(marks.orchestra)

  erasure = Erasure { set: set_id, erased_on: calendar.day_at(tx.now), cause }

  db.erasures.insert((marks.orchestra, tx.new_id()), Private(marks.orchestra, erasure))
  news.marks_erased(db, edit tx, marks.orchestra, set_id, cause)
  question_endings.end_for_set(edit db, edit tx, librarian, set_id)
}

// ## What the claims mean

spec fn lasts_until(keep_date: Date?, promised: Date) -> Bool {
  keep_date is some(day) and promised <= day
}

// Whether the orchestra has been sent a notice that gives the keep date that it's losing, or
// getting back.
spec fn is_told_of(orchestra: Str, promised: Date) -> Bool {
  any notices.tell(_, _, told, notice) returned _ {
    told == orchestra and notice.text.contains(dates.day(promised))
  }
}
