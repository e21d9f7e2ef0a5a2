// Saving private rows, and saying why a change to a diary was refused.
import calls { CallError }
import time { Date }
import server/backend { Tx }
import server/private_rows { Private }
import ../share/dates
import ./access { Viewer }
import ./calendar
import ./diary { Diary, Marks, Obstacle, Threat }
import ./masked
import ./news { Author, Cut }
import ./notices
import ./questions { Questions }
import ./state { Cause, Erasure, Loan, State }

// Every change to a diary is saved here, so an orchestra is told whichever one dooms its marks,
// cuts their protection short or gives it back.
pub fn save_diary(edit db: State, edit tx: Tx, set_id: Str, was: Diary, now: Diary) {
  proved require identical(was, db.diary_at(set_id))

  claim identical(db.diary_at(set_id), now) and db.diaries.differs_only_at((old db).diaries, set_id)
  claim identical(db.loans, (old db).loans) and identical(db.questions, (old db).questions)
  claim if was.marks is some(marks)
      and marks.kept_until is some(promised)
      and calendar.day_at(old tx.now) <= promised
      and now.marks?.orchestra == marks.orchestra
      and not lasts_until(now.marks?.kept_until, promised) {
    is_told_of(marks.orchestra, promised)
  }

  claim if was.waiver is not none
      and now.waiver is none
      and now.marks is some(marks)
      and marks.orchestra == was.marks?.orchestra {
    marks.kept_until is some(returned) and is_told_of(marks.orchestra, returned)
  }

  db.put_diary(set_id, now)
  warn_of_erasures(db, edit tx, set_id, was.threats(), now.threats())
  if was.marks is some(marks)
      and cut_in_protection(marks, now, calendar.day_at(tx.now)) is some(cut) {
    // `State.rules` only lets an orchestra's own people do this.
    news.marks_keep_cut(db, edit tx, marks.orchestra, set_id, cut, caller(tx))
  }

  if was.waiver is not none
      and now.waiver is none
      and now.marks is some(kept)
      and kept.orchestra == was.marks?.orchestra {
    last_day = kept.kept_until else panic("marks that were let go get a keep date back")
    news.keep_date_returned(db, edit tx, kept.orchestra, set_id, last_day)
  }
}

// A protection that's given up is saved as ending the day before, but is told as having no date.
fn cut_in_protection(was: Marks, diary: Diary, today: Date) -> Cut? {
  now = try diary.marks
  if now.orchestra != was.orchestra or not was.is_protected(today) { return none }

  is_given_up = not now.is_protected(today) and diary.waiver is none
  cut_between(was.kept_until, if is_given_up { none } else { now.kept_until })
}

fn warn_of_erasures(db: State, edit tx: Tx, set: Str, known: [Threat], threats: [Threat]) {
  claim every threat in threats {
    known.has(threat) or news.marks_threatened(_, _, threat.orchestra, set, threat.from) called
  }

  for threat in threats {
    if not known.has(threat) {
      news.marks_threatened(db, edit tx, threat.orchestra, set, threat.from)
    }
  }
}

// An orchestra is told of whatever a librarian does to its loan, and of any cut to a booking's keep
// date. Any change to a request ends the question that's open for it.
pub fn save_loan(edit db: State, edit tx: Tx, viewer: Viewer, id: Str, loan: Loan) {
  claim if succeeds
      and (old db).loan_at(id) is some(before)
      and (viewer.is_librarian or before.stage is not :requested)
      and loan.stage is not :out
      and before.terms.keep_until is some(promised)
      and not lasts_until(loan.terms.keep_until, promised) {
    is_told_of(loan.orchestra, promised)
  }

  claim identical(db.diaries, (old db).diaries) and identical(db.erasures, (old db).erasures)

  was = access.loan(db, viewer, id)
  if was.stage is :requested {
    masked.end_question_for(edit db, edit tx, viewer, id, calendar.day_at(tx.now))
  }

  db.put_loan(id, loan)

  // A loan that's sent hands its keep date to the marks, which isn't a cut.
  if loan.stage is not :out
      and (viewer.is_librarian or was.stage is not :requested)
      and cut_between(was.terms.keep_until, loan.terms.keep_until) is some(cut) {
    by: Author = if viewer.is_librarian { :library } else { caller(tx) }
    news.loan_keep_cut(db, edit tx, id, loan, cut, by)
  } else if viewer.is_librarian {
    news.loan_changed(db, edit tx, id, loan)
  }
}

fn caller(tx: Tx) -> Author {
  :person(tx.members.get(tx.user_id)?.name else panic("whoever is signed in has an account"))
}

fn cut_between(was: Date?, now: Date?) -> Cut? {
  old_day = try was
  if now is some(day) and old_day <= day { return none }
  Cut { old_day, new_day: now }
}

// Any question about the marks ends with them.
pub fn record_erasure(
  edit db: State,
  edit tx: Tx,
  librarian: Viewer,
  set_id: Str,
  marks: Marks,
  cause: Cause,
) {
  claim identical(db.diaries, (old db).diaries)
  claim db.erasures.count_under(marks.orchestra) > (old db).erasures.count_under(marks.orchestra)

  erasure = Erasure { set: set_id, erased_on: calendar.day_at(tx.now), cause }

  db.erasures.insert((marks.orchestra, tx.new_id()), Private(marks.orchestra, erasure))
  news.marks_erased(db, edit tx, marks.orchestra, set_id, cause)
  end_question_about(edit db, edit tx, librarian, set_id)
}

fn end_question_about(edit db: State, edit tx: Tx, librarian: Viewer, set_id: Str) {
  claim db.differs_only_in_questions(old db)

  asked = access.questions(db, librarian, set_id)
  if asked.open_request(calendar.day_at(tx.now)) is some(request) {
    end_question(edit db, edit tx, set_id, asked, request)
  }
}

pub fn end_question(edit db: State, edit tx: Tx, set_id: Str, asked: Questions, request: Str) {
  proved require identical(asked, db.questions_at(set_id))

  claim db.differs_only_in_questions(old db)
  claim db.only_ends_question(old db, request, calendar.day_at(old tx.now))

  question = asked.open_for(request, calendar.day_at(tx.now)) else return
  db.put_questions(set_id, asked.without(request))
  news.question_ended(db, edit tx, question.keeper, set_id)
}

pub table explain(obstacle: Obstacle) -> Text {
  :withdrawn                => "The set has been withdrawn."
  :overdue                  => "The set is overdue from its last loan."
  :booked(until)            => "The set is booked until {dates.day(until)}."
  :protected(until)         => "The marks in the set are protected until {dates.day(until)}."
  :keep_date_too_late(from) => "The set is booked from {dates.day(from)}, so marks can't be kept that long."
  :awaited(from)            => "The marks in the set are being kept for a loan on {dates.day(from)}."
  :passed(from)             => "The loan from {dates.day(from)} would then come between this orchestra and its marks. Move it to another set first, or cancel it and book it again."
  :not_back                 => "The set hasn't come back yet."
  :not_next                 => "An earlier booking of the set has to be sent or canceled first."
  :lapsed                   => "The loan's last day has passed. Change its dates, or cancel it."
  :let_go                   => "The marks have been let go for one loan, so they stay as they are until the set is sent."
}

pub fn refusal(obstacle: Obstacle) -> CallError { calls.invalid(explain(obstacle)) }

// A stranger is told the same, whether or not it ever was.
pub fn no_such_question() -> CallError { calls.not_found("That question is no longer open.") }

// ## What the claims mean

spec fn lasts_until(keep_date: Date?, promised: Date) -> Bool {
  keep_date is some(day) and promised <= day
}

// Whether the orchestra has been sent a notice that gives the keep date that it's losing, or
// getting back.
spec fn is_told_of(orchestra: Str, promised: Date) -> Bool {
  any notices.tell(_, _, told, notice) returned _ {
    told == orchestra and notice.text.contains(dates.day(promised))
  }
}
