// Which notices a change to a diary or a loan owes. news.stet has their words. ledger.stet calls
// these as it saves each change, and its claims say what's proved of them.
import time { Date }
import server/backend { Tx }
import ./access { Viewer }
import ./calendar
import ./diary { Diary, Marks, Threat }
import ./news { Author, Cut }
import ./state { Loan, State }

pub fn send_for_diary(db: State, edit tx: Tx, set_id: Str, was: Diary, now: Diary) {
  warn_of_erasures(db, edit tx, set_id, was.threats(), now.threats())
  tell_of_cut_protection(db, edit tx, set_id, was, now)
  tell_of_returned_date(db, edit tx, set_id, was, now)
}

fn warn_of_erasures(db: State, edit tx: Tx, set: Str, known: [Threat], threats: [Threat]) {
  claim every threat in threats {
    known.has(threat) or news.marks_threatened(_, _, threat.orchestra, set, threat.from) called
  }

  for threat in threats {
    if not known.has(threat) {
      news.marks_threatened(db, edit tx, threat.orchestra, set, threat.from)
    }
  }
}

fn tell_of_cut_protection(db: State, edit tx: Tx, set_id: Str, was: Diary, now: Diary) {
  marks = was.marks else return
  cut = cut_in_protection(marks, now, calendar.day_at(tx.now)) else return

  // `State.rules` only lets an orchestra's own people do this.
  news.marks_keep_cut(db, edit tx, marks.orchestra, set_id, cut, caller(tx))
}

// A protection that's given up is saved as ending the day before, but is told as having no date.
fn cut_in_protection(was: Marks, diary: Diary, today: Date) -> Cut? {
  now = try diary.marks
  if now.orchestra != was.orchestra or not was.is_protected(today) { return none }

  is_given_up = not now.is_protected(today) and diary.waiver is none
  cut_between(was.kept_until, if is_given_up { none } else { now.kept_until })
}

// The marks were let go for a loan that has fallen through, and they're still in the set.
fn tell_of_returned_date(db: State, edit tx: Tx, set_id: Str, was: Diary, now: Diary) {
  if was.waiver is not none
      and now.waiver is none
      and now.marks is some(kept)
      and kept.orchestra == was.marks?.orchestra {
    last_day = kept.kept_until else panic("marks that were let go get a keep date back")
    news.keep_date_returned(db, edit tx, kept.orchestra, set_id, last_day)
  }
}

// An orchestra is told of whatever a librarian does to its loan, and of any cut to a booking's keep
// date.
pub fn send_for_loan(db: State, edit tx: Tx, viewer: Viewer, id: Str, was: Loan, now: Loan) {
  // A loan that's sent hands its keep date to the marks, which isn't a cut.
  if now.stage is not :out
      and (viewer.is_librarian or was.stage is not :requested)
      and cut_between(was.terms.keep_until, now.terms.keep_until) is some(cut) {
    by: Author = if viewer.is_librarian { :library } else { caller(tx) }
    news.loan_keep_cut(db, edit tx, id, now, cut, by)
  } else if viewer.is_librarian {
    news.loan_changed(db, edit tx, id, now)
  }
}

fn caller(tx: Tx) -> Author {
  :person(tx.members.get(tx.user_id)?.name else panic("whoever is signed in has an account"))
}

fn cut_between(was: Date?, now: Date?) -> Cut? {
  old_day = try was
  if now is some(day) and old_day <= day { return none }
  Cut { old_day, new_day: now }
}
