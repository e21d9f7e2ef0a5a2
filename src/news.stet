// What orchestras are told by mail. None of these is given another orchestra's name or id.
import time { Date }
import server/backend { Tx }
import ../share/dates
import ../share/wording { may_go_sooner, work_name }
import ./notices { Notice }
import ./questions { Question }
import ./state { Cause, Loan, PartSet, State }

fn name_of(db: State, work_id: Str) -> Text {
  work = db.works.get(work_id) else panic("works are never removed")
  work_name(work.title, work.composer)
}

fn set_at(db: State, set_id: Str) -> PartSet {
  db.sets.get(set_id) else panic("sets are never removed")
}

fn set_name(db: State, set_id: Str) -> Text {
  set = set_at(db, set_id)
  "set {set.label} of {name_of(db, set.work)}"
}

fn set_of(db: State, loan: Loan) -> Text {
  set_name(db, loan.set else panic("a loan that's booked, out or returned has a set"))
}

// Says where a loan stands after a librarian has changed it.
pub fn loan_changed(db: State, edit tx: Tx, id: Str, loan: Loan) {
  (work, days) = (name_of(db, loan.work), dates.span(loan.terms.from, loan.terms.until))
  keeping = if loan.terms.keep_until is some(day) {
    " Your marks are to be kept until {dates.day(day)}."
  } else {
    ""
  }

  text = match loan.stage {
    :requested => "Your request for {work} is now for {days}.{keeping}"
    :booked => "We've booked {set_of(db, loan)} for you, for {days}.{keeping}"
    :out => "We've sent you {set_of(db, loan)}. It's due back on {dates.day(loan.terms.until)}."
    :returned => "We have {set_of(db, loan)} back. Thank you."
    :declined => "We're sorry that we can't lend you {work} for {days}. {loan.reply}"
    :canceled => "We've canceled your loan of {work} for {days}."
  }

  notices.tell(db, edit tx, loan.orchestra, Notice {
    subject: "Your loan of {work}",
    text,
    loan: id,
  })
}

// A keep date that's been brought forward, or removed if there's no `new_day`.
pub data Cut { old_day: Date, new_day: Date? }

// Who made a cut. A person is one of the orchestra's own, and is given by their address.
pub type Author = library | person(address: Text)

pub fn loan_keep_cut(db: State, edit tx: Tx, id: Str, loan: Loan, cut: Cut, by: Author) {
  (work, days) = (name_of(db, loan.work), dates.span(loan.terms.from, loan.terms.until))
  what = if loan.set is some(set) {
    "your booking of {set_name(db, set)}, for {days}"
  } else {
    "your request for {work}, for {days}"
  }

  notices.tell(db, edit tx, loan.orchestra, Notice { ..cut_notice(work, what, cut, by), loan: id })
}

pub fn marks_keep_cut(db: State, edit tx: Tx, orchestra: Str, set_id: Str, cut: Cut, by: Author) {
  work = name_of(db, set_at(db, set_id).work)
  what = "your marks in {set_name(db, set_id)}"
  notices.tell(db, edit tx, orchestra, cut_notice(work, what, cut, by))
}

// Another keep date may still cover the marks, so this never says that they're unprotected.
fn cut_notice(work: Str, what: Str, cut: Cut, by: Author) -> Notice {
  claim result.text.contains(dates.day(cut.old_day))

  (who, removed) = match by {
    :library => ("The library", "removed")
    :person(address) => (address, "given up")
  }

  was = dates.day(cut.old_day)
  (done, in_short, now) = match cut.new_day.map(day => dates.day(day)) {
    some(day) => ("shortened", "from {was} to {day}", "is now {day}")
    none => (removed, "which was {was}", "now there's none")
  }

  Notice {
    subject: "{who} has {done} your keep date for {work}, {in_short}",
    text: "{who} has {done} the keep date of {what}. It was {was}, and {now}. Any other keep date of yours still stands.",
  }
}

pub fn booking_lapsed(db: State, edit tx: Tx, id: Str, loan: Loan) {
  (set, days) = (set_of(db, loan), dates.span(loan.terms.from, loan.terms.until))
  notices.tell(db, edit tx, loan.orchestra, Notice {
    subject: "Your loan of {name_of(db, loan.work)}",
    text: "We didn't send you {set} for {days}, so that loan no longer holds the set or keeps any marks in it. If you still need the work, change the dates of your request.",
    loan: id,
  })
}

pub fn protection_ending(
  db: State,
  edit tx: Tx,
  orchestra: Str,
  set_id: Str,
  last_day: Date,
  can_be_saved: Bool,
) {
  set = set_name(db, set_id)
  advice = if can_be_saved {
    " If you'll play it again, you can ask us to keep them longer."
  } else {
    ""
  }

  notices.tell(db, edit tx, orchestra, Notice {
    subject: "The protection of your marks in {set} ends soon",
    text: "Your marks in {set} are protected until {dates.day(last_day)}.{advice}",
  })
}

pub fn marks_threatened(db: State, edit tx: Tx, orchestra: Str, set_id: Str, from: Date) {
  set = set_name(db, set_id)
  notices.tell(db, edit tx, orchestra, Notice {
    subject: "Your marks in {set} are due to be erased",
    text: "We've booked {set} for another orchestra from {dates.day(from)}, when your marks won't be protected. They'll be erased when it's sent. {may_go_sooner}",
  })
}

pub fn question_asked(db: State, edit tx: Tx, set_id: Str, question: Question) {
  set = set_name(db, set_id)
  notices.tell(db, edit tx, question.keeper, Notice {
    subject: "Would you let your marks in {set} go?",
    text: "Another orchestra needs {set} from {dates.day(question.first_day)}, when your marks in it are protected. Would you let them go for that one loan? Please answer by {dates.day(question.answer_by)}. If you don't, nothing changes.",
    is_question: true,
  })
}

// This doesn't say why, which would tell the keeper what became of the request.
pub fn question_ended(db: State, edit tx: Tx, keeper: Str, set_id: Str) {
  set = set_name(db, set_id)
  notices.tell(db, edit tx, keeper, Notice {
    subject: "We no longer need an answer about {set}",
    text: "We asked whether you'd let your marks in {set} go. That question has ended, so there's no need to answer it.",
  })
}

// That day may have passed by now, so this doesn't say that the marks are protected.
pub fn keep_date_returned(db: State, edit tx: Tx, keeper: Str, set_id: Str, last_day: Date) {
  (set, day) = (set_name(db, set_id), dates.day(last_day))
  notices.tell(db, edit tx, keeper, Notice {
    subject: "Your keep date for {set} is {day} again",
    text: "The loan that you let your marks go for no longer needs {set}, so their keep date is {day} again.",
  })
}

pub fn marks_erased(db: State, edit tx: Tx, orchestra: Str, set_id: Str, cause: Cause) {
  set = set_name(db, set_id)
  notices.tell(db, edit tx, orchestra, Notice {
    subject: "Your marks in {set} are gone",
    text: "There are no marks of yours in {set} any more. {reason_for(cause)}",
  })
}

table reason_for(cause: Cause) -> Str {
  :lent_on        => "They weren't protected, and the set has been lent again."
  :returned_clean => "We found none when it came back."
  :cleaned        => "They weren't protected, and the set has been cleaned."
  :accident       => "We're very sorry: they were lost by accident."
  :mistake        => "We had recorded them by mistake."
}
