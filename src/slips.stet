// The packing slip that goes in a parcel. A librarian prints it, but the borrower reads it, so it
// mustn't say who else has had the set.
import time { Date }
import server/backend { Now, Staff }
import ./access { Viewer }
import ./calendar
import ./diary { Marks }
import ./dispatch
import ./state { Loan, State }

// What was in the parts on our shelf. The borrower's own marks are left in, and any other
// orchestra's are rubbed out.
pub type Pencil = clean | left_in(made_on: Date) | rubbed_out(made_on: Date)

pub data Slip {
  orchestra_name: Text,
  address: Text,
  composer: Text,
  title: Text,
  edition: Text,
  set_label: Text,
  contents: Text,
  due_back: Date,
  protected_until: Date?,  // It's none if the marks have no keep date, or that has passed.
  pencil: Pencil?,         // It's none once the set is out.
}

// It's none unless the loan's set is out, or could be sent today.
export query of_loan(staff: Staff, db: State, now: Now, id: Text) -> Slip? {
  slip_for(db, access.librarian(staff), id, calendar.day_at(now))
}

fn slip_for(db: State, librarian: Viewer, id: Str, today: Date) -> Slip? {
  claim if succeeds and db.loan_at(id) is some(loan) {
    (result is not none) == (loan.stage is :out or can_go(db, id, loan, today))
  }

  // Its only words are the borrower's, the work's and the set's, so it names nobody else.
  claim if succeeds and result is some(slip) {
    db.loan_at(id) is some(loan) and is_about(slip, db, loan)
  }

  // It never promises a protection that the marks don't have once they're sent, or hides one.
  claim if succeeds
      and result is some(slip)
      and db.loan_at(id) is some(loan)
      and loan.set is some(set) {
    if loan.stage is :out {
      gives_keep_date(slip, db.diary_at(set).marks, today)
    } else {
      db.diary_at(set).send(id, today) returns sent and gives_keep_date(slip, sent.marks, today)
    }
  }

  // Marks are only said to be left in if they're in the set now, and are the borrower's.
  claim if succeeds
      and result is some(slip)
      and db.loan_at(id) is some(loan)
      and loan.set is some(set) {
    marks = db.diary_at(set).marks
    (slip.pencil is none) == (loan.stage is :out) and match slip.pencil {
      none => true
      some(:clean) => marks is none
      some(:left_in(day)) => marks?.made_on == day and marks?.orchestra == loan.orchestra
      some(:rubbed_out(day)) => marks?.made_on == day and marks?.orchestra != loan.orchestra
    }
  }

  loan = access.loan(db, librarian, id)
  (:booked | :out, some(set_id)) = (loan.stage, loan.set) else return none
  is_out = loan.stage is :out
  if not is_out and dispatch.problem_sending(db, librarian, set_id, id, today) is not none {
    return none
  }

  diary = access.diary(db, librarian, set_id)
  once_sent = if is_out {
    diary.marks
  } else {
    diary.send(id, today).marks catch _ { never }
  }

  marks = once_sent else panic("a set that's out carries its borrower's marks")
  orchestra = access.orchestra(db, librarian, loan.orchestra)
  (work, set) = (access.work(db, librarian, loan.work), access.set(db, librarian, set_id))
  Slip {
    orchestra_name: orchestra.name,
    address: orchestra.address,
    composer: work.composer,
    title: work.title,
    edition: work.edition,
    set_label: set.label,
    contents: set.contents,
    due_back: loan.terms.until,
    protected_until: if marks.is_protected(today) { marks.kept_until } else { none },
    pencil: if is_out { none } else { pencil_for(loan.orchestra, diary.marks) },
  }
}

fn pencil_for(borrower: Str, on_shelf: Marks?) -> Pencil {
  marks = on_shelf else return :clean
  if marks.orchestra == borrower { :left_in(marks.made_on) } else { :rubbed_out(marks.made_on) }
}

// ## What the claims mean

spec fn can_go(db: State, id: Str, loan: Loan, today: Date) -> Bool {
  loan.stage is :booked
    and loan.set is some(set)
    and db.diary_at(set).send(id, today) returns _
    and not dispatch.would_override(db, set, id, today)
}

spec fn is_about(slip: Slip, db: State, loan: Loan) -> Bool {
  orchestra = db.orchestra_at(loan.orchestra) else return false
  work = db.works.row(loan.work) else return false
  set_id = loan.set else return false
  set = db.sets.row(set_id) else return false

  // A new field won't compile until it's listed here.
  Slip {
    orchestra_name,
    address,
    composer,
    title,
    edition,
    set_label,
    contents,
    due_back,
    protected_until: _,
    pencil: _,
  } = slip

  orchestra_name == orchestra.name
    and address == orchestra.address
    and composer == work.composer
    and title == work.title
    and edition == work.edition
    and set_label == set.label
    and contents == set.contents
    and due_back == loan.terms.until
}

spec fn gives_keep_date(slip: Slip, marks: Marks?, today: Date) -> Bool {
  every day: Date {
    (slip.protected_until == day) == (marks?.kept_until == day and today <= day)
  }
}
