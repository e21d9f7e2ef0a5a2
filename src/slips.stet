// The packing slip that goes in a parcel. A librarian prints it, but the borrower reads it, so it
// mustn't say who else has had the set.
import time { Date }
import server/backend { Now, Staff }
import ./access { Viewer }
import ./calendar
import ./diary { Marks }
import ./dispatch
import ./state { State }

// What was in the parts on our shelf. The borrower's own marks are left in, and any other
// orchestra's are rubbed out.
pub type Pencil = clean | left_in(made_on: Date) | rubbed_out(made_on: Date)

pub data Slip {
  orchestra_name: Text,
  address: Text,
  composer: Text,
  title: Text,
  edition: Text,
  set_label: Text,
  contents: Text,
  due_back: Date,
  protected_until: Date?,  // It's none if the marks have no keep date, or that has passed.
  pencil: Pencil?,         // It's none once the set is out.
}

// It's none unless the loan's set is out, or could be sent today.
export query of_loan(staff: Staff, db: State, now: Now, id: Text) -> Slip? {
  slip_for(db, access.librarian(staff), id, calendar.day_at(now))
}

fn slip_for(db: State, librarian: Viewer, id: Str, today: Date) -> Slip? {
  loan = access.loan(db, librarian, id)
  (:booked | :out, some(set_id)) = (loan.stage, loan.set) else return none
  is_out = loan.stage is :out
  if not is_out and dispatch.problem_sending(db, librarian, set_id, id, today) is not none {
    return none
  }

  diary = access.diary(db, librarian, set_id)
  once_sent = if is_out {
    diary.marks
  } else {
    diary.send(id, today).marks catch _ { never }
  }

  marks = once_sent else panic("a set that's out carries its borrower's marks")
  orchestra = access.orchestra(db, librarian, loan.orchestra)
  (work, set) = (access.work(db, librarian, loan.work), access.set(db, librarian, set_id))
  Slip {
    orchestra_name: orchestra.name,
    address: orchestra.address,
    composer: work.composer,
    title: work.title,
    edition: work.edition,
    set_label: set.label,
    contents: set.contents,
    due_back: loan.terms.until,
    protected_until: if marks.is_protected(today) { marks.kept_until } else { none },
    pencil: if is_out { none } else { pencil_for(loan.orchestra, diary.marks) },
  }
}

fn pencil_for(borrower: Str, on_shelf: Marks?) -> Pencil {
  marks = on_shelf else return :clean
  if marks.orchestra == borrower { :left_in(marks.made_on) } else { :rubbed_out(marks.made_on) }
}
