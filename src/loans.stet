// A loan from its request to its return, as its orchestra and the librarians both see it.
import fields
import time { Date }
import server/backend { Now, User }
import ./access { Viewer }
import ./calendar
import ./diary { Terms }
import ./state { Loan, Stage, State }

// Dates as they were typed, which may not make sense yet.
pub data Dates { from: Date, until: Date, keep_until: Date? = none }

pub fn Dates.new(terms: Terms) -> Dates {
  Dates { from: terms.from, until: terms.until, keep_until: terms.keep_until }
}

// All that a decision about a loan depends on. The page sends it back, in case it has changed.
pub data Status { id: Text, stage: Stage, set: Text?, dates: Dates }

pub fn Status.new(id: Str, loan: Loan) -> Status {
  Status { id, stage: loan.stage, set: loan.set, dates: Dates(loan.terms) }
}

pub data ShownLoan {
  status: Status,
  orchestra: Text,
  orchestra_name: Text,
  address: Text,
  work: Text,
  composer: Text,
  title: Text,
  edition: Text,
  set_label: Text?,
  note: Text,
  reply: Text,
  requested_on: Date,
  is_overdue: Bool,
}

pub ShownLoan is fields.Fields

pub fn shown(db: State, viewer: Viewer, id: Str, today: Date) -> ShownLoan {
  loan = access.loan(db, viewer, id)
  (orchestra, work) =
    (access.orchestra(db, viewer, loan.orchestra), access.work(db, viewer, loan.work))
  ShownLoan {
    status: Status(id, loan),
    orchestra: loan.orchestra,
    orchestra_name: orchestra.name,
    address: orchestra.address,
    work: loan.work,
    composer: work.composer,
    title: work.title,
    edition: work.edition,
    set_label: loan.set.map(set => Text(access.set(db, viewer, set).label)),
    note: loan.note,
    reply: loan.reply,
    requested_on: loan.requested_on,
    is_overdue: loan.stage is :out and loan.terms.until < today,
  }
}

// A librarian gets every orchestra's, unless they name one.
export query list(user: User, db: State, now: Now, orchestra: Text? = none) -> List<ShownLoan> {
  (viewer, today) = (access.viewer(db, user), calendar.day_at(now))
  access.loan_ids(db, viewer, orchestra).map(id => shown(db, viewer, id, today))
}

export query one(user: User, db: State, now: Now, id: Text) -> ShownLoan {
  shown(db, access.viewer(db, user), id, calendar.day_at(now))
}
