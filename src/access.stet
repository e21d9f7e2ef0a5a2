// Who may see and do what. Queries and mutations get their rows from these functions, and don't
// test the user themselves.
import calls
import server/backend { Staff, Tx, User }
import server/members { Member }
import server/private_rows { Private }
import ./diary { Diary }
import ./questions { Questions }
import ./roles { Role }
import ./state { Loan, Orchestra, PartSet, State, Work }

// Someone who has been let in. Only this module can make one, so no export can skip the check.
pub check Viewer { pub readonly is_librarian: Bool, pub readonly orchestra: Text? }

pub fn is_librarian(user: User) -> Bool { user.role >= Role.staff.rank() }

pub fn is_newcomer(db: State, user: User) -> Bool {
  not is_librarian(user) and not db.memberships.has(user.id)
}

pub fn may_change(staff: Staff, member: Member) -> Bool {
  member.role < staff.role
    or (member.role == staff.role and staff.role >= Role.admin.rank() and member.id != staff.id)
}

pub fn viewer(db: State, user: User) -> Viewer { viewer_for(db, user.id, user.role) }

// The same in a mutation, where `State.rules` knows the caller by the Tx.
pub fn writer(db: State, tx: Tx) -> Viewer { viewer_for(db, tx.user_id, tx.role) }

fn viewer_for(db: State, user_id: Str, rank: Int) -> Viewer {
  claim if succeeds {
    result.is_librarian == (rank >= Role.staff.rank())
      and (result.is_librarian or result.orchestra == db.memberships.row(user_id))
  }

  if rank >= Role.staff.rank() { return Viewer { is_librarian: true, orchestra: none } }
  id = db.memberships.get(user_id)
    else fail calls.forbidden("A librarian has to link you to your orchestra first.")

  Viewer { is_librarian: false, orchestra: id }
}

pub fn librarian(_: Staff) -> Viewer { Viewer { is_librarian: true, orchestra: none } }

// A private row's owner is an orchestra's id. Returns none if the row is another orchestra's.
pub fn open<T>(viewer: Viewer, stored: Private<T>) -> read T? {
  from stored

  claim (result is not none) == (viewer.is_librarian or viewer.orchestra == stored.owner)

  if not viewer.is_librarian and viewer.orchestra != stored.owner { return none }
  stored.read(private_rows.read_as(stored.owner))
}

pub fn work(db: State, _viewer: Viewer, id: Str) -> Work {
  db.works.get(id) else fail calls.not_found("That work isn't in the catalog.")
}

// Another orchestra is refused in just the same way as one that doesn't exist.
pub fn orchestra(db: State, viewer: Viewer, id: Str) -> Orchestra {
  claim if succeeds { db.orchestra_at(id) == result }

  if db.orchestras.get(id) is some(stored) and open(viewer, stored) is some(found) { return found }
  fail calls.not_found("That orchestra wasn't found.")
}

// The orchestra that a call is about, which is the viewer's own unless they name one.
pub fn acting_for(db: State, viewer: Viewer, named: Text?) -> Text {
  claim if succeeds { viewer.is_librarian or viewer.orchestra == result }

  id = named else viewer.orchestra else fail calls.invalid("Choose an orchestra.")
  if not viewer.is_librarian and viewer.orchestra != id {
    fail calls.not_found("That orchestra wasn't found.")
  }

  _ = orchestra(db, viewer, id)
  id
}

pub fn set(db: State, _viewer: Viewer, id: Str) -> PartSet {
  db.sets.get(id) else fail calls.not_found("That set wasn't found.")
}

// A diary names everyone who has booked or marked its set, so only a librarian can open one.
pub fn diary(db: State, viewer: Viewer, set_id: Str) -> Diary {
  claim if succeeds { identical(result, db.diary_at(set_id)) }

  if db.diaries.get(set_id) is some(stored) and open(viewer, stored) is some(found) { return found }
  fail calls.not_found("That set wasn't found.")
}

// These name a set's keepers and the requests for it, so only a librarian can open them too.
pub fn questions(db: State, viewer: Viewer, set_id: Str) -> Questions {
  claim if succeeds { identical(result, db.questions_at(set_id)) }

  stored = db.questions.get(set_id) else return Questions {}
  open(viewer, stored) else fail calls.not_found("That set wasn't found.")
}

pub fn loan(db: State, viewer: Viewer, id: Str) -> Loan {
  claim if succeeds { viewer.is_librarian or viewer.orchestra == result.orchestra }
  claim if succeeds { db.loan_at(id) == result }

  if db.loans.get(id) is some(stored) and open(viewer, stored) is some(found) {
    if found.orchestra != stored.owner { panic("a loan is sealed for its own orchestra") }
    return found
  }

  fail calls.not_found("That loan wasn't found.")
}

pub fn loan_ids(db: State, viewer: Viewer, named: Text?) -> List<Text> {
  if viewer.is_librarian and named is none { return db.loans.all().keys() }
  db.loans.all_with_key(it => it.orchestra, acting_for(db, viewer, named)).keys()
}

pub fn check_may_add(db: State, viewer: Viewer, added: Loan) {
  limit = state.max_daily_requests
  if not viewer.is_librarian and db.requests_on(added.requested_on, added.orchestra) >= limit {
    fail calls.invalid("You've made {limit} requests today. Ask the library to record any more.")
  }
}

pub fn check_may_shorten(viewer: Viewer) {
  if viewer.is_librarian {
    fail calls.forbidden("Only the orchestra itself can shorten the protection of its marks.")
  }
}

// The orchestra whose questions the viewer may answer.
pub fn answering(viewer: Viewer) -> Text {
  claim if succeeds { not viewer.is_librarian and viewer.orchestra == result }

  if not viewer.is_librarian and viewer.orchestra is some(own) { return own }
  fail calls.forbidden("Only an orchestra itself can say whether its marks may go.")
}

// An orchestra chooses its own days until they've been booked.
pub fn check_may_move(viewer: Viewer, moved: Loan) {
  if moved.stage is not :requested and not viewer.is_librarian {
    fail calls.forbidden("The set has been booked, so ask the library to change the days.")
  }
}
