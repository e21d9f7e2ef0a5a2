// The rules that every change has to follow, whichever mutation, job or sign-up made it. If one is
// broken, nothing is saved. Each has a function in rules/. What a diary may hold at any one time is
// in its type, in diary.stet.
//
// This is where each numbered rule of NOTES.md is checked. Those about what people are shown or
// sent are checked elsewhere, since these functions can't see a reply or a mail.
// - 1, protected marks: `check_protected_marks`, and Diary's `where` lines for bookings.
// - 2, one orchestra at a time: `check_one_holder`, and Diary's `where` lines for bookings.
// - 3, erased marks: the claims of `marks.report` and `offers.offer`.
// - 4, secrecy: access.stet, mask_secrecy.stet and secrecy.tests.
// - 5, the order of proposals: the claims in offers.stet and lending.stet, and
//   `check_no_backdating`.
// - 6, nobody in between: `check_nobody_cuts_in`.
// - 7, who shortens a protection: `check_who_shortens`.
// - 8, a record of marks that go: `check_erasures_recorded`.
// - 9, sending early: `check_early_sending`.
// - 10, mail about a keep date: the claims in ledger.stet.
// - 11, marks that are let go: `check_marks_let_go`, and Diary's `where` lines for bookings.
// - 12, who answers: `check_consent`, `check_questions`, `check_own_loans` and
//   `check_own_bookings`.
// - 13 and 14, packing slips: slips.tests, and the claims in slips.stet.
// - 15, true reasons: reasons.stet.
// - 16, the order of notices: notices.tests.
part of state

pub State is saved_state.Stored {
  keeps_members = true
  keeps_jobs = true
  staff_role = Role.staff.rank()  // The lowest rank for an export that takes `Staff`.

  fn rules(before: State, after: State, edit tx: Tx) {
    // A new table won't compile until it's listed here, so decide which rule covers it.
    State {
      names: _,
      memberships: _,
      introductions: _,
      orchestras: _,
      works: _,
      sets: _,
      diaries: _,
      loans: _,
      erasures: _,
      questions: _,
      reminders: _,  // No rule covers these last two, which only keep track of mail.
      lines: _,
    } = after

    change = Change {
      before,
      after,
      today: calendar.day_at(tx.now),
      is_librarian: tx.role >= Role.staff.rank(),
      own_orchestra: before.memberships.get(tx.user_id),
      is_unattended: tx.user_id == "",  // The store gives a job's change no user.
    }

    // Leave this one here. Stet only has each route prove the `proved require` lines of the checks
    // below if this function has such a line too.
    kept = tx.keeps_rule(
      "only librarians keep the records",
      change.leaves_records() or change.is_librarian,
    )
    proved require kept

    // rules/people.stet
    change.check_names(edit tx)
    change.check_links(edit tx)

    // rules/loans.stet
    change.check_own_loans(edit tx)
    change.check_daily_limit(edit tx)
    change.check_own_bookings(edit tx)
    change.check_one_holder(edit tx)
    change.check_nobody_cuts_in(edit tx)
    change.check_early_sending(edit tx)

    // rules/questions.stet
    change.check_consent(edit tx)
    change.check_questions(edit tx)
    change.check_marks_let_go(edit tx)

    // rules/marks.stet
    change.check_protected_marks(edit tx)
    change.check_who_shortens(edit tx)
    change.check_no_backdating(edit tx)
    change.check_erasures_recorded(edit tx)
  }

  // The rules above are about diaries. This ties the loans that people are shown to those.
  fn invariants(before: State, after: State, edit checks: saved_state.Checks) {
    loans_agree = after.loans.all_changes(before.loans, (id, was, now) => {
      [inside(was)?.set, inside(now)?.set].all(
        set => set is not some(set_id) or after.agrees(id, set_id)
      )
    })

    diaries_agree = after.diaries.all_changes(before.diaries, (set_id, was, now) => {
      [inside(was), inside(now)].all(found => {
        found is not some(held) or held.bookings.all((id, _) => after.agrees(id, set_id))
      })
    })

    checks.guard_rule(
      "a set's diary has just its booked and sent loans",
      loans_agree and diaries_agree,
    )
  }
}

fn State.agrees(self, loan_id: Str, set_id: Str) -> Bool {
  held = inside(@diaries.get(set_id)) else Diary {}
  booking = held.bookings.get(loan_id)
  if inside(@loans.get(loan_id)) is some(loan)
      and loan.set == set_id
      and loan.stage is :booked | :out {
    booking == Booking { orchestra: loan.orchestra, terms: loan.terms }
      and (held.out == loan_id) == (loan.stage is :out)
  } else {
    booking is none
  }
}

// What the rules know of a change: the State on each side of it, its day, and who made it.
data Change {
  before: read State,
  after: read State,
  today: Date,
  is_librarian: Bool,
  own_orchestra: Text?,
  is_unattended: Bool,  // as a job is, which may release a lapsed booking
}

// Tests each diary that changed. `rule` is given its set's id, and the diary before and after.
fn Change.every_diary(self, rule: fn(Str, Diary, Diary) -> Bool) -> Bool {
  @after.diaries.all_changes(@before.diaries, (set_id, was, now) => {
    rule(set_id, unsealed(was), unsealed(now))
  })
}

// A diary that has yet to be added, or has been removed, counts as an empty one.
fn unsealed(row: Private<Diary>?) -> Diary { inside(row) else Diary {} }

fn unsealed_questions(row: Private<Questions>?) -> Questions { inside(row) else Questions {} }

fn inside<T: Copy>(row: Private<T>?) -> T? {
  stored = try row
  stored.read(private_rows.read_as(stored.owner))
}
