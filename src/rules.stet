// The rules that every change has to follow, whichever mutation, job or sign-up made it. If one is
// broken, nothing is saved. What a diary may hold at any one time is in its type, in diary.stet.
part of state

pub State is saved_state.Stored {
  keeps_members = true
  keeps_jobs = true
  staff_role = Role.staff.rank()  // The lowest rank for an export that takes `Staff`.

  fn rules(before: State, after: State, edit tx: saved_state.Tx) {
    State {
      names,
      memberships,
      introductions,
      orchestras,
      works,
      sets,
      diaries: _,
      loans,
      erasures,
      reminders: _,
      questions: _,
      lines: _,
    } = after

    is_librarian = tx.role >= Role.staff.rank()
    own_orchestra = before.memberships.get(tx.user_id)
    today = calendar.day_at(tx.now)
    is_unattended = tx.user_id == ""  // as a job is, which may release a lapsed booking

    only_own_name = names.all_changes(before.names, (member_id, _, _) => member_id == tx.user_id)
      and introductions.all_changes(before.introductions, (id, _, _) => id == tx.user_id)
    tx.guard_rule("only librarians can set someone else's name", only_own_name or is_librarian)

    are_records_unchanged = memberships.all_changes(before.memberships, (_, _, _) => false)
      and orchestras.all_changes(before.orchestras, (_, _, _) => false)
      and works.all_changes(before.works, (_, _, _) => false)
      and sets.all_changes(before.sets, (_, _, _) => false)
      and erasures.all_changes(before.erasures, (_, _, _) => false)
    kept_records =
      tx.keeps_rule("only librarians keep the records", are_records_unchanged or is_librarian)
    proved require kept_records

    // A link outlasts a role, so it could be used to keep access after a demotion.
    is_linked_from_above = memberships.all_changes(before.memberships, (id, _, _) => {
      rank = tx.members.get(id)?.role else Role.member.rank()
      id != tx.user_id and (rank < tx.role or tx.role >= Role.admin.rank())
    })

    tx.guard_rule("people are only linked by someone above them", is_linked_from_above)

    only_own_loans = loans.all_changes(before.loans, (id, was, now) => {
      ((was is none or was?.owner == own_orchestra)
          and now is some(row)
          and row.owner == own_orchestra)
        or (is_unattended and is_release(was, now, today))
        or before.is_booked_by_yes(after, id, was, now, own_orchestra, today)
    })

    kept_loans =
      tx.keeps_rule("an orchestra only changes its own loans", only_own_loans or is_librarian)
    proved require kept_loans

    is_within_limit = loans.all_changes(before.loans, (_, was, now) => {
      was is not none
        or (now is some(row) and after.requests_on(today, row.owner) <= max_daily_requests)
    })

    tx.guard_rule("an orchestra only adds so many loans a day", is_within_limit or is_librarian)

    only_own_bookings = after.diaries.all_changes(before.diaries, (set_id, old_row, new_row) => {
      (was, now) = (unsealed(old_row), unsealed(new_row))
      diary.only_touches(own_orchestra, was, now)
        or (is_unattended and diary.only_drops_lapsed(was, now, today))
        or before.is_yes(set_id, was, now, own_orchestra, today)
    })

    kept_bookings = tx.keeps_rule(
      "an orchestra can't lend a set, or change another's booking or marks",
      only_own_bookings or is_librarian,
    )
    proved require kept_bookings

    spares_marks =
      every_diary_change(before, after, (was, now) => diary.spares_protected_marks(was, now, today))
    kept_marks = tx.keeps_rule("protected marks aren't lent to another orchestra", spares_marks)
    proved require kept_marks

    needs_yes = after.diaries.all_changes(before.diaries, (set_id, old_row, new_row) => {
      (was, now) = (unsealed(old_row), unsealed(new_row))
      now.waiver is none
        or now.waiver == was.waiver
        or (not is_librarian and before.is_yes(set_id, was, now, own_orchestra, today))
    })

    kept_consent = tx.keeps_rule("marks are only let go by their orchestra's yes", needs_yes)
    proved require kept_consent

    are_in_turn = after.questions.all_changes(before.questions, (set_id, old_row, new_row) => {
      (was, now) = (unsealed_questions(old_row), unsealed_questions(new_row))
      if is_librarian {
        return questions.only_asks(was, now, today) or questions.only_ends(was, now, today)
      }

      // An orchestra ends a question by changing its own request, or by saying yes.
      questions.only_refuses(own_orchestra, was, now, today)
        or (questions.only_ends(was, now, today) and was.by_request.all((request, _) => {
          now.by_request.has(request)
            or (loans.get(request) is some(row) and row.owner == own_orchestra)
            or unsealed(after.diaries.get(set_id)).waiver?.loan == request
        }))
    })

    kept_questions =
      tx.keeps_rule("only librarians ask, only the keeper says no, and that's final", are_in_turn)
    proved require kept_questions

    spares_waived =
      every_diary_change(before, after, (was, now) => diary.honors_waiver(was, now, today))
    kept_waivers =
      tx.keeps_rule("marks that are let go are kept from any other loan", spares_waived)
    proved require kept_waivers

    comes_back = every_diary_change(before, after, diary.comes_back_first)
    kept_one_holder = tx.keeps_rule("a set comes back before it's sent again", comes_back)
    proved require kept_one_holder

    keeps_turns = every_diary_change(before, after, diary.nobody_cuts_in)
    kept_turns =
      tx.keeps_rule("nobody comes between an orchestra's marks and its next loan", keeps_turns)
    proved require kept_turns

    spares_requests = after.diaries.all_changes(before.diaries, (set_id, was, now) => {
      not before.overrides_request(set_id, unsealed(was), unsealed(now), today)
    })

    kept_requests =
      tx.keeps_rule("a set doesn't go early over a request for its marks", spares_requests)
    proved require kept_requests

    keeps_dates = every_diary_change(before, after, (was, now) => {
      diary.keeps_protection(was, now, today)
        or (was.marks?.orchestra == own_orchestra and not is_librarian)
    })

    kept_dates = tx.keeps_rule("only an orchestra shortens its own protection", keeps_dates)
    proved require kept_dates

    keeps_past =
      every_diary_change(before, after, (was, now) => diary.keeps_past_protection(was, now, today))
    kept_past = tx.keeps_rule("the end of a protection is never backdated", keeps_past)
    proved require kept_past

    is_recorded = every_diary_change(before, after, (was, now) => {
      owner = was.marks?.orchestra else return true
      now.marks?.orchestra == owner
        or erasures.count_under(owner) > before.erasures.count_under(owner)
    })

    kept_history = tx.keeps_rule(
      "marks never vanish without a record",
      is_recorded and erasures.all_old_rows(before.erasures, _ => false),
    )
    proved require kept_history
  }

  // The rules above are about diaries. This ties the loans that people are shown to those.
  fn invariants(before: State, after: State, edit checks: saved_state.Checks) {
    loans_agree = after.loans.all_changes(before.loans, (id, was, now) => {
      [inside(was)?.set, inside(now)?.set].all(
        set => set is not some(set_id) or after.agrees(id, set_id)
      )
    })

    diaries_agree = after.diaries.all_changes(before.diaries, (set_id, was, now) => {
      [inside(was), inside(now)].all(found => {
        found is not some(held) or held.bookings.all((id, _) => after.agrees(id, set_id))
      })
    })

    checks.guard_rule(
      "a set's diary has just its booked and sent loans",
      loans_agree and diaries_agree,
    )
  }
}

fn is_release(was: Private<Loan>?, now: Private<Loan>?, today: Date) -> Bool {
  loan = inside(was) else return false
  loan.has_lapsed(today) and inside(now) == loan.unbooked() and now?.owner == loan.orchestra
}

// Whether the diary's only change is that `keeper` has let its marks go, as it's being asked to.
fn State.is_yes(self, set_id: Str, was: Diary, now: Diary, keeper: Text?, today: Date) -> Bool {
  request = now.waiver?.loan else return false
  question = unsealed_questions(@questions.get(set_id)).open_for(request, today) else return false
  question.keeper == keeper
    and was.marks?.orchestra == keeper
    and diary.only_lets_go(was, now, question.first_day)
}

// Whether the loan's only change is that it has the set whose marks were let go for it.
fn State.is_booked_by_yes(
  self,
  after: State,
  id: Str,
  was: Private<Loan>?,
  now: Private<Loan>?,
  keeper: Text?,
  today: Date,
) -> Bool {
  (some(loan), some(set)) = (inside(was), inside(now)?.set) else return false
  agreed = unsealed(after.diaries.get(set))
  loan.stage is :requested
    and inside(now) == Loan { ..loan, stage: :booked, set }
    and now?.owner == was?.owner
    and agreed.waiver?.loan == id
    and @is_yes(set, unsealed(@diaries.get(set)), agreed, keeper, today)
}

// Whether the set has gone out and erased marks whose orchestra is waiting to borrow the work, for
// days that end between now and when it was due to go.
fn State.overrides_request(self, set_id: Str, was: Diary, now: Diary, today: Date) -> Bool {
  claim if result {
    was.marks?.orchestra is some(keeper)
      and now.marks?.orchestra != keeper
      and now.out is some(sent_id)
      and was.bookings.get(sent_id) is some(booking)
      and any id: Text {
        @loans.row(id)?.owner == keeper
          and @loan_at(id) is some(loan)
          and loan.stage is :requested
          and loan.work == @sets.row(set_id)?.work
          and today <= loan.terms.until < booking.terms.from
      }
  }

  owner = was.marks?.orchestra else return false
  sent = now.out else return false
  due = was.bookings.get(sent)?.terms.from else return false
  now.marks?.orchestra != owner and @loans.all_with_key(it => it.open, owner).keys().any(id => {
    inside(@loans.get(id)) is some(loan)
      and loan.stage is :requested
      and loan.work == @sets.get(set_id)?.work
      and today <= loan.terms.until < due
  })
}

fn every_diary_change(before: State, after: State, rule: fn(Diary, Diary) -> Bool) -> Bool {
  after.diaries.all_changes(before.diaries, (_, was, now) => rule(unsealed(was), unsealed(now)))
}

// A diary that has yet to be added, or has been removed, counts as an empty one.
fn unsealed(row: Private<Diary>?) -> Diary { inside(row) else Diary {} }

fn unsealed_questions(row: Private<Questions>?) -> Questions { inside(row) else Questions {} }

pub spec fn State.diary_at(self, set_id: Str) -> Diary { unsealed(@diaries.row(set_id)) }

pub spec fn State.questions_at(self, set_id: Str) -> Questions {
  unsealed_questions(@questions.row(set_id))
}

pub spec fn State.differs_only_in_questions(self, earlier: State) -> Bool {
  identical(self, State { ..earlier, questions: @questions })
}

// Any set whose questions have changed has lost just its open one for that request.
pub spec fn State.only_ends_question(self, earlier: State, request: Str, today: Date) -> Bool {
  every set_id: Text {
    (was, now) = (earlier.questions_at(set_id), @questions_at(set_id))
    identical(@questions.row(set_id), earlier.questions.row(set_id))
      or (questions.only_ends(was, now, today) and now.differs_only_at(was, request))
  }
}

// Whether `keeper` has said yes about this set, and `request` is booked by it.
pub spec fn State.follows_yes(
  self,
  earlier: State,
  keeper: Str,
  set_id: Str,
  request: Str,
  today: Date,
) -> Bool {
  @diary_at(set_id).waiver?.loan == request
    and @loan_at(request)?.set == set_id
    and earlier.is_yes(set_id, earlier.diary_at(set_id), @diary_at(set_id), keeper, today)
    and earlier.is_booked_by_yes(
      self,
      request,
      earlier.loans.row(request),
      @loans.row(request),
      keeper,
      today,
    )
}

pub spec fn State.differs_only_for(self, earlier: State, set_id: Str, request: Str) -> Bool {
  @loans.differs_only_at(earlier.loans, request)
    and @diaries.differs_only_at(earlier.diaries, set_id)
    and @questions.differs_only_at(earlier.questions, set_id)
    and identical(self, State {
      ..earlier,
      loans: @loans,
      diaries: @diaries,
      questions: @questions,
    })
}

pub spec fn State.loan_at(self, id: Str) -> Loan? { inside(@loans.row(id)) }

pub spec fn State.orchestra_at(self, id: Str) -> Orchestra? { inside(@orchestras.row(id)) }

fn inside<T: Copy>(row: Private<T>?) -> T? {
  stored = try row
  stored.read(private_rows.read_as(stored.owner))
}

fn State.agrees(self, loan_id: Str, set_id: Str) -> Bool {
  held = inside(@diaries.get(set_id)) else Diary {}
  booking = held.bookings.get(loan_id)
  if inside(@loans.get(loan_id)) is some(loan)
      and loan.set == set_id
      and loan.stage is :booked | :out {
    booking == Booking { orchestra: loan.orchestra, terms: loan.terms }
      and (held.out == loan_id) == (loan.stage is :out)
  } else {
    booking is none
  }
}
