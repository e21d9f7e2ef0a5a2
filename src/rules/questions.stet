// Who may ask for marks to be let go, who may answer, and what a yes allows.
part of state

fn Change.check_consent(self, edit tx: Tx) {
  kept = tx.keeps_rule(
    "marks are only let go by their orchestra's yes",
    @every_diary((set_id, was, now) => {
      now.waiver is none
        or now.waiver == was.waiver
        or (not @is_librarian and @before.is_yes(set_id, was, now, @own_orchestra, @today))
    }),
  )
  proved require kept
}

fn Change.check_questions(self, edit tx: Tx) {
  are_in_turn = @after.questions.all_changes(@before.questions, (set_id, old_row, new_row) => {
    (was, now) = (unsealed_questions(old_row), unsealed_questions(new_row))
    if @is_librarian {
      return questions.only_asks(was, now, @today) or questions.only_ends(was, now, @today)
    }

    // An orchestra ends a question by changing its own request, or by saying yes.
    questions.only_refuses(@own_orchestra, was, now, @today)
      or (questions.only_ends(was, now, @today) and was.by_request.all((request, _) => {
        now.by_request.has(request)
          or (@after.loans.get(request) is some(row) and row.owner == @own_orchestra)
          or unsealed(@after.diaries.get(set_id)).waiver?.loan == request
      }))
  })

  kept =
    tx.keeps_rule("only librarians ask, only the keeper says no, and that's final", are_in_turn)
  proved require kept
}

fn Change.check_marks_let_go(self, edit tx: Tx) {
  kept = tx.keeps_rule(
    "marks that are let go are kept from any other loan",
    @every_diary((_, was, now) => diary.honors_waiver(was, now, @today)),
  )
  proved require kept
}

// Whether the diary's only change is that `keeper` has let its marks go, as it's being asked to.
fn State.is_yes(self, set_id: Str, was: Diary, now: Diary, keeper: Text?, today: Date) -> Bool {
  request = now.waiver?.loan else return false
  question = unsealed_questions(@questions.get(set_id)).open_for(request, today) else return false
  question.keeper == keeper
    and was.marks?.orchestra == keeper
    and diary.only_lets_go(was, now, question.first_day)
}

// Whether the loan's only change is that it has the set whose marks were let go for it.
fn State.is_booked_by_yes(
  self,
  after: State,
  id: Str,
  was: Private<Loan>?,
  now: Private<Loan>?,
  keeper: Text?,
  today: Date,
) -> Bool {
  (some(loan), some(set)) = (inside(was), inside(now)?.set) else return false
  agreed = unsealed(after.diaries.get(set))
  loan.stage is :requested
    and inside(now) == Loan { ..loan, stage: :booked, set }
    and now?.owner == was?.owner
    and agreed.waiver?.loan == id
    and @is_yes(set, unsealed(@diaries.get(set)), agreed, keeper, today)
}
