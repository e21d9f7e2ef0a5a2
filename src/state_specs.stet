// How other files' claims speak of a State. These aren't rules, and the server never runs them.
part of state

// ## What's in a private row

pub spec fn State.diary_at(self, set_id: Str) -> Diary { unsealed(@diaries.row(set_id)) }

pub spec fn State.questions_at(self, set_id: Str) -> Questions {
  unsealed_questions(@questions.row(set_id))
}

pub spec fn State.loan_at(self, id: Str) -> Loan? { inside(@loans.row(id)) }

pub spec fn State.orchestra_at(self, id: Str) -> Orchestra? { inside(@orchestras.row(id)) }

// ## What a change did

pub spec fn State.differs_only_in_questions(self, earlier: State) -> Bool {
  identical(self, State { ..earlier, questions: @questions })
}

// Any set whose questions have changed has lost just its open one for that request.
pub spec fn State.only_ends_question(self, earlier: State, request: Str, today: Date) -> Bool {
  every set_id: Text {
    (was, now) = (earlier.questions_at(set_id), @questions_at(set_id))
    identical(@questions.row(set_id), earlier.questions.row(set_id))
      or (questions.only_ends(was, now, today) and now.differs_only_at(was, request))
  }
}

// Whether `keeper` has said yes about this set, and `request` is booked by it.
pub spec fn State.follows_yes(
  self,
  earlier: State,
  keeper: Str,
  set_id: Str,
  request: Str,
  today: Date,
) -> Bool {
  @diary_at(set_id).waiver?.loan == request
    and @loan_at(request)?.set == set_id
    and earlier.is_yes(set_id, earlier.diary_at(set_id), @diary_at(set_id), keeper, today)
    and earlier.is_booked_by_yes(
      self,
      request,
      earlier.loans.row(request),
      @loans.row(request),
      keeper,
      today,
    )
}

pub spec fn State.differs_only_for(self, earlier: State, set_id: Str, request: Str) -> Bool {
  @loans.differs_only_at(earlier.loans, request)
    and @diaries.differs_only_at(earlier.diaries, set_id)
    and @questions.differs_only_at(earlier.questions, set_id)
    and identical(self, State {
      ..earlier,
      loans: @loans,
      diaries: @diaries,
      questions: @questions,
    })
}
