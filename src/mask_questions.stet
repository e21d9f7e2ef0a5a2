// What the two orchestras can see of a question, and do about it. Neither learns who the other is.
part of masked

// ## The borrower

// The last day to answer, while a set's keeper is being asked for one of the viewer's requests.
pub fn known_by(db: State, viewer: Viewer, request: Str, today: Date) -> Date? {
  asked_about(db, viewer, request, today)?.deadline_for(request, today)
}

pub fn end_question_for(edit db: State, edit tx: Tx, viewer: Viewer, request: Str, today: Date) {
  claim db.differs_only_in_questions(old db)
  claim db.only_ends_question(old db, request, calendar.day_at(old tx.now))

  found = asked_about(db, viewer, request, today) else return
  question_endings.end(edit db, edit tx, found.set, found.asked, request)
}

fn asked_about(db: State, viewer: Viewer, request: Str, today: Date) -> MaskedDiary? {
  claim if succeeds and result is some(found) { identical(found.asked, db.questions_at(found.set)) }

  loan = access.loan(db, viewer, request)
  set = try db.sets_of(loan.work).first_where(it => {
    db.questions.has(it)
      and open(db, viewer, loan.orchestra, it).deadline_for(request, today) is not none
  })

  open(db, viewer, loan.orchestra, set)
}

fn MaskedDiary.deadline_for(self, request: Str, today: Date) -> Date? {
  @asked.open_for(request, today)?.answer_by
}

// ## The keeper

// All that it learns of the request is `first_day`.
pub data OwnQuestion { id: Text, first_day: Date, answer_by: Date }

pub fn MaskedDiary.own_question(self, today: Date) -> OwnQuestion? {
  claim if result is some(shown) {
    any _, it in @asked.by_request {
      it.keeper == @orchestra
        and it.is_open(today)
        and shown == OwnQuestion { id: it.id, first_day: it.first_day, answer_by: it.answer_by }
    }
  }

  question = try @asked.open_for(try @asked.open_request(today), today)
  if question.keeper != @orchestra { return none }
  OwnQuestion { id: question.id, first_day: question.first_day, answer_by: question.answer_by }
}

// The orchestra's open question, and the request that it's for.
fn MaskedDiary.to_answer(self, id: Str, today: Date) -> (Text, Question) {
  claim if succeeds {
    @asked.by_request.get(result.0) == result.1
      and result.1.is_open(today)
      and result.1.keeper == @orchestra
      and result.1.id == id
  }

  if @own_question(today)?.id != id { fail refusals.no_such_question() }

  request = @asked.open_request(today) else never
  (request, @asked.open_for(request, today) else never)
}

pub fn MaskedDiary.refuse(self, edit db: State, edit tx: Tx, id: Str) {
  proved require identical(@asked, db.questions_at(@set))

  claim db.differs_only_in_questions(old db)
    and db.questions.differs_only_at((old db).questions, @set)
  claim if succeeds {
    questions.only_refuses(@orchestra, @asked, db.questions_at(@set), calendar.day_at(old tx.now))
  }

  today = calendar.day_at(tx.now)
  (request, question) = @to_answer(id, today)
  refused = @asked.with_question(request, Question { ..question, is_refused: true })
  db.put_questions(@set, refused)
}

// This opens the borrower's request in order to book it, and returns nothing from it.
pub fn MaskedDiary.agree(self, edit db: State, edit tx: Tx, id: Str) {
  proved require identical(@diary, db.diary_at(@set)) and identical(@asked, db.questions_at(@set))

  // It lets the marks go, books the request and ends the question, and changes nothing else.
  spec day = calendar.day_at(old tx.now)
  claim if succeeds { db.diary_at(@set).waiver is not none }
  claim if succeeds { diary.nobody_cuts_in(@diary, db.diary_at(@set)) }
  claim if succeeds and db.diary_at(@set).waiver?.loan is some(booked) {
    db.follows_yes(old db, @orchestra, @set, booked, day)
      and db.differs_only_for(old db, @set, booked)
      and questions.only_ends(@asked, db.questions_at(@set), day)
      and db.questions_at(@set).differs_only_at(@asked, booked)
  }

  today = calendar.day_at(tx.now)
  (request, question) = @to_answer(id, today)
  stored = db.loans.get(request) else panic("loans are never removed")
  loan = copy stored.read(private_rows.read_as(stored.owner)) else never
  if loan.orchestra != stored.owner { panic("a loan is sealed for its own orchestra") }
  if loan.stage is not :requested
      or loan.terms.from != question.first_day
      or @diary.marks?.orchestra != @orchestra {
    panic("a question ends when its request changes or its marks go")
  }

  wanted = Booking { orchestra: loan.orchestra, terms: loan.terms }
  agreed = @diary.let_go(request, wanted, today) catch _ {
    fail calls.invalid(
      "The set wouldn't be free even so. {@why_not_free(question.first_day, today)}"
    )
  }

  booked = Loan { ..loan, stage: :booked, set: @set }
  ledger.save_diary(edit db, edit tx, @set, @diary, agreed)
  db.put_questions(@set, @asked.without(request))
  db.put_loan(request, booked)
  news.loan_changed(db, edit tx, request, booked)
}

// The request's own obstacle would say how long it's for, or that it has a keep date. So this tries
// a stranger's loan of one day in its place.
fn MaskedDiary.why_not_free(self, first_day: Date, today: Date) -> Text {
  one_day = Booking { orchestra: ids.stranger, terms: Terms { from: first_day, until: first_day } }
  obstacle = @diary.shortened_for(first_day).obstacle_to(ids.made_up_loan, one_day, today)
    else return "It has since been booked for another loan."

  refusals.explain(obstacle)
}
