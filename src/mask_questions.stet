// What the two orchestras can see of a question, and do about it. Neither learns who the other is.
part of masked

// ## The borrower

// The last day to answer, while a set's keeper is being asked for one of the viewer's requests.
pub fn known_by(db: State, viewer: Viewer, request: Str, today: Date) -> Date? {
  asked_about(db, viewer, request, today)?.deadline_for(request, today)
}

pub fn end_question_for(edit db: State, edit tx: Tx, viewer: Viewer, request: Str, today: Date) {
  found = asked_about(db, viewer, request, today) else return
  ledger.end_question(edit db, edit tx, found.set, found.asked, request)
}

fn asked_about(db: State, viewer: Viewer, request: Str, today: Date) -> MaskedDiary? {
  loan = access.loan(db, viewer, request)
  set = try db.sets_of(loan.work).first_where(it => {
    db.questions.has(it)
      and open(db, viewer, loan.orchestra, it).deadline_for(request, today) is not none
  })

  open(db, viewer, loan.orchestra, set)
}

fn MaskedDiary.deadline_for(self, request: Str, today: Date) -> Date? {
  @asked.open_for(request, today)?.answer_by
}

// ## The keeper

// All that it learns of the request is `first_day`.
pub data OwnQuestion { id: Text, first_day: Date, answer_by: Date }

pub fn MaskedDiary.own_question(self, today: Date) -> OwnQuestion? {
  question = try @asked.open_for(try @asked.open_request(today), today)
  if question.keeper != @orchestra { return none }
  OwnQuestion { id: question.id, first_day: question.first_day, answer_by: question.answer_by }
}

// The orchestra's open question, and the request that it's for.
fn MaskedDiary.to_answer(self, id: Str, today: Date) -> (Text, Question) {
  if @own_question(today)?.id != id { fail ledger.no_such_question() }

  request = @asked.open_request(today) else never
  (request, @asked.open_for(request, today) else never)
}

pub fn MaskedDiary.refuse(self, edit db: State, edit tx: Tx, id: Str) {
  proved require identical(@asked, db.questions_at(@set))

  (request, question) = @to_answer(id, calendar.day_at(tx.now))
  db.put_questions(@set, @asked.with_question(request, Question { ..question, is_refused: true }))
}

// This opens the borrower's request in order to book it, and returns nothing from it.
pub fn MaskedDiary.agree(self, edit db: State, edit tx: Tx, id: Str) {
  proved require identical(@diary, db.diary_at(@set)) and identical(@asked, db.questions_at(@set))

  today = calendar.day_at(tx.now)
  (request, question) = @to_answer(id, today)
  stored = db.loans.get(request) else panic("loans are never removed")
  loan = copy stored.read(private_rows.read_as(stored.owner)) else never
  if loan.orchestra != stored.owner { panic("a loan is sealed for its own orchestra") }
  if loan.stage is not :requested or loan.terms.from != question.first_day or @diary.marks?.orchestra != @orchestra {
    panic("a question ends when its request changes or its marks go")
  }

  wanted = Booking { orchestra: loan.orchestra, terms: loan.terms }
  agreed = @diary.let_go(request, wanted, today) catch _ {
    fail calls.invalid("The set wouldn't be free even so. {@why_not_free(question.first_day, today)}")
  }

  booked = Loan { ..loan, stage: :booked, set: @set }
  ledger.save_diary(edit db, edit tx, @set, @diary, agreed)
  db.put_questions(@set, @asked.without(request))
  db.put_loan(request, booked)
  news.loan_changed(db, edit tx, request, booked)
}

// The request's own obstacle would say how long it's for, or that it has a keep date. So this tries
// a stranger's loan of one day in its place.
fn MaskedDiary.why_not_free(self, first_day: Date, today: Date) -> Text {
  one_day = Booking { orchestra: "", terms: Terms { from: first_day, until: first_day } }
  obstacle = @diary.shortened_for(first_day).obstacle_to("", one_day, today)
    else return "It has since been booked for another loan."

  ledger.explain(obstacle)
}
