// What the two orchestras can see of a question, and do about it. Neither learns who the other is.
part of masked

// ## The borrower

// The last day to answer, while a set's keeper is being asked for one of the viewer's requests.
pub fn known_by(db: State, viewer: Viewer, request: Str, today: Date) -> Date? {
  asked_about(db, viewer, request, today)?.deadline_for(request, today)
}

pub fn end_question_for(edit db: State, edit tx: Tx, viewer: Viewer, request: Str, today: Date) {
  found = asked_about(db, viewer, request, today) else return
  ledger.end_question(edit db, edit tx, found.set, found.asked, request)
}

fn asked_about(db: State, viewer: Viewer, request: Str, today: Date) -> MaskedDiary? {
  loan = access.loan(db, viewer, request)
  set = try db.sets_of(loan.work).first_where(it => {
    db.questions.has(it)
      and open(db, viewer, loan.orchestra, it).deadline_for(request, today) is not none
  })

  open(db, viewer, loan.orchestra, set)
}

fn MaskedDiary.deadline_for(self, request: Str, today: Date) -> Date? {
  @asked.open_for(request, today)?.answer_by
}
