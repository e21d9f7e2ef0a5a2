// Ending a question that has been withdrawn or overtaken, and telling its keeper.
import server/backend { Tx }
import ./access { Viewer }
import ./calendar
import ./news
import ./questions { Questions }
import ./state { State }

// This does nothing unless the request has an open question about the set.
pub fn end(edit db: State, edit tx: Tx, set_id: Str, asked: Questions, request: Str) {
  proved require identical(asked, db.questions_at(set_id))

  claim db.differs_only_in_questions(old db)
  claim db.only_ends_question(old db, request, calendar.day_at(old tx.now))

  question = asked.open_for(request, calendar.day_at(tx.now)) else return
  db.put_questions(set_id, asked.without(request))
  news.question_ended(db, edit tx, question.keeper, set_id)
}

// Ends the set's open question, whichever request it's for.
pub fn end_for_set(edit db: State, edit tx: Tx, librarian: Viewer, set_id: Str) {
  claim db.differs_only_in_questions(old db)

  asked = access.questions(db, librarian, set_id)
  if asked.open_request(calendar.day_at(tx.now)) is some(request) {
    end(edit db, edit tx, set_id, asked, request)
  }
}
