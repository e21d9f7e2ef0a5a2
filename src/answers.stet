// An orchestra's people answer the library's questions about their marks.
import server/backend { Now, Tx, User }
import ./access
import ./calendar
import ./marks { SetName }
import ./masked { OwnQuestion }
import ./state { State }

pub data ShownQuestion { key set: Text, name: SetName, question: OwnQuestion }

// The most urgent comes first.
export query waiting(user: User, db: State, now: Now) -> List<ShownQuestion> {
  (viewer, today) = (access.viewer(db, user), calendar.day_at(now))
  keeper = access.answering(viewer)
  db.questions.all()
    .keys()
    .filter_map(set => {
      question = try masked.open(db, viewer, keeper, set).own_question(today)
      some(ShownQuestion { set, name: SetName(db, viewer, set), question })
    })
    .sorted_by(shown => shown.question.answer_by)
}

// A question never changes, so its id says all that the answer depends on.
export mutation answer(edit db: State, edit tx: Tx, set: Text, id: Text, is_yes: Bool) {
  viewer = access.writer(db, tx)
  diary = masked.open(db, viewer, access.answering(viewer), set)
  if is_yes { diary.agree(edit db, edit tx, id) } else { diary.refuse(edit db, edit tx, id) }
}
