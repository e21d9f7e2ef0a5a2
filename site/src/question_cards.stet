// The library's open questions to an orchestra: whether its marks may go for one loan.
import widgets/dialog
import widgets/toasts
import ../../share/dates
import ../../share/wording { work_name }
import ../../src/answers { ShownQuestion }

pub view QuestionCards() {
  live found = Server.answers.waiting()

  if @found is some(waiting) and not waiting.is_empty() {
    <section>
      <h2>"Would you let these marks go?"</h2>
      <div class="cards">
        // A new question mustn't take over the confirmation of the one that it replaces.
        for shown in waiting key shown.question.id { <QuestionCard shown={shown}/> }
      </div>
    </section>
  }
}

view QuestionCard(shown: ShownQuestion) {
  live name = "{work_name(shown.name.title, shown.name.composer)}, set {shown.name.label}"
  live first_day = dates.day(shown.question.first_day)

  <article class="card own-marks question warning-edge" aria-label="Question about {@name}">
    <hgroup>
      <h3><a href="/works/{shown.name.work}">{shown.name.title}</a></h3>
      <p>"{shown.name.composer} · Set {shown.name.label}"</p>
    </hgroup>
    <p>
      "Another orchestra needs this set from {@first_day}. Please answer by {dates.day(shown.question.answer_by)}. If you don't, nothing changes."
    </p>
    <div class="row">
      <button
        on.click={
          is_sure = await dialog.confirm(
            "Let your marks in {@name} go?",
            detail: "Their protection will end before {@first_day}, and they'll be erased when the set is sent. You can't undo this, but if that loan falls through, you get your keep date back.",
            accept: "Let them go",
            is_destructive: true,
          )
          if is_sure {
            await Server.answers.answer(shown.set, shown.question.id, true)
            toasts.show("Thank you. The set is booked for that loan.", kind: :success)
          }
        }
      >
        "Yes, let them go"
      </button>
      <button
        on.click={
          await Server.answers.answer(shown.set, shown.question.id, false)
          toasts.show("You've said no, so nothing changes.", kind: :success)
        }
      >
        "No, keep them"
      </button>
    </div>
  </article>
}
