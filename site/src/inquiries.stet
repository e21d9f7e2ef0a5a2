// How a librarian asks for marks to be let go, and sees what came of it.
import calls
import widgets/toasts
import ../../share/dates
import ../../src/asking { Asked, Candidate, Inquiry }
import ./choices { asking_too }

pub view InquirySection(inquiry: Inquiry) {
  if not inquiry.asked.is_empty() or not inquiry.candidates.is_empty() {
    <section aria-label="Ask for marks to be let go">
      <h2>"Ask for marks to be let go"</h2>
      for asked in inquiry.asked { <AskedNote asked={asked}/> }
      <ul class="choices">
        for i, candidate in inquiry.candidates {
          <li class.chosen={i == 0}>
            <div class="effect"><KeeperNote candidate={candidate}/></div>
            <div class="row">
              if i == 0 { <span class="badge primary">"Proposed"</span> }
              <AskButton candidate={candidate} class.primary={i == 0}/>
            </div>
          </li>
        }
      </ul>
    </section>
  }
}

pub view KeeperNote(candidate: Candidate) {
  live owner = candidate.owner.value

  <div class="two-lines keeper-note">
    <span>"Set {candidate.label} has the marks of {@owner.orchestra_name}"</span>
    if @owner.marks.kept_until is some(day) { <small>"Protected until {dates.day(day)}"</small> }
    if @owner.is_asking_too { <small class="danger">{asking_too}</small> }
  </div>
}

pub view AskButton(candidate: Candidate, ...button) {
  live decision = calls.deciding_on(candidate)

  <button
    on.click={
      name = copy candidate.owner.value.orchestra_name
      await Server.asking.ask(@decision.seen)
      toasts.show("{name} has been asked.", kind: :success)
    }
    ...
  >
    "Ask about set {candidate.label}"
  </button>
}

pub view AskedNote(asked: Asked) {
  live question = "Asked {asked.orchestra_name} about set {asked.label}."

  <p class="asked-note">
    match asked.standing {
      :open => {
        <span>"{@question} Open until {dates.day(asked.answer_by)}."</span>
        " "
        <button class="link" on.click={await Server.asking.withdraw(asked.set, asked.id)}>
          "Withdraw the question"
        </button>
      }
      :refused => <span class="danger">"{@question} They refused."</span>
      :unanswered => <span class="warning">
        "{@question} There was no answer by {dates.day(asked.answer_by)}."
      </span>
    }
  </p>
}
