// The sets that a librarian can give a loan, and whose marks each would erase.
import calls
import icons { Icon }
import widgets/toasts
import ../../share/dates
import ../../src/asking
import ../../src/lending { Choice, Effect }
import ../../src/loans { ShownLoan }
import ../../src/sets
import ./inquiries { InquirySection }
import ./layout { FormButtons, Modal }
import ./timeline { Timeline }

pub const asking_too = "They have a request waiting for this work too"

pub view Choices(loan: ShownLoan) {
  live choices = Server.lending.choices(loan.status.id)
  live work_sets = Server.sets.of_work(loan.work)
  live inquiry = Server.asking.of_request(loan.status.id)

  <section>
    <h2>
      if loan.status.set is none { "Choose a set" } else { "Sets for these dates" }
    </h2>
    if @choices is some(choices) {
      if choices.is_empty() {
        <p class="empty">"The library has no sets of this work."</p>
      } else if loan.status.set is none
          and choices.all(choice => choice.effect is :unavailable(_)) {
        <p class="alert warning">
          if @inquiry is some(inquiry) and not inquiry.candidates.is_empty() {
            "No set is free. Ask for marks to be let go, change the dates, or decline the request."
          } else {
            "No set is free. Change the dates, or decline the request."
          }
        </p>
      }
      <ul class="choices">
        for i, choice in choices { <ChoiceRow choice={choice} is_best={i == 0}/> }
      </ul>
    }
  </section>
  if loan.status.stage is :requested and @inquiry is some(inquiry) {
    <InquirySection inquiry={inquiry}/>
  }
  <Timeline work_sets={@work_sets else []} wanted={loan.status.dates}/>
}

view ChoiceRow(choice: Choice, is_best: Bool) {
  live is_free = choice.effect is not :unavailable(_)
  live is_booked = choice.loan.set == choice.set
  live is_proposed = is_best and @is_free and choice.loan.set is none

  <li class.chosen={@is_proposed or @is_booked} class.muted={not @is_free}>
    <h3>"Set {choice.label}"</h3>
    <EffectLine effect={choice.effect}/>
    <div class="row">
      if @is_booked {
        <span class="badge success">"Booked"</span>
      } else if @is_free {
        if is_best { <span class="badge primary">"Proposed"</span> }

        // Booking one row changes them all, which isn't a change to warn the librarian of.
        <BookButton key={choice.loan.set else ""} choice={choice} class.primary={@is_proposed}/>
      }
    </div>
  </li>
}

pub view BookButton(choice: Choice, ...button) {
  live decision = calls.deciding_on(choice)

  <button
    on.click={
      label = copy choice.label
      await Server.lending.book(@decision.seen)
      toasts.show("Set {label} is booked.", kind: :success)
    }
    ...
  >
    if choice.loan.set is none { "Book set {choice.label}" } else { "Move to set {choice.label}" }
  </button>
}

pub view EffectLine(effect: Effect) {
  <div class="effect {effect.name}">
    match effect {
      :own(_) => {
        <Icon name={icons.pencil_line}/>
        <div class="two-lines">
          <strong>"Their own marks"</strong><small>"Nothing is erased"</small>
        </div>
      }
      :own_to_come(made_on) => {
        <Icon name={icons.pencil_line}/>
        <div class="two-lines">
          <strong>"Their own set"</strong>
          <small>"With whatever they mark by {dates.day(made_on)}"</small>
        </div>
      }
      :clean => {
        <Icon name={icons.sparkles}/>
        <div class="two-lines">
          <strong>"Clean parts"</strong><small>"Nothing is erased"</small>
        </div>
      }
      :erases(victim) => {
        owner = victim.owner.value
        <Icon name={icons.eraser}/>
        <div class="two-lines">
          <strong>"Erases the marks of {owner.orchestra_name}"</strong>
          <small>"Unprotected after {dates.day(victim.unprotected_after)}"</small>
          if owner.is_asking_too {
            <small class="danger">{asking_too}</small>
          }
        </div>
      }
      :unavailable(reason) => {
        <Icon name={icons.lock}/>
        <div class="two-lines"><strong>"Not free"</strong><small>{reason}</small></div>
      }
    }
  </div>
}

pub view DeclineButton(loan: ShownLoan) {
  live decision = calls.deciding_on(loan.status)
  var is_open = false

  <button class="ghost" on.click={@is_open = true}>"Decline"</button>
  if @is_open {
    <Modal title="Decline this request?" on.close={@is_open = false}>
      <form on.submit={await Server.lending.decline(@decision.seen, form)}>
        <label>
          "Reply"
          <textarea name="reply"></textarea>
        </label>
        <small class="muted">
          "{loan.orchestra_name} will read this, so don't name another orchestra."
        </small>
        <FormButtons accept="Decline the request" on.cancel={@is_open = false}/>
      </form>
    </Modal>
  }
}
