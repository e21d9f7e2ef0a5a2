// Sending a set and taking it back.
import calls
import widgets/dialog
import widgets/toasts
import ../../share/dates
import ../../share/wording { work_name }
import ../../src/dispatch { Parcel }
import ../../src/loans { ShownLoan }
import ./choices { asking_too }
import ./layout { FormButtons, Modal }

pub view SendPanel(loan: ShownLoan) {
  live found = Server.dispatch.parcel(loan.status.id)

  if @found is some(some(parcel)) {
    <div class="card next-step">
      <div class="two-lines">
        <h2>"Send set {loan.set_label else ""} by {dates.day(loan.status.dates.from)}"</h2>
        if not loan.address.is_blank() { <small>"To {loan.address}"</small> }
        <ParcelNote parcel={parcel}/>
      </div>
      <div class="row">
        if parcel.problem is none { <SlipLink loan={loan}/> }
        <SendButton loan={loan} parcel={parcel} class="primary"/>
      </div>
    </div>
  }
}

view SlipLink(loan: ShownLoan) {
  <a class="button" href="/loans/{loan.status.id}/slip">"Packing slip"</a>
}

pub view ParcelNote(parcel: Parcel) {
  if parcel.problem is some(problem) {
    <p class="parcel-note danger">"Not yet. {problem}"</p>
  } else if parcel.erases?.owner.value is some(owner) {
    <p class="parcel-note warning">"Sending it erases the marks of {owner.orchestra_name}."</p>
    if owner.is_asking_too { <p class="parcel-note danger">"{asking_too}."</p> }
  } else {
    <p class="parcel-note">"Send it as it is. Don't rub anything out."</p>
  }
}

pub view SendButton(loan: ShownLoan, parcel: Parcel, ...button) {
  live decision = calls.deciding_on(parcel)

  <button
    disabled={parcel.problem is not none}
    on.click={
      edition = if loan.edition.is_blank() { "" } else { "Edition: {loan.edition}. " }
      is_sure = await dialog.confirm(
        "Send {work_name(loan.title, loan.composer)} to {loan.orchestra_name}?",
        detail: "{edition}{consequence(parcel)}",
        accept: if parcel.erases is none { "Send it" } else { "Erase and send" },
        is_destructive: parcel.erases is not none,
      )
      if is_sure {
        await Server.dispatch.send(@decision.seen)
        toasts.show("The set is on loan.", kind: :success)
      }
    }
    ...
  >
    "Send"
  </button>
}

// The parts are rubbed out only after this is recorded, since until then their protection can still
// be renewed.
fn consequence(parcel: Parcel) -> Text {
  erasing = match parcel.erases?.owner.value {
    some(owner) => {
      asking = if owner.is_asking_too { " {asking_too}." } else { "" }
      "Once you've confirmed, rub out the marks of {owner.orchestra_name}, who will be told.{asking} This can't be undone."
    }
    none => "Nobody's marks are erased."
  }

  if parcel.days_early <= 0 { return erasing }
  "{erasing} The loan will start today, {parcel.days_early.with_noun("day", "days")} early."
}

pub view ReturnPanel(loan: ShownLoan) {
  <div class="card next-step">
    <h2 class.danger={loan.is_overdue}>
      if loan.is_overdue { "Was due back " } else { "Due back " }
      "{dates.day(loan.status.dates.until)}"
    </h2>
    <div class="row"><SlipLink loan={loan}/><ReturnButton loan={loan} class="primary"/></div>
  </div>
}

pub view ReturnButton(loan: ShownLoan, ...button) {
  live decision = calls.deciding_on(loan.status)
  var is_open = false
  var is_marked = true

  <button on.click={@is_open = true} ...>"Take back"</button>
  if @is_open {
    <Modal title="What's in the parts?" on.close={@is_open = false}>
      <form
        on.submit={
          await Server.dispatch.take_back(@decision.seen, @is_marked)
          toasts.show("The set is back on the shelf.", kind: :success)
        }
      >
        <fieldset aria-label="What you found">
          <label>
            <input type="radio" name="finding" checked={@is_marked} on.change={@is_marked = true}/>
            "The marks of {loan.orchestra_name}"
          </label>
          <label>
            <input
              type="radio"
              name="finding"
              checked={not @is_marked}
              on.change={@is_marked = false}
            />
            "No marks, so any protection ends"
          </label>
        </fieldset>
        <FormButtons accept="Record the return" on.cancel={@is_open = false}/>
      </form>
    </Modal>
  }
}
