// Changing a loan's dates. Which of them can still change depends on its stage and on who is
// asking.
import editing { Draft }
import ../../src/loans { Status }
import ../../src/requests
import ./layout { Field, FormButtons, Modal }
import ./request_form { DayFields, KeepField }

pub view DatesButton(status: Status, is_librarian: Bool) {
  live title = match status.stage {
    :out => "Change the due date"
    :booked if not is_librarian => "Change the keep date"
    else => "Change the dates"
  }

  var is_open = false

  <button class="ghost" on.click={@is_open = true}>{@title}</button>
  if @is_open {
    <Modal title={@title} on.close={@is_open = false}>
      <DatesForm status={status} is_librarian={is_librarian} on.close={@is_open = false}/>
    </Modal>
  }
}

view DatesForm(status: Status, is_librarian: Bool, on.close) {
  var draft = Draft.of(status.dates)

  <form
    edits={edit @draft}
    key={status.id}
    on.submit={
      await Server.requests.change_dates(status.id, form)
      on.close()
    }
  >
    if status.stage is :out {
      <Field label="Last day" type="date" value={edit @draft.until} required/>
    } else {
      if status.stage is :requested or is_librarian { <DayFields dates={edit @draft}/> }
      <KeepField dates={edit @draft}/>
    }
    <FormButtons on.cancel={on.close()}/>
  </form>
}
