// Asking for a work. A librarian uses the same form to record a loan for an orchestra.
import editing { Draft }
import router
import ../../src/loans { Dates }
import ../../src/outlook
import ../../src/requests { Request }
import ./layout { Field }
import ./orchestra_fields { OrchestraField }
import ./outlook_panel { OutlookPanel }

pub view RequestForm(work_id: Text, is_librarian: Bool, children: view()) {
  var draft = Draft<Request>.blank()

  <form
    edits={edit @draft}
    key={work_id}
    on.submit={
      id = await Server.requests.add(work_id, form)
      router.push("/loans/{id}")
    }
  >
    if is_librarian { <OrchestraField orchestra={edit @draft.orchestra}/> }
    <DayFields dates={edit @draft.dates}/>
    <KeepField dates={edit @draft.dates}/>
    if not is_librarian {
      <Preview work_id={work_id} typed={@draft.dates.value()}/>
    }
    <label>
      if is_librarian { "Note" } else { "Note for the library" }
      <textarea value={edit @draft.note} placeholder="Concert, conductor, string desks"></textarea>
    </label>
    if is_librarian {
      <small class="muted">"The orchestra will read this, so don't name another."</small>
    }
    children()
  </form>
}

view Preview(work_id: Text, typed: Dates?) {
  live found = Server.outlook.preview(work_id, typed)

  if @found is some(some(shown)) { <OutlookPanel shown={shown}/> }
}

pub view DayFields(edit dates: Draft<Dates>) {
  <div class="pair">
    <Field label="First day" type="date" value={edit @dates.from} required/>
    <Field label="Last day" type="date" value={edit @dates.until} required/>
  </div>
}

pub view KeepField(edit dates: Draft<Dates>) {
  <Field
    label="Keep the marks until"
    hint="Until then, nobody else is lent the set. Leave it empty if the marks needn't be kept."
    type="date"
    value={edit @dates.keep_until}
  />
}
