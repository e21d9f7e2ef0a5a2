// One work in the catalog.
import editing { Draft }
import ../../share/wording { work_name }
import ../../src/account
import ../../src/catalog { WorkDetails }
import ../../src/sets
import ./catalog_screen { WorkFields }
import ./layout { FormButtons, Modal, Shell }
import ./marks_cards { MarksInWork }
import ./request_form { RequestForm }
import ./set_cards { SetCards }
import ./timeline { Timeline }

view WorkScreen(id: Text) at "/works/{id}" in Shell {
  live is_librarian = await Server.account.is_staff()
  live work = await Server.catalog.one(id)
  live name = work_name(@work.title, @work.composer)
  live small_print = [@work.edition, @work.scoring].filter(text => not text.is_blank())
  var is_editing = false
  var is_lending = false

  <title>{@name}</title>
  <header>
    <hgroup>
      <p class="eyebrow">{@work.composer}</p>
      <h1>{@work.title}</h1>
      <p>{@small_print.join(" · ")}</p>
    </hgroup>
    if @is_librarian {
      <div class="row">
        <button class="ghost" on.click={@is_editing = true}>"Edit work"</button>
        <button class="primary" on.click={@is_lending = true}>"Record a loan"</button>
      </div>
    }
  </header>
  if @is_librarian { <Stock work_id={id}/> } else { <Borrowing work_id={id}/> }
  if @is_lending {
    <Modal title="New loan of {@name}" on.close={@is_lending = false}>
      <RequestForm work_id={id} is_librarian={true}>
        <FormButtons accept="Find a set" on.cancel={@is_lending = false}/>
      </RequestForm>
    </Modal>
  }
  if @is_editing {
    <WorkEditor id={id} work={@work} on.close={@is_editing = false}/>
  }
}

view Borrowing(work_id: Text) {
  <div class="halves">
    <div class="card stack">
      <h2>"Request this work"</h2>
      <RequestForm work_id={work_id} is_librarian={false}>
        <button class="primary">"Send the request"</button>
      </RequestForm>
    </div>
    <MarksInWork work_id={work_id}/>
  </div>
}

view Stock(work_id: Text) {
  live work_sets = Server.sets.of_work(work_id)

  if @work_sets is some(work_sets) {
    <SetCards work_id={work_id} work_sets={work_sets}/>
    <Timeline work_sets={work_sets}/>
  }
}

view WorkEditor(id: Text, work: WorkDetails, on.close) {
  var draft = Draft.of(work)

  <Modal title="Edit the work" on.close={on.close()}>
    <form
      edits={edit @draft}
      key={id}
      on.submit={
        await Server.catalog.update(id, form)
        on.close()
      }
    >
      <WorkFields work={edit @draft}/>
      <FormButtons on.cancel={on.close()}/>
    </form>
  </Modal>
}
