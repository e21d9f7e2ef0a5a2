// One work in the catalog.
import editing { Draft }
import widgets/dialog
import ../../src/account
import ../../src/catalog { WorkDetails }
import ./catalog_screen { WorkFields }
import ./layout { FormButtons, Shell }

view WorkScreen(id: Text) at "/works/{id}" in Shell {
  live is_librarian = await Server.account.is_staff()
  live work = await Server.catalog.one(id)
  live small_print = [@work.edition, @work.scoring].filter(text => not text.is_blank())
  var is_editing = false

  <title>{@work.title}</title>
  <header>
    <hgroup>
      <p class="eyebrow">{@work.composer}</p>
      <h1>{@work.title}</h1>
      <p>{@small_print.join(" · ")}</p>
    </hgroup>
    if @is_librarian {
      <button class="ghost" on.click={@is_editing = true}>"Edit work"</button>
    }
  </header>
  if @is_editing {
    <WorkEditor id={id} work={@work} on.close={@is_editing = false}/>
  }
}

view WorkEditor(id: Text, work: WorkDetails, on.close) {
  var draft = Draft.of(work)

  <dialog.Dialog aria-label="Edit the work" on.close={on.close()}>
    <h2>"Edit the work"</h2>
    <form
      edits={edit @draft}
      key={id}
      on.submit={
        await Server.catalog.update(id, form)
        on.close()
      }
    >
      <WorkFields work={edit @draft}/>
      <FormButtons on.cancel={on.close()}/>
    </form>
  </dialog.Dialog>
}
