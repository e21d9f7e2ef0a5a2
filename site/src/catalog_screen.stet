// The catalog, to search and to add to.
import editing { Draft }
import icons { Icon }
import router
import extra/data_table { DataTable }
import ../../src/account
import ../../src/catalog { WorkDetails }
import ./layout { Field, FormButtons, Modal, Shell }

view CatalogScreen() at "/catalog" in Shell {
  live is_librarian = await Server.account.is_staff()
  live works = await Server.catalog.list()
  live columns = [
    data_table.column("details.title", "Work", cell_class: "wrap"),
    data_table.column("details.composer", "Composer", filter: true),
    data_table.column("details.edition", "Edition", cell_class: "wrap"),
    data_table.column("set_count", "Sets"),
  ]
  live table = data_table.table(
    @works,
    work => work.id,
    @columns,
    default_sort: "details.composer,details.title",
  )
  var is_adding = false

  <title>"Catalog"</title>
  <header>
    <h1>"Catalog"</h1>
    if @is_librarian {
      <button class="primary" on.click={@is_adding = true}>"Add a work"</button>
    }
  </header>
  <DataTable table={@table} label="Works" empty="The catalog is empty.">
    view cell(work, field) {
      match field {
        "details.title" => <div class="row">
          <a class="row-link" href="/works/{work.id}">{work.details.title}</a>
          if work.has_own_marks {
            <span class="badge primary"><Icon name={icons.pencil_line}/>"Your marks"</span>
          }
        </div>
        else => "{@table.cell_text(work, field)}"
      }
    }
  </DataTable>
  if @is_adding { <NewWorkDialog on.close={@is_adding = false}/> }
}

view NewWorkDialog(on.close) {
  var draft = Draft<WorkDetails>.blank()

  <Modal title="New work" on.close={on.close()}>
    <form
      edits={edit @draft}
      key={1}
      on.submit={
        id = await Server.catalog.add(form)
        router.push("/works/{id}")
      }
    >
      <WorkFields work={edit @draft}/>
      <FormButtons on.cancel={on.close()}/>
    </form>
  </Modal>
}

pub view WorkFields(edit work: Draft<WorkDetails>) {
  <Field
    label="Composer"
    hint="Surname first, as in Dvořák, Antonín"
    value={edit @work.composer}
    required
  />
  <Field label="Title" value={edit @work.title} required/>
  <Field label="Edition" value={edit @work.edition}/>
  <Field
    label="Scoring"
    hint="As in 2.2.2.2 - 4.2.3.1 - timp - strings"
    value={edit @work.scoring}
  />
}
