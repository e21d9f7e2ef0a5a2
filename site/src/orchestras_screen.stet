// The librarians' list of orchestras.
import editing { Draft }
import extra/data_table { DataTable }
import ../../src/orchestras { ListedOrchestra, OrchestraDetails }
import ./layout { Field, FormButtons, Modal, Shell }

view OrchestrasScreen() at "/orchestras" in Shell {
  live customers = await Server.orchestras.list()
  live columns = [
    data_table.column("details.name", "Orchestra", cell_class: "wrap"),
    data_table.column("details.address", "Delivery address", cell_class: "wrap"),
  ]
  live table = data_table.table(@customers, orchestra => orchestra.id, @columns)
  var is_adding = false

  <title>"Orchestras"</title>
  <header>
    <h1>"Orchestras"</h1>
    <button class="primary" on.click={@is_adding = true}>"Add an orchestra"</button>
  </header>
  <DataTable table={@table} label="Orchestras" empty="No orchestras have been added.">
    view cell(orchestra, field) {
      match field {
        "details.name" => <a class="row-link" href="/orchestras/{orchestra.id}">
          {orchestra.details.name}
        </a>
        else => "{@table.cell_text(orchestra, field)}"
      }
    }
  </DataTable>
  if @is_adding { <NewOrchestraDialog on.close={@is_adding = false}/> }
}

view NewOrchestraDialog(on.close) {
  var draft = Draft<OrchestraDetails>.blank()

  <Modal title="New orchestra" on.close={on.close()}>
    <form
      edits={edit @draft}
      key={1}
      on.submit={
        _ = await Server.orchestras.add(form)
        on.close()
      }
    >
      <OrchestraFields orchestra={edit @draft}/>
      <FormButtons on.cancel={on.close()}/>
    </form>
  </Modal>
}

pub view OrchestraEditor(orchestra: ListedOrchestra, on.close) {
  var draft = Draft.of(orchestra.details)

  <Modal title="Edit the orchestra" on.close={on.close()}>
    <form
      edits={edit @draft}
      key={orchestra.id}
      on.submit={
        await Server.orchestras.update(orchestra.id, form)
        on.close()
      }
    >
      <OrchestraFields orchestra={edit @draft}/>
      <FormButtons on.cancel={on.close()}/>
    </form>
  </Modal>
}

view OrchestraFields(edit orchestra: Draft<OrchestraDetails>) {
  <Field label="Name" value={edit @orchestra.name} required/>
  <Field label="Delivery address" value={edit @orchestra.address}/>
}
