// Every set that an orchestra has marked, and whether the marks are still there.
import extra/data_table
import ../../share/dates
import ../../src/marks { ErasedMarks, MarksReport }
import ../../src/state { Cause }
import ./layout { Shell }
import ./marks_cards { MarksCards }

view MarksScreen() at "/marks" in Shell {
  live report = await Server.marks.report()

  <title>"Our marks"</title>
  <header>
    <hgroup>
      <h1>"Our marks"</h1>
      <p>"These sets still have your pencil marks in them."</p>
    </hgroup>
  </header>
  <AllMarks report={@report}/>
}

pub view AllMarks(report: MarksReport) {
  if report.surviving.is_empty() {
    <p class="empty">"There are no marked sets in the library."</p>
  } else {
    <MarksCards report={report} shown={report.surviving}/>
  }
  if not report.erased.is_empty() {
    <section>
      <h2>"Erased marks"</h2>
      <ErasedTable rows={report.erased}/>
    </section>
  }
}

view ErasedTable(rows: List<ErasedMarks>) {
  live columns = [
    data_table.column("name.title", "Work", cell_class: "wrap"),
    data_table.column("name.label", "Set"),
    data_table.column("erased_on", "Erased"),
    data_table.column("cause", "Why", sortable: false, cell_class: "wrap"),
  ]
  live table = data_table.table(rows, row => row.id, @columns)

  <data_table.Table table={@table} label="Erased marks" class="erased">
    view cell(row, field) {
      match field {
        "name.title" => <div class="two-lines">
          {row.name.title} <small>{row.name.composer}</small>
        </div>
        "erased_on" => "{dates.day(row.erased_on)}"
        "cause" => "{cause_text(row.cause)}"
        else => "{@table.cell_text(row, field)}"
      }
    }
  </data_table.Table>
  <data_table.Footer table={@table}/>
}

pub table cause_text(cause: Cause) -> Str {
  :lent_on        => "Lent again while unprotected"
  :returned_clean => "Came back with no marks"
  :cleaned        => "Cleaned while unprotected"
  :accident       => "Lost by accident"
  :mistake        => "Recorded by mistake"
}
