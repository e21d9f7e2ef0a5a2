// Every loan that this person may see.
import extra/data_table { DataTable }
import ../../share/dates
import ../../src/account
import ../../src/loans { ShownLoan }
import ../../src/state { Stage }
import ./layout { Shell }

pub table stage_title(stage: Stage) -> Str {
  :requested => "Requested"
  :booked    => "Booked"
  :out       => "On loan"
  :returned  => "Returned"
  :declined  => "Declined"
  :canceled  => "Canceled"
}

pub view StageBadge(loan: ShownLoan) {
  live stage = loan.status.stage

  <span
    class="badge"
    class.warning={@stage is :requested}
    class.success={@stage is :booked}
    class.primary={@stage is :out and not loan.is_overdue}
    class.danger={loan.is_overdue}
  >
    if loan.is_overdue { "Overdue" } else { {stage_title(@stage)} }
  </span>
}

view LoansScreen() at "/loans" in Shell {
  live is_librarian = await Server.account.is_staff()
  live all_loans = await Server.loans.list()

  <title>"Loans"</title>
  <header>
    <h1>"Loans"</h1>
    <a class="button primary" href="/catalog">
      if @is_librarian { "Record a loan" } else { "Request a work" }
    </a>
  </header>
  <LoanTable rows={@all_loans} shows_orchestra={@is_librarian}/>
}

pub view LoanTable(rows: List<ShownLoan>, shows_orchestra: Bool) {
  live stages =
    Stage.all.map(it => data_table.FilterOption { value: it.name, label: stage_title(it) })
  live columns = [
    data_table.column("title", "Work", cell_class: "wrap", also_shows: ["composer"]),
    data_table.column("orchestra_name", "Orchestra", filter: true, cell_class: "wrap"),
    data_table.column("status.dates.from", "Dates"),
    data_table.column("set_label", "Set"),
    data_table.column("status.stage", "Stage", options: @stages),
  ].filter(column => shows_orchestra or column.field != "orchestra_name")
  live table =
    data_table.table(rows, loan => loan.status.id, @columns, default_sort: "-status.dates.from")

  <DataTable table={@table} label="Loans" empty="There are no loans yet.">
    view cell(loan, field) {
      match field {
        "title" => <div class="two-lines">
          <a class="row-link" href="/loans/{loan.status.id}">{loan.title}</a>
          <small>{loan.composer}</small>
        </div>
        "status.dates.from" => "{dates.span(loan.status.dates.from, loan.status.dates.until)}"
        "status.stage" => <StageBadge loan={loan}/>
        else => "{@table.cell_text(loan, field)}"
      }
    }
  </DataTable>
}
