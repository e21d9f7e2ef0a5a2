// One orchestra, for a librarian who has it on the phone.
import ../../src/loans
import ../../src/marks
import ../../src/orchestras
import ./layout { Shell }
import ./loans_screen { LoanTable }
import ./marks_screen { AllMarks }
import ./orchestras_screen { OrchestraEditor }

view OrchestraScreen(id: Text) at "/orchestras/{id}" in Shell {
  live orchestra = await Server.orchestras.one(id)
  live report = await Server.marks.report(id)
  live their_loans = await Server.loans.list(id)
  var is_editing = false

  <title>{@orchestra.details.name}</title>
  <header>
    <hgroup><h1>{@orchestra.details.name}</h1><p>{@orchestra.details.address}</p></hgroup>
    <button class="ghost" on.click={@is_editing = true}>"Edit orchestra"</button>
  </header>
  <AllMarks report={@report}/>
  <section>
    <h2>"Their loans"</h2>
    <LoanTable rows={@their_loans} shows_orchestra={false}/>
  </section>
  if @is_editing {
    <OrchestraEditor orchestra={@orchestra} on.close={@is_editing = false}/>
  }
}
