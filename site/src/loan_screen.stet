// One loan, and what can be done about it.
import calls
import widgets/dialog
import ../../share/dates
import ../../share/wording { work_name }
import ../../src/account
import ../../src/loans { ShownLoan }
import ../../src/outlook
import ../../src/requests
import ./choices { Choices, DeclineButton }
import ./dates_dialog { DatesButton }
import ./dispatch_panels { ReturnPanel, SendPanel }
import ./layout { Shell }
import ./loans_screen { StageBadge }
import ./marks_cards { MarksInWork }
import ./outlook_panel { OutlookPanel }

view LoanScreen(id: Text) at "/loans/{id}" in Shell {
  live is_librarian = await Server.account.is_staff()
  live loan = await Server.loans.one(id)
  live stage = @loan.status.stage

  <title>"{work_name(@loan.title, @loan.composer)}, for {@loan.orchestra_name}"</title>
  <header>
    <hgroup>
      <p class="eyebrow">{@loan.composer}</p>
      <h1><a href="/works/{@loan.work}">{@loan.title}</a></h1>
      <p class="row">
        <StageBadge loan={@loan}/>
        if @is_librarian {
          <a href="/orchestras/{@loan.orchestra}">{@loan.orchestra_name}</a>
        }
      </p>
    </hgroup>
    <div class="row">
      if @stage is :requested | :booked or (@stage is :out and @is_librarian) {
        <DatesButton status={@loan.status} is_librarian={@is_librarian}/>
      }
      if @stage is :requested and @is_librarian { <DeclineButton loan={@loan}/> }
      if @stage is :requested | :booked { <CancelButton loan={@loan}/> }
    </div>
  </header>
  <LoanFacts loan={@loan}/>
  if @is_librarian {
    if @stage is :booked { <SendPanel loan={@loan}/> }
    if @stage is :out { <ReturnPanel loan={@loan}/> }
    if @stage is :requested | :booked { <Choices loan={@loan}/> }
  } else {
    <LoanOutlook id={id} is_booked={@stage is :booked}/>
    <MarksInWork work_id={@loan.work}/>
  }
}

view LoanOutlook(id: Text, is_booked: Bool) {
  live found = Server.outlook.of_loan(id)

  if @found is some(some(shown)) { <OutlookPanel shown={shown} is_booked={is_booked}/> }
}

view LoanFacts(loan: ShownLoan) {
  live wanted = loan.status.dates

  <dl class="facts">
    <div><dt>"Dates"</dt><dd>{dates.span(@wanted.from, @wanted.until)}</dd></div>
    if loan.status.stage is :requested | :booked {
      <div>
        <dt>"Keep marks until"</dt>
        <dd>{@wanted.keep_until.map(day => dates.day(day)) else "No keep date"}</dd>
      </div>
    }
    if loan.set_label is some(label) { <div><dt>"Set"</dt><dd>{label}</dd></div> }
    <div><dt>"Requested"</dt><dd>{dates.day(loan.requested_on)}</dd></div>
    if not loan.note.is_blank() {
      <div class="long"><dt>"Note"</dt><dd>{loan.note}</dd></div>
    }
    if not loan.reply.is_blank() {
      <div class="long"><dt>"The library's reply"</dt><dd>{loan.reply}</dd></div>
    }
  </dl>
}

view CancelButton(loan: ShownLoan) {
  live decision = calls.deciding_on(loan.status)

  <button
    class="ghost"
    on.click={
      is_sure = await dialog.confirm(
        "Cancel the loan of {work_name(loan.title, loan.composer)}?",
        accept: "Yes, cancel it",
        decline: "Keep it",
        is_destructive: true,
      )
      if is_sure { await Server.requests.cancel(@decision.seen) }
    }
  >
    "Cancel loan"
  </button>
}
