// An orchestra's first screen: its open loans, and the marks that it could lose.
import ../../src/loans { ShownLoan }
import ../../src/marks { MarksReport, OwnMarks }
import ../../src/outlook
import ./desk_screen { DueNote, LoanHeading, Tray }
import ./loans_screen { StageBadge }
import ./marks_cards { MarksCards, is_at_risk }
import ./outlook_panel { OutlookLine, TryingNote }
import ./question_cards { QuestionCards }

pub view OverviewScreen(orchestra: Text) {
  live all_loans = Server.loans.list()
  live found = Server.marks.report()

  <title>{orchestra}</title>
  <header>
    <h1>{orchestra}</h1>
    <a class="button primary" href="/catalog">"Request a work"</a>
  </header>
  if @all_loans is some(all_loans) and @found is some(report) {
    open = all_loans.filter(loan => loan.status.stage is :requested | :booked | :out)
    at_risk = report.surviving.filter(own => is_at_risk(own, report.today))
    <dl class="stats">
      <div><dt>"Open loans"</dt><dd>{open.size}</dd></div>
      <div><dt>"Sets with your marks"</dt><dd>{report.surviving.size}</dd></div>
      <div><dt>"At risk"</dt><dd class.warning={not at_risk.is_empty()}>{at_risk.size}</dd></div>
    </dl>
    <QuestionCards/>
    <Tray
      title="Open loans"
      empty="You have no requests or loans at the moment."
      is_empty={open.is_empty()}
    >
      for loan in open.sorted_by(loan => loan.status.dates.from) key loan.status.id {
        <LoanRow loan={loan}/>
      }
    </Tray>
    if not at_risk.is_empty() {
      <section>
        <h2>"Marks at risk"</h2>
        <RiskGroup
          advice="If you'll play one of these again, set a later keep date."
          report={report}
          shown={at_risk.filter(own => own.survival.erased_on is none)}
        />
        <RiskGroup
          advice="No keep date can save these, since their sets are booked for other orchestras."
          report={report}
          shown={at_risk.filter(own => own.survival.erased_on is not none)}
        />
      </section>
    }
  }
}

view RiskGroup(advice: Str, report: MarksReport, shown: List<OwnMarks>) {
  if not shown.is_empty() {
    <div class="stack risk-group">
      <p class="muted">{advice}</p>
      <MarksCards report={report} shown={shown}/>
    </div>
  }
}

view LoanRow(loan: ShownLoan) {
  <li>
    <LoanHeading loan={loan} shows_orchestra={false}/>
    <div>
      if loan.status.stage is :out { <DueNote loan={loan}/> } else { <Expected loan={loan}/> }
    </div>
    <div><StageBadge loan={loan}/></div>
  </li>
}

view Expected(loan: ShownLoan) {
  live found = Server.outlook.of_loan(loan.status.id)

  match @found {
    some(some(shown)) => <OutlookLine
      prospect={shown.prospect}
      is_booked={loan.status.stage is :booked}
    >
      <TryingNote known_by={shown.known_by}/>
    </OutlookLine>
    some(none) => <p class="muted">"These dates have passed."</p>
    none => {}
  }
}
