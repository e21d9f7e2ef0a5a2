// A librarian's first screen: requests to answer, sets to send, and sets to expect back.
import ../../share/dates
import ../../src/calendar
import ../../src/desk { BookedLoan, Desk, WaitingRequest }
import ../../src/loans { ShownLoan }
import ./choices { BookButton, EffectLine }
import ./dispatch_panels { ParcelNote, ReturnButton, SendButton }
import ./inquiries { AskButton, AskedNote, KeeperNote }

// A booking that starts more days off than this isn't due to be sent yet.
const days_to_send = 30

fn is_due(booked: BookedLoan) -> Bool { booked.parcel.days_early <= days_to_send }

pub view DeskScreen() {
  live found = Server.desk.overview()

  <title>"Desk"</title>
  <header>
    <h1>"Desk"</h1>
    <a class="button" href="/catalog">"Record a loan"</a>
  </header>
  if @found is some(work) {
    (due, later) = (work.booked.filter(is_due), work.booked.filter(booked => not is_due(booked)))
    <Figures work={work}/>
    if work.newcomer_count > 0 {
      <p class="alert primary">
        <a href="/people">
          "{work.newcomer_count.with_noun("newcomer is", "newcomers are")} waiting to be linked to an orchestra."
        </a>
      </p>
    }
    <Tray title="Requests" empty="No requests are waiting." is_empty={work.requests.is_empty()}>
      for request in work.requests key request.loan.status.id { <RequestRow request={request}/> }
    </Tray>
    <Tray
      title="To send"
      empty="Nothing is due in the next {days_to_send} days."
      is_empty={due.is_empty()}
    >
      for booked in due key booked.loan.status.id { <BookedRow booked={booked}/> }
    </Tray>
    <Tray title="On loan" empty="Every set is on the shelf." is_empty={work.out.is_empty()}>
      for loan in work.out key loan.status.id { <OutRow loan={loan}/> }
    </Tray>
    if not later.is_empty() {
      <Tray title="Booked for later" empty="" is_empty={false}>
        for booked in later key booked.loan.status.id { <BookedRow booked={booked}/> }
      </Tray>
    }
  }
}

view Figures(work: Desk) {
  live overdue = work.out.count(loan => loan.is_overdue)

  <dl class="stats">
    <div><dt>"Requests"</dt><dd>{work.requests.size}</dd></div>
    <div><dt>"To send"</dt><dd>{work.booked.count(is_due)}</dd></div>
    <div><dt>"On loan"</dt><dd>{work.out.size}</dd></div>
    <div><dt>"Overdue"</dt><dd class.danger={@overdue > 0}>{@overdue}</dd></div>
  </dl>
}

pub view Tray(title: Str, empty: Str, is_empty: Bool, children: view()) {
  <section aria-label={title}>
    <h2>{title}</h2>
    if is_empty { <p class="muted">{empty}</p> } else { <ul class="tray">children()</ul> }
  </section>
}

// A loan's work, with its dates under it.
pub view LoanHeading(loan: ShownLoan, shows_orchestra: Bool) {
  live days = dates.span(loan.status.dates.from, loan.status.dates.until)

  <div class="two-lines loan-heading">
    <a href="/loans/{loan.status.id}">{loan.title}</a>
    if shows_orchestra {
      <span>{loan.composer}</span>
      <small>"{loan.orchestra_name} · {@days}"</small>
    } else {
      <small>"{loan.composer} · {@days}"</small>
    }
  </div>
}

view RequestRow(request: WaitingRequest) {
  live loan = request.loan

  <li>
    <LoanHeading loan={@loan} shows_orchestra={true}/>
    <div class="request-notes">
      <EffectLine
        effect={request.proposal?.effect else :unavailable("No set can be had for these dates.")}
      />
      for asked in request.asked { <AskedNote asked={asked}/> }
      if request.to_ask is some(candidate) { <KeeperNote candidate={candidate}/> }
    </div>
    if request.proposal is some(choice) {
      <BookButton choice={choice}/>
    } else {
      <div class="request-actions">
        if request.to_ask is some(candidate) { <AskButton candidate={candidate}/> }
        <a class="button" href="/loans/{@loan.status.id}">"See why"</a>
      </div>
    }
  </li>
}

view BookedRow(booked: BookedLoan) {
  <li>
    <LoanHeading loan={booked.loan} shows_orchestra={true}/>
    <div class="two-lines">
      <strong>"Set {booked.loan.set_label else ""}"</strong>
      <ParcelNote parcel={booked.parcel}/>
    </div>
    <SendButton loan={booked.loan} parcel={booked.parcel}/>
  </li>
}

view OutRow(loan: ShownLoan) {
  <li>
    <LoanHeading loan={loan} shows_orchestra={true}/>
    <div class="two-lines">
      <strong>"Set {loan.set_label else ""}"</strong>
      <DueNote loan={loan}/>
    </div>
    <ReturnButton loan={loan}/>
  </li>
}

pub view DueNote(loan: ShownLoan) {
  live today = Server.calendar.today()

  if @today is some(today) {
    <p class="due" class.danger={loan.is_overdue}>
      {due_text(dates.days_between(today, loan.status.dates.until))}
    </p>
  }
}

fn due_text(days_left: Int) -> Text {
  if days_left == 0 { return "Due back today" }
  days = days_left.abs().with_noun("day", "days")
  if days_left < 0 { "{days} overdue" } else { "Due back in {days}" }
}
