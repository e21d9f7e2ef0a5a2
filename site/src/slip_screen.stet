// A loan's packing slip, on a page of its own so that nothing else is printed with it.
import icons { Icon }
import time { Date }
import ../../share/dates
import ../../src/slips { Pencil, Slip }
import ./layout { Layout }

view SlipScreen(id: Text) at "/loans/{id}/slip" in Layout {
  live found = await Server.slips.of_loan(id)

  task live { await Server.follow_changes() }

  <title>"Packing slip"</title>
  <main class="slip-screen">
    <nav class="row">
      <a href="/loans/{id}">"Back to the loan"</a>
      if @found is not none {
        <button class="primary end" on.click={Window.print()}>
          <Icon name={icons.printer}/>"Print"
        </button>
      }
    </nav>
    if @found is some(slip) {
      <Sheet slip={slip}/>
    } else {
      <p class="empty">
        "A loan only has a packing slip while its set could be sent today, or is out."
      </p>
    }
  </main>
}

view Sheet(slip: Slip) {
  <article class="slip light">
    <h1>"Packing slip"</h1>
    <dl>
      <Entry heading="Orchestra" text={slip.orchestra_name}/>
      <Entry heading="Address" text={slip.address}/>
    </dl>
    <dl>
      <Entry heading="Composer" text={slip.composer}/>
      <Entry heading="Title" text={slip.title}/>
      <Entry heading="Edition" text={slip.edition}/>
      <Entry heading="Set" text={slip.set_label}/>
      <Entry heading="Contents" text={slip.contents}/>
    </dl>
    <dl>
      <Entry heading="Due back" text={dates.day(slip.due_back)} class="due-back"/>
      <Entry heading="Keep date" text={protection(slip.protected_until)}/>
      if slip.pencil is some(pencil) { <Entry heading="Pencil marks" text={describe(pencil)}/> }
    </dl>
  </article>
}

view Entry(heading: Str, text: Str, ...dd) {
  if not text.is_blank() {
    <dt>{heading}</dt>
    <dd ...>{text}</dd>
  }
}

fn protection(last_day: Date?) -> Text {
  day = last_day else return "Your marks aren't protected."
  "Your marks are protected until {dates.day(day)}."
}

table describe(pencil: Pencil) -> Text {
  :clean               => "The parts are clean."
  :left_in(made_on)    => "The parts have your own marks from {month_of(made_on)}. We've left them in."
  :rubbed_out(made_on) => "The parts had another orchestra's marks from {month_of(made_on)}. We've rubbed them out."
}

fn month_of(day: Date) -> Text { "{dates.month(day)} {day.year}" }
