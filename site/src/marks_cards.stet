// An orchestra's marks that survive, and how safe they are.
import editing { Draft }
import icons { Icon }
import time { Date }
import ../../share/dates
import ../../share/wording { may_go_sooner, work_name }
import ../../src/marks { Keep, MarksReport, OwnMarks }
import ../../src/masked { Survival }
import ./layout { Field, FormButtons, Modal }

table Safety | title: Str         | tone: Literal {
  with_you   | "On loan"          | "primary"
  protected  | "Protected"        | "success"
  held       | "Held"             | "success"
  ending     | "Ending soon"      | "warning"
  exposed    | "Not protected"    | "warning"
  let_go     | "Let go"           | "danger"
  doomed     | "Due to be erased" | "danger"
}

fn safety(survival: Survival, today: Date) -> Safety {
  if survival.is_with_them { return :with_you }
  if survival.held_for is not none { return :held }
  if survival.returns_to is not none { return :let_go }
  if survival.kept_until is some(last_day) and today <= last_day {
    is_soon = dates.days_between(today, last_day) <= dates.days_of_notice
    return if is_soon { :ending } else { :protected }
  }

  if survival.erased_on is none { :exposed } else { :doomed }
}

pub fn is_at_risk(own: OwnMarks, today: Date) -> Bool {
  safety(own.survival, today) is :ending | :exposed | :let_go | :doomed
}

fn forecast(survival: Survival, today: Date) -> List<Text> {
  var lines = List<Text>()
  match survival.kept_until {
    some(last_day) if today <= last_day => lines.push("Kept until {dates.day(last_day)}.")
    some(last_day) => lines.push("Protection ended on {dates.day(last_day)}.")
    none => lines.push("No keep date is set.")
  }

  if survival.returns_to is some(day) {
    lines.push(
      "Let go for one loan, so the keep date can't be changed. If that loan falls through, it goes back to {dates.day(day)}."
    )
  }

  if survival.held_for is some(day) { lines.push("Held for the loan on {dates.day(day)}.") }
  if survival.erased_on is some(day) {
    lines.push(
      "The set is booked for another orchestra from {dates.day(day)}, and the marks will be erased when it's sent. {may_go_sooner}"
    )
  }

  lines
}

// The signed-in orchestra's marks in one work.
pub view MarksInWork(work_id: Text) {
  live found = Server.marks.report()

  if @found is some(report) {
    shown = report.surviving.filter(own => own.name.work == work_id)
    <div class="stack work-marks">
      <h2>"Your marks in this work"</h2>
      if shown.is_empty() {
        <p class="empty">"None of our sets of this work has your marks in it."</p>
      } else {
        <MarksCards report={report} shown={shown}/>
      }
    </div>
  }
}

pub view MarksCards(report: MarksReport, shown: List<OwnMarks>) {
  <div class="cards">
    for own in shown {
      <MarksCard own={own} orchestra={report.orchestra} today={report.today}/>
    }
  </div>
}

view MarksCard(own: OwnMarks, orchestra: Text, today: Date) {
  live level = safety(own.survival, today)
  live name = "{work_name(own.name.title, own.name.composer)}, set {own.name.label}"
  var is_editing = false

  <article class="card own-marks {@level.tone}-edge" aria-label={@name}>
    <hgroup>
      <h3><a href="/works/{own.name.work}">{own.name.title}</a></h3>
      <p>
        "{own.name.composer} · Set {own.name.label}"
        if not own.survival.is_with_them {
          " · Marked {dates.month(own.survival.made_on)} {own.survival.made_on.year}"
        }
      </p>
    </hgroup>
    <p class="forecast">{forecast(own.survival, today).join(" ")}</p>
    <div class="row">
      <span class="badge {@level.tone}">{@level.title}</span>
      if own.survival.returns_to is none {
        <button class="small end" aria-label="Keep date for {@name}" on.click={@is_editing = true}>
          <Icon name={icons.calendar_clock}/>"Keep date"
        </button>
      }
    </div>
    if @is_editing {
      <KeepDialog own={own} orchestra={orchestra} on.close={@is_editing = false}/>
    }
  </article>
}

view KeepDialog(own: OwnMarks, orchestra: Text, on.close) {
  var draft = Draft.of(Keep { until: own.survival.kept_until })

  <Modal
    title="Keep the marks in {work_name(own.name.title, own.name.composer)}"
    on.close={on.close()}
  >
    <form
      edits={edit @draft}
      key={own.set}
      on.submit={
        await Server.marks.keep(own.set, orchestra, form)
        on.close()
      }
    >
      if own.survival.erased_on is some(day) {
        <p class="alert warning">
          "The set is booked from {dates.day(day)}, so choose an earlier day. {may_go_sooner}"
        </p>
      }
      <Field
        label="Keep until"
        hint="Until then, nobody else is lent this set. Leave it empty to give the protection up."
        type="date"
        value={edit @draft.until}
      />
      <FormButtons on.cancel={on.close()}/>
    </form>
  </Modal>
}
