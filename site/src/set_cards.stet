// The librarians' view of a work's sets.
import calls
import icons { Icon }
import widgets/menus { Menu, MenuItem }
import ../../share/dates
import ../../src/sets { NamedMarks, ShownBooking, ShownSet }
import ./set_dialogs { EraseDialog, NewSetDialog, RecordMarksDialog, SetEditor }

pub view SetCards(work_id: Text, work_sets: List<ShownSet>) {
  var is_adding = false

  <section>
    <header>
      <h2>"Sets"</h2>
      <button on.click={@is_adding = true}><Icon name={icons.plus}/>"Add a set"</button>
    </header>
    if work_sets.is_empty() {
      <p class="empty">"No sets of this work have been recorded."</p>
    }
    <div class="cards">
      for set in work_sets { <SetCard set={set}/> }
    </div>
    if @is_adding {
      <NewSetDialog work_id={work_id} on.close={@is_adding = false}/>
    }
  </section>
}

type Task = editing | recording | erasing

view SetCard(set: ShownSet) {
  var task: Task? = none

  <article class="card set" aria-label="Set {set.details.label}">
    <div class="row">
      <h3>"Set {set.details.label}"</h3>
      <Whereabouts set={set}/>
      <div class="end"><SetMenu set={set} on.choose={@task = value}/></div>
    </div>
    if not set.details.contents.is_blank() { <p class="muted">{set.details.contents}</p> }
    if set.marks is some(marks) {
      <MarksLine named={marks} is_protected={set.is_protected}/>
      if set.returns_to is some(day) {
        <p class="warning">
          "Let go for one loan, and kept from any other until {dates.day(day)}."
        </p>
      }
    } else if not set.is_withdrawn {
      <p class="marks-line clean"><Icon name={icons.sparkles}/>"Clean parts"</p>
    }
    if not set.bookings.is_empty() {
      <ul class="bookings">
        for booking in set.bookings { <BookingRow booking={booking}/> }
      </ul>
    }
    match @task {
      none => {}
      some(:editing) => <SetEditor set={set} on.close={@task = none}/>
      some(:recording) => <RecordMarksDialog set={set} on.close={@task = none}/>
      some(:erasing) => if set.marks is some(marks) {
        <EraseDialog set={set} named={marks} on.close={@task = none}/>
      }
    }
  </article>
}

view Whereabouts(set: ShownSet) {
  if set.is_withdrawn {
    <span class="badge">"Withdrawn"</span>
  } else if set.is_overdue {
    <span class="badge danger">"Overdue"</span>
  } else if set.bookings.any(booking => booking.is_out) {
    <span class="badge primary">"On loan"</span>
  } else {
    <span class="badge">"On the shelf"</span>
  }
}

view SetMenu(set: ShownSet, on.choose: Task) {
  live is_out = set.bookings.any(booking => booking.is_out)

  <Menu aria-label="Change set {set.details.label}" class="ghost icon">
    view label() { <Icon name={icons.ellipsis}/> }
    <MenuItem on.click={on.choose(:editing)}>"Edit details"</MenuItem>
    if set.marks is none and not set.is_withdrawn {
      <MenuItem on.click={on.choose(:recording)}>"Record marks"</MenuItem>
    }
    if set.marks is not none and not @is_out {
      <MenuItem on.click={on.choose(:erasing)}>"The marks are gone"</MenuItem>
    }
    if set.marks is none and set.bookings.is_empty() {
      <MenuItem on.click={await Server.sets.set_withdrawn(set.id, not set.is_withdrawn)}>
        if set.is_withdrawn { "Put back in stock" } else { "Withdraw" }
      </MenuItem>
    }
  </Menu>
}

view MarksLine(named: NamedMarks, is_protected: Bool) {
  <div class="marks-line" class.protected={is_protected}>
    <Icon name={if is_protected { icons.shield_check } else { icons.pencil_line }}/>
    <div class="two-lines">
      <strong>{named.orchestra_name}</strong>
      <small>
        match named.marks.kept_until {
          some(last_day) if is_protected => "Protected until {dates.day(last_day)}"
          some(last_day) => "Protection ended {dates.day(last_day)}"
          none => "Not protected"
        }
      </small>
    </div>
  </div>
}

view BookingRow(booking: ShownBooking) {
  <li>
    <a href="/loans/{booking.loan}">{booking.orchestra_name}</a>
    <small class="muted">{dates.span(booking.terms.from, booking.terms.until)}</small>
  </li>
}
