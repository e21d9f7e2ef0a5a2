// Which set an orchestra can expect.
import icons { Icon }
import time { Date }
import ../../share/dates
import ../../src/outlook { Outlook, Prospect }

pub view OutlookPanel(shown: Outlook, is_booked: Bool = false) {
  <div class="outlook {shown.prospect.name}" role="status">
    <OutlookLine prospect={shown.prospect} is_booked={is_booked}>
      <TryingNote known_by={shown.known_by}/>
      for note in shown.notes { <p>{note}</p> }
      if not is_booked and shown.prospect is not :none_free {
        <small>"Nothing is held until the library has booked it."</small>
      }
    </OutlookLine>
  </div>
}

pub view TryingNote(known_by: Date?) {
  if known_by is some(day) {
    <p>"We're trying to free a set for you, and will know by {dates.day(day)}."</p>
  }
}

pub view OutlookLine(prospect: Prospect, is_booked: Bool, children: view()) {
  live icon = match prospect {
    :own(_) | :own_to_come(_) => icons.pencil_line
    :clean => icons.sparkles
    :used => icons.eraser
    :none_free => icons.lock
  }

  <div class="effect {prospect.name}">
    <Icon name={@icon}/>
    <div class="two-lines">
      <strong>{headline(prospect, is_booked)}</strong>
      children()
    </div>
  </div>
}

fn headline(prospect: Prospect, is_booked: Bool) -> Text {
  opening = if is_booked { "You'll get" } else { "We'd propose" }
  match prospect {
    :own(label) => "{opening} set {label}, with your own marks."
    :own_to_come(label) => "{opening} set {label}, as you leave it after your earlier loan."
    :clean => "{opening} a clean set."
    :used => "{opening} a used set, with its old marks rubbed out."
    :none_free => "No set is free for these dates."
  }
}
