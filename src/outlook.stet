// What an orchestra is told about the set that it would get. Nothing here names another orchestra.
import time { Date }
import server/backend { Now, User }
import ./access { Viewer }
import ./calendar
import ./diary { Booking }
import ./ids
import ./ledger
import ./loans { Dates }
import ./masked { Survival }
import ./offers { Offer }
import ./refusals
import ./requests
import ./state { State }

pub type Prospect = own(label: Text) | own_to_come(label: Text) | clean | used | none_free

// `notes` say why they can't have something better. There's a `known_by` while the library is
// trying to free a set for them.
pub data Outlook { prospect: Prospect, notes: List<Text> = [], known_by: Date? = none }

// What one set offers. `own_marks` is about today, and not about the loan's first day.
data SetOffer { label: Text, offer: Offer, own_marks: Survival? }

// For a request that's still being typed. It's none until the dates make sense.
export query preview(user: User, db: State, now: Now, work_id: Text, dates: Dates?) -> Outlook? {
  (viewer, today) = (access.viewer(db, user), calendar.day_at(now))
  terms = requests.checked_terms(try dates, today) catch _ { return none }
  booking = Booking { orchestra: access.acting_for(db, viewer, none), terms }
  best_of(db, viewer, db.sets_of(work_id), ids.unsaved_request, booking, today)
}

// It's none once the loan has been sent or closed, or its last day has passed.
export query of_loan(user: User, db: State, now: Now, id: Text) -> Outlook? {
  (viewer, today) = (access.viewer(db, user), calendar.day_at(now))
  loan = access.loan(db, viewer, id)
  if loan.stage is not :requested | :booked { return none }

  set_ids: List<Text> = if loan.set is some(set) { [set] } else { db.sets_of(loan.work) }
  best = best_of(db, viewer, set_ids, id, try loan.booking_on(today), today)
  Outlook { ..best, known_by: masked.known_by(db, viewer, id, today) }
}

fn best_of(
  db: State,
  viewer: Viewer,
  set_ids: [Text],
  id: Str,
  booking: Booking,
  today: Date,
) -> Outlook {
  offered = set_ids.map(set => {
    diary = masked.open(db, viewer, booking.orchestra, set)
    SetOffer {
      label: access.set(db, viewer, set).label,
      offer: diary.offer(id, booking.terms, today),
      own_marks: diary.own_marks(),
    }
  })

  best = offers.best_first(offered.map(it => it.offer)).first()
    else return Outlook { prospect: :none_free }

  prospect = prospect_of(offered[best])
  if prospect is :own(_) { return Outlook { prospect } }
  notes = offered.filter_map(it => why_not(it, prospect, booking.terms.from))
  Outlook { prospect, notes }
}

fn prospect_of(best: SetOffer) -> Prospect {
  match best.offer {
    :own(_) => :own(best.label)
    :own_to_come(_) => :own_to_come(best.label)
    :clean => :clean
    :erases(_) => :used
    :unavailable(_) => :none_free
  }
}

fn why_not(set: SetOffer, prospect: Prospect, first_day: Date) -> Text? {
  SetOffer { label, offer, own_marks } = set

  // Any protection that the set has by then isn't for these marks.
  if own_marks?.erased_on is some(day) and day < first_day {
    return "Your marks in set {label} are due to be erased before then."
  }

  match offer {
    :unavailable(obstacle) if own_marks is not none =>
      "Your marks are in set {label}. {refusals.explain(obstacle)}"
    :unavailable(:keep_date_too_late(_)) if prospect is :none_free =>
      "Set {label} is free with an earlier keep date, or none."
    else => none
  }
}
