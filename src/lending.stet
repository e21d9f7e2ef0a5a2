// What librarians decide about a loan: which set it gets, or that it gets none.
import calls { Seen }
import format { Flat }
import time { Date }
import server/backend { Now, Staff, Tx }
import ./access { Viewer }
import ./calendar
import ./diary { Marks }
import ./ledger
import ./loans { Status }
import ./news
import ./offers { Offer }
import ./owners { Demand, Owner }
import ./refusals
import ./state { Loan, Note, State }

// An Offer, in words that a librarian may read.
pub type Effect =
  | own(made_on: Date)
  | own_to_come(made_on: Date)
  | clean
  | erases(Victim)
  | unavailable(reason: Text)

// An orchestra whose marks a loan would erase.
pub data Victim { owner: Flat<Owner>, unprotected_after: Date }

pub data Choice { loan: Status, key set: Text, label: Text, effect: Effect }

// The best comes first, and is the app's proposal unless no set is free.
pub fn choices_for(
  db: State,
  librarian: Viewer,
  edit demand: Demand,
  id: Str,
  today: Date,
) -> List<Choice> {
  // Every set that's in stock is listed, each with what booking it would do, in the brief's order.
  claim if succeeds and db.loan_at(id) is some(loan) and loan.stage is :requested | :booked {
    every set: Text {
      (any listed in result { listed.set == set })
        == (db.sets.row(set)?.work == loan.work and not db.diary_at(set).is_withdrawn)
    }
  }

  claim if succeeds {
    every listed in result { is_true(listed.effect, db, id, listed.set, today) }
  }

  claim if succeeds {
    every i in 0..result.size {
      every j in i..result.size { rank_of(result[i].effect) <= rank_of(result[j].effect) }
    }
  }

  loan = access.loan(db, librarian, id)
  if loan.stage is not :requested | :booked { return [] }

  set_ids = db.sets_of(loan.work).filter(set => not access.diary(db, librarian, set).is_withdrawn)
  prove every set: Text {
    set_ids.has(set) == (db.sets.row(set)?.work == loan.work and not db.diary_at(set).is_withdrawn)
  }

  offered = set_ids.map(set => offer_of(db, librarian, id, set, today))
  order = offers.best_first(offered)
  ranked = order.map(i => choice(db, librarian, edit demand, id, set_ids[i], offered[i]))
  prove every at in 0..order.size { ranked[at].set == set_ids[order[at]] }
  prove every at in 0..order.size { shows(ranked[at].effect, offered[order[at]], db) }
  prove every i in 0..set_ids.size { order.has(i) }
  prove every set in set_ids {
    any listed in ranked { listed.set == set }
  }

  ranked
}

// The app's proposal for a request.
pub fn proposal_for(
  db: State,
  librarian: Viewer,
  edit demand: Demand,
  id: Str,
  today: Date,
) -> Choice? {
  claim if succeeds and result is some(proposed) {
    proposed.effect is not :unavailable(_) and is_true(proposed.effect, db, id, proposed.set, today)
  }

  // If any set is free then one is proposed, and no free set is better.
  claim if succeeds
      and db.loan_at(id) is some(loan)
      and loan.stage is :requested
      and loan.booking_on(today) is some(booking) {
    every set: Text {
      if db.sets.row(set)?.work == loan.work
          and not db.diary_at(set).bookings.has(id)
          and db.diary_at(set).is_free_for(booking, today) {
        result is some(proposed) and any effect: Effect {
          is_true(effect, db, id, set, today) and rank_of(proposed.effect) <= rank_of(effect)
        }
      }
    }
  }

  choices_for(db, librarian, edit demand, id, today)
    .first_where(listed => listed.effect is not :unavailable(_))
}

fn offer_of(db: State, librarian: Viewer, id: Str, set: Str, today: Date) -> Offer {
  claim if succeeds { is_right(result, db, id, set, today) }

  booking = access.loan(db, librarian, id).booking_on(today) else return :unavailable(:lapsed)
  offers.offer(access.diary(db, librarian, set), id, booking, today)
}

fn choice(
  db: State,
  librarian: Viewer,
  edit demand: Demand,
  id: Str,
  set: Str,
  offer: Offer,
) -> Choice {
  claim if succeeds { result.set == set and shows(result.effect, offer, db) }

  loan = access.loan(db, librarian, id)
  effect: Effect = match offer {
    :own(marks) => :own(marks.made_on)
    :own_to_come(marks) => :own_to_come(marks.made_on)
    :clean => :clean
    :erases(marks) => :erases(victim(db, librarian, edit demand, loan.work, marks))
    :unavailable(obstacle) => :unavailable(refusals.explain(obstacle))
  }

  Choice { loan: Status(id, loan), set, label: access.set(db, librarian, set).label, effect }
}

pub fn victim(
  db: State,
  librarian: Viewer,
  edit demand: Demand,
  work_id: Str,
  marks: Marks,
) -> Victim {
  claim if succeeds { shows(:erases(result), :erases(marks), db) }

  Victim {
    owner: Flat(owners.owner_of(db, librarian, edit demand, work_id, marks)),
    unprotected_after: offers.protection_end(marks),
  }
}

export query choices(staff: Staff, db: State, now: Now, id: Text) -> List<Choice> {
  librarian = access.librarian(staff)
  var demand = Demand.for_loan(db, librarian, id)
  choices_for(db, librarian, edit demand, id, calendar.day_at(now))
}

// Books a set for a request, or moves a booking to another. The librarian has to have seen whose
// marks that would erase.
export mutation book(staff: Staff, edit db: State, edit tx: Tx, seen: Seen<Choice>) {
  claim if succeeds {
    is_true(
      seen.value.effect,
      old db,
      seen.value.loan.id,
      seen.value.set,
      calendar.day_at(old tx.now),
    )
  }

  (librarian, today) = (access.librarian(staff), calendar.day_at(tx.now))
  (id, set) = (seen.value.loan.id, seen.value.set)
  loan = access.loan(db, librarian, id)
  if loan.stage is not :requested | :booked {
    fail calls.invalid("This loan is no longer waiting for a set.")
  }

  if access.set(db, librarian, set).work != loan.work {
    fail calls.invalid("That set is of another work.")
  }

  if loan.set == set {
    fail calls.invalid("That set is already booked for this loan.")
  }

  booking = loan.booking_on(today) else fail refusals.refusal(:lapsed)
  diary = access.diary(db, librarian, set)
  booked = diary.book(id, booking, today) catch obstacle { fail refusals.refusal(obstacle) }
  var demand = Demand.for_loan(db, librarian, id)
  offer = offer_of(db, librarian, id, set, today)
  seen.check_unchanged(choice(db, librarian, edit demand, id, set, offer))

  ledger.save_loan(edit db, edit tx, librarian, id, Loan {
    ..loan,
    stage: :booked,
    set,
    terms: booking.terms,
  })

  ledger.save_diary(edit db, edit tx, set, diary, booked)
  if loan.set is some(old_set) {
    left = access.diary(db, librarian, old_set)
    ledger.save_diary(edit db, edit tx, old_set, left, left.cancel(id))
  }
}

export mutation decline(
  staff: Staff,
  edit db: State,
  edit tx: Tx,
  seen: Seen<Status>,
  reply: Note,
) {
  (librarian, id) = (access.librarian(staff), seen.value.id)
  loan = access.loan(db, librarian, id)
  seen.check_unchanged(Status(id, loan))
  if loan.stage is not :requested {
    fail calls.invalid("Only a waiting request can be declined.")
  }

  ledger.save_loan(edit db, edit tx, librarian, id, Loan { ..loan, stage: :declined, reply })
}

// ## What the claims mean

// Whether `effect` is what booking this set for the loan would do.
pub spec fn is_true(effect: Effect, db: State, id: Str, set: Str, today: Date) -> Bool {
  any offer: Offer {
    is_right(offer, db, id, set, today) and shows(effect, offer, db)
  }
}

pub spec fn is_right(offer: Offer, db: State, id: Str, set: Str, today: Date) -> Bool {
  opaque

  loan = db.loan_at(id) else return false
  booking = loan.booking_on(today) else return offer is :unavailable(:lapsed)
  db.diary_at(set).out != id and offers.is_right(offer, db.diary_at(set), id, booking, today)
}

pub spec fn shows(effect: Effect, offer: Offer, db: State) -> Bool {
  match offer {
    :own(marks) => effect == :own(marks.made_on)
    :own_to_come(marks) => effect == :own_to_come(marks.made_on)
    :clean => effect is :clean
    :erases(marks) => effect is :erases(theirs)
      and theirs.owner.value.marks == marks
      and db.orchestra_at(marks.orchestra)?.name == theirs.owner.value.orchestra_name
      and theirs.unprotected_after == offers.protection_end(marks)
    :unavailable(_) => effect is :unavailable(_)
  }
}

// The brief's order, by what the librarian reads. The lowest is the best.
pub spec fn rank_of(effect: Effect) -> (Int, Int) {
  match effect {
    :own(_) => (0, 0)
    :own_to_come(_) => (1, 0)
    :clean => (2, 0)
    :erases(theirs) => (3, theirs.unprotected_after.day_number())
    :unavailable(_) => (4, 0)
  }
}
