// All that's waiting for a librarian, with the most urgent first.
import server/backend { Now, Staff }
import ./access
import ./asking { Asked, Candidate }
import ./calendar
import ./dispatch { Parcel }
import ./lending { Choice }
import ./loans { ShownLoan }
import ./owners { Demand }
import ./state { State }

// `proposal` is none if no set is free, and there may then be one `to_ask` about.
pub data WaitingRequest {
  loan: ShownLoan,
  proposal: Choice?,
  to_ask: Candidate?,
  asked: List<Asked>,
}

pub data BookedLoan { loan: ShownLoan, parcel: Parcel }

pub data Desk {
  requests: List<WaitingRequest> = [],
  booked: List<BookedLoan> = [],
  out: List<ShownLoan> = [],
  newcomer_count: Int,
}

export query overview(staff: Staff, db: State, now: Now) -> Desk {
  (librarian, today) = (access.librarian(staff), calendar.day_at(now))
  open = db.loans.all_by(it => it.open).keys().map(id => loans.shown(db, librarian, id, today))
  var demand = Demand.for_all_loans()
  var desk = Desk { newcomer_count: db.introductions.size() }

  // Of two that start on the same day, the older request comes first.
  for loan in open.sorted_by(loan => (loan.status.dates.from, loan.status.id[..])) {
    id = loan.status.id
    if dispatch.parcel_for(db, librarian, edit demand, id, today) is some(parcel) {
      desk.booked.push(BookedLoan { loan, parcel })
    } else if loan.status.stage is :out {
      desk.out.push(loan)
    } else {
      proposal = lending.proposal_for(db, librarian, edit demand, id, today)
      desk.requests.push(WaitingRequest {
        loan,
        proposal,
        to_ask: if proposal is none {
          asking.proposal_for(db, librarian, edit demand, id, today)
        } else {
          none
        },
        asked: asking.asked_for(db, librarian, id, today),
      })
    }
  }

  desk.out.sort_by(loan => loan.status.dates.until)
  desk
}
