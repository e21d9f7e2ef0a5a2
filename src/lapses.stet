// A booking that's still unsent after its last day gives up its set, and is a request again.
// Otherwise the forecast would go on counting marks that were never made.
import server/backend { Tx }
import server/jobs
import server/private_rows { Private }
import ./calendar
import ./ledger
import ./news
import ./state { State, database }

pub fn run() {
  jobs.when_due(database, db => db.loans.times(it => it.lapses), release)
}

// This opens one loan and its set's diary, and returns nothing from either.
pub fn release(edit db: State, edit tx: Tx, id: Str) {
  loan = opened(db.loans.get(id))
  if not loan.has_lapsed(calendar.day_at(tx.now)) { panic("a loan is due once it has lapsed") }

  set = loan.set else never
  diary = opened(db.diaries.get(set))
  if diary.bookings.get(id)?.terms != loan.terms { panic("a booked loan is in its set's diary") }

  ledger.save_diary(edit db, edit tx, set, diary, diary.cancel(id))
  db.put_loan(id, loan.unbooked())
  news.booking_lapsed(db, edit tx, id, loan)
}

fn opened<T: Copy>(row: Private<T>?) -> T {
  stored = row else panic("loans and diaries are never removed")
  stored.read(private_rows.read_as(stored.owner)) else never
}
