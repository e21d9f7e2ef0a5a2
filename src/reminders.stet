// Each morning, orchestras are reminded of the protections that are about to end.
import time { Date }
import server/backend { Tx }
import server/jobs
import server/private_rows
import ../share/dates { days_of_notice }
import ./calendar
import ./news
import ./state { State, database }

pub fn run() {
  jobs.daily(database, "reminders", calendar.prague, remind, hour: 8)
}

// This reads every diary, and all that comes of it is mail to the owners of the marks.
pub fn remind(edit db: State, edit tx: Tx) {
  today = calendar.day_at(tx.now)
  for row in db.diaries.all() {
    stored = row.value()
    diary = stored.read(private_rows.read_as(stored.owner)) else continue
    marks = diary.marks else continue
    last_day = marks.kept_until else continue
    is_held = diary.next_booking()?.orchestra == marks.orchestra
    if is_due(last_day, db.reminded_on, today) and not is_held {
      news.protection_ending(db, edit tx, marks.orchestra, row.key(), last_day)
    }
  }

  db.reminded_on = today
}

// The notice has to have begun since the last reminders, which makes up for any days that the
// server was down.
fn is_due(last_day: Date, reminded_on: Date?, today: Date) -> Bool {
  0 <= dates.days_between(today, last_day) <= days_of_notice
    and (reminded_on is not some(day) or dates.days_between(day, last_day) > days_of_notice)
}
