// Each morning, orchestras are reminded of the protections that are about to end.
import time { Date }
import server/backend { Tx }
import server/jobs
import server/private_rows { Private }
import ../share/dates { days_of_notice }
import ./calendar
import ./diary { Diary }
import ./ids
import ./news
import ./state { Reminder, State, database }

pub fn run() {
  jobs.daily(database, "reminders", calendar.prague, remind, hour: 8)
}

// This reads every diary, and all that comes of it is mail to the owners of the marks. It goes by
// what they were last told, so one that's put off by a loan or an outage is sent on a later day.
pub fn remind(edit db: State, edit tx: Tx) {
  today = calendar.day_at(tx.now)
  for set in db.diaries.all().keys() {
    diary = opened(db.diaries.get(set)) else never
    due = reminder_for(diary, today) else continue
    if opened(db.reminders.get(set)) != due {
      // No keep date can run into another orchestra's booking.
      can_be_saved = diary.bookings.all((_, booking) => booking.orchestra == due.orchestra)
      news.protection_ending(db, edit tx, due.orchestra, set, due.last_day, can_be_saved)
      db.reminders.put(set, Private(ids.the_library, due))
    }
  }
}

fn reminder_for(diary: Diary, today: Date) -> Reminder? {
  marks = try diary.marks
  last_day = try marks.kept_until
  is_held = diary.next_booking()?.orchestra == marks.orchestra
  if is_held or diary.waiver is not none or not is_ending(last_day, today) { return none }
  Reminder { orchestra: marks.orchestra, last_day }
}

fn is_ending(last_day: Date, today: Date) -> Bool {
  0 <= dates.days_between(today, last_day) <= days_of_notice
}

fn opened<T: Copy>(row: Private<T>?) -> T? {
  stored = try row
  stored.read(private_rows.read_as(stored.owner))
}
