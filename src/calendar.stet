// The library's day, and the dates that it accepts.
import calls
import time { Date }
import tzdata
import server/backend { Now, User }

pub const prague = tzdata.load("Europe/Prague") else panic("tzdata has Prague")
const years_ahead = 5

pub fn day_at(now: Moment) -> Date { prague.to_local(now).date }

// The first moment of the next day.
pub fn end_of(day: Date) -> Moment? { prague.start_of_day(try day.plus_days(1)) }

// An orchestra's own clock may be a day ahead or behind.
export query today(_user: User, now: Now) -> Date { day_at(now) }

// `what` starts the refusal, as in "The keep date".
pub fn check_upcoming(date: Date, current_day: Date, what: Str) {
  if date < current_day { fail calls.invalid("{what} has already passed.") }
  if current_day.plus_months(12 * years_ahead) is some(horizon) and horizon < date {
    fail calls.invalid("{what} can't be more than {years_ahead} years ahead.")
  }
}
