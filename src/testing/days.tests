// The dates that tests use.
import time { Date }
import ../diary { Terms }

// Write "03-15" for 15 March 2027, and a day of any other year in full, as in "2028-03-15". Every
// helper that takes a day as text reads it with this.
pub fn on(day: Str) -> Date {
  Date.parse(day) else Date.parse("2027-{day}") else panic("not a date")
}

pub fn terms(from: Str, until: Str, keep: Str? = none) -> Terms {
  Terms { from: on(from), until: on(until), keep_until: keep.map(day => on(day)) }
}
