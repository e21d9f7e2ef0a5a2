// The dates that tests use.
import time { Date }
import ../diary { Terms }

// Dates are written as "03-15" for 15 March 2027.
pub fn on(day: Str) -> Date { Date.parse("2027-{day}") else panic("not a date") }

pub fn terms(from: Str, until: Str, keep: Str? = none) -> Terms {
  Terms { from: on(from), until: on(until), keep_until: keep.map(day => on(day)) }
}

pub fn next_year(day: Str) -> Date { Date.parse("2028-{day}") else panic("not a date") }
