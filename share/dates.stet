// Dates as the page, the server's refusals and its mail all write them. The month is spelled out,
// since the library's customers don't agree on what 3/4 means.
import time { Date }

const months: [Str] = [
  "Jan", "Feb", "Mar", "Apr", "May", "Jun", "Jul", "Aug", "Sep", "Oct", "Nov", "Dec",
]

pub fn month(date: Date) -> Str { months[date.month - 1] }

pub fn day(date: Date) -> Text { "{date.day} {month(date)} {date.year}" }

pub fn span(from: Date, until: Date) -> Text {
  if from == until { return day(from) }
  if from.year != until.year { return "{day(from)} – {day(until)}" }
  if from.month != until.month { return "{from.day} {month(from)} – {day(until)}" }
  "{from.day}–{day(until)}"
}

pub fn days_between(from: Date, until: Date) -> Int { until.day_number() - from.day_number() }

// How long before their protection ends an orchestra is warned about its marks.
pub const days_of_notice = 30
