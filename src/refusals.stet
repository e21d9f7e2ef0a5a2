// Why a set can't be had or a question can't be answered, in words that any orchestra may read.
import calls { CallError }
import ../share/dates
import ./diary { Obstacle }

pub table explain(obstacle: Obstacle) -> Text {
  :withdrawn                => "The set has been withdrawn."
  :overdue                  => "The set is overdue from its last loan."
  :booked(until)            => "The set is booked until {dates.day(until)}."
  :protected(until)         => "The marks in the set are protected until {dates.day(until)}."
  :keep_date_too_late(from) => "The set is booked from {dates.day(from)}, so marks can't be kept that long."
  :awaited(from)            => "The marks in the set are being kept for a loan on {dates.day(from)}."
  :passed(from)             => "The loan from {dates.day(from)} would then come between this orchestra and its marks. Move it to another set first, or cancel it and book it again."
  :not_back                 => "The set hasn't come back yet."
  :not_next                 => "An earlier booking of the set has to be sent or canceled first."
  :lapsed                   => "The loan's last day has passed. Change its dates, or cancel it."
  :let_go                   => "The marks have been let go for one loan, so they stay as they are until the set is sent."
}

pub fn refusal(obstacle: Obstacle) -> CallError { calls.invalid(explain(obstacle)) }

// A stranger is told the same, whether or not it ever was.
pub fn no_such_question() -> CallError { calls.not_found("That question is no longer open.") }
