import time { Date }
import ./journal { Journal, Outcome }
import ./roads { StopId }
import ./step { Distance, Kind, Step }

// Day 0 is Monday, 4 January 2027.
pub fn day(number: Int) -> Date {
  Date { year: 2027, month: 1, day: 4 }.plus_days(number) else panic("the day is off the calendar")
}

pub fn a_step(words: Str, distance: Distance = :hour, kind: Kind? = none) -> Step {
  Step { words, distance, kind }
}

// Holds the stop up on the day before, and reports on it on this day.
pub fn try_out(edit book: Journal, id: StopId, outcome: Outcome, on: Int) {
  book.hold(id, day(on - 1))
  book.report(id, outcome, day(on))
}
