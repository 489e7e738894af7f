import time { Date }
import ./step { Distance, Kind, Step }

// Day 0 is Monday, 4 January 2027.
pub fn day(number: Int) -> Date {
  Date { year: 2027, month: 1, day: 4 }.plus_days(number) else panic("the day is off the calendar")
}

pub fn a_step(words: Str, distance: Distance = :hour, kind: Kind? = none) -> Step {
  Step { words, distance, kind }
}
