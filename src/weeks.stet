// Sorts the log into the weeks of the road story.
import time { Date }
import ./journal { Entry, Event }

pub data Week { monday: Date, entries: List<Entry> }

// Returns the weeks that have entries, in order. The log is out of order if the clock was ever
// wrong.
pub fn of(log: [Entry]) -> List<Week> {
  // Nothing is left out, told twice or made up.
  claim every event: Event {
    result.sum(week => week.entries.count(entry => entry.event == event))
      == log.count(entry => entry.event == event)
  }

  claim every week in result {
    every entry in week.entries { log.has(entry) and entry.date.monday() == week.monday }
  }

  in_order = log.sorted_by(entry => entry.date.day_number())
  var weeks = List<Week>()
  for at, entry in in_order {
    invariant every event: Event {
      weeks.sum(week => week.entries.count(told => told.event == event))
        == in_order[..at].count(told => told.event == event)
    }

    monday = entry.date.monday()
    if weeks.last()?.monday == monday {
      weeks[weeks.size - 1].entries.push(entry)
    } else {
      weeks.push(Week { monday, entries: [entry] })
    }
  }

  weeks
}

// Counts the days with no entry, from the journal's first day until yesterday.
pub fn Week.quiet_days(self, first_day: Date, today: Date) -> Int {
  start = @monday.day_number()
  var quiet = 0
  for number in max(start, first_day.day_number())..min(start + 7, today.day_number()) {
    if not @entries.any(entry => entry.date.day_number() == number) { quiet += 1 }
  }

  quiet
}
