// Sorts the log into the weeks of the road story.
import time { Date }
import ./journal { Entry, Event }
import ./roads { StopId }

pub data Week { monday: Date, entries: List<Entry> }

// Returns the weeks that have entries, in order. The log is out of order if the clock was ever
// wrong.
pub fn of(log: [Entry]) -> List<Week> {
  // Nothing is left out, told twice or made up.
  claim every event: Event {
    result.sum(week => week.entries.count(entry => entry.event == event))
      == log.count(entry => entry.event == event)
  }

  // Each week is told once, and has exactly the entries that are dated in it.
  claim every at in 1..result.size {
    result[at - 1].monday.day_number() < result[at].monday.day_number()
  }

  claim every week in result {
    is_permutation(week.entries, log.filter(entry => entry.date.monday() == week.monday))
  }

  in_order = log.sorted_by(entry => entry.date.day_number())
  var weeks = List<Week>()
  for at, entry in in_order {
    invariant every event: Event {
      weeks.sum(week => week.entries.count(told => told.event == event))
        == in_order[..at].count(told => told.event == event)
    }

    invariant every i in 0..weeks.size {
      every j in 0..i { weeks[j].monday.day_number() < weeks[i].monday.day_number() }
    }

    invariant (at == 0) == weeks.is_empty()
    invariant if at > 0 {
      weeks[weeks.size - 1].monday == in_order[at - 1].date.monday()
    }

    invariant every week in weeks {
      week.entries == in_order[..at].filter(told => told.date.monday() == week.monday)
    }

    monday = entry.date.monday()
    if weeks.last()?.monday == monday {
      weeks[weeks.size - 1].entries.push(entry)
    } else {
      weeks.push(Week { monday, entries: [entry] })
    }
  }

  weeks
}

// Gathers the early rides by stop, in the order of the map's numbers.
pub fn Week.early_rides_by_stop(self) -> List<(StopId, List<Entry>)> {
  claim every (stop, rides) in result {
    not rides.is_empty()
      and rides
        == @entries.filter(entry => entry.is_early_ride()).filter(entry => entry.stop == stop)
  }

  // No such ride is left out, and no stop comes twice.
  claim every entry in @entries {
    not entry.is_early_ride() or any (stop, _) in result { stop == entry.stop }
  }

  claim every at in 1..result.size { result[at - 1].0 < result[at].0 }

  by_stop = @entries.filter(entry => entry.is_early_ride()).group_by(entry => entry.stop)
  by_stop.map((stop, rides) => (stop, rides)).sorted_by(((stop, _)) => stop)
}

// Counts the days with no entry, from the journal's first day until yesterday.
pub fn Week.quiet_days(self, first_day: Date, today: Date) -> Int {
  spec days = range_list(@monday.day_number(), @monday.day_number() + 7)
  claim result == days.count(number => is_quiet(number, @entries, first_day, today))

  start = @monday.day_number()
  var quiet = 0
  for number in start..start + 7 {
    if not first_day.day_number() <= number < today.day_number() { continue }
    if not @entries.any(entry => entry.date.day_number() == number) { quiet += 1 }
  }

  quiet
}

spec fn is_quiet(number: Int, entries: [Entry], first_day: Date, today: Date) -> Bool {
  time.epoch_day(first_day) <= number < time.epoch_day(today)
    and every entry in entries { time.epoch_day(entry.date) != number }
}
