// Works out from the log which words are retired.
import ./journal { Entry }
import ./roads { StopId }

// Returns the keys of the steps that got two waits.
pub fn retired_by(log: [Entry]) -> Set<Text> {
  claim every key: Text { result.has(key) == waited_twice(log, key) }

  // Only a key's latest wait matters, since any earlier one was forgotten or has retired it. Both
  // maps hold positions in the log.
  var retired = Set<Text>(), last_wait = Map<Text, Int>(), last_ride = Map<StopId, Int>()
  for at, entry in log {
    invariant every key: Text { retired.has(key) == waited_twice(log[..at], key) }
    invariant every key, wait in last_wait { 0 <= wait < at and is_wait_on(log[wait], key) }
    invariant every stop, ride in last_ride { 0 <= ride < at and is_ride_to(log[ride], stop) }
    invariant every ride in 0..at {
      log[ride].event is not :report(:ride) or ride <= (last_ride.get(log[ride].stop) else -1)
    }

    invariant every key: Text {
      every wait in 0..at {
        if is_wait_on(log[wait], key) {
          retired.has(key)
            or wait < (last_ride.get(log[wait].stop) else -1)
            or last_wait.get(key) == wait
        }
      }
    }

    if entry.event is :report(:ride) { last_ride[entry.stop] = at }
    if entry.event is not :report(:wait) { continue }
    key = entry.step.key()
    if last_wait.get(key) is some(wait) and (last_ride.get(log[wait].stop) else -1) < wait {
      _ = retired.add(key)
    }

    last_wait[key] = at
  }

  retired
}

// These words got a wait while an earlier wait of theirs still counted.
pub spec fn waited_twice(log: [Entry], key: Str) -> Bool {
  last = log.last() else return false
  earlier = log[..log.size - 1]
  waited_twice(earlier, key) or (is_wait_on(last, key) and wait_still_counts(earlier, key))
}

// A wait is forgotten once its stop gets a later ride, so that a daily habit can keep its words.
pub spec fn wait_still_counts(log: [Entry], key: Str) -> Bool {
  any wait in 0..log.size {
    is_wait_on(log[wait], key)
      and every later in wait..log.size { not is_ride_to(log[later], log[wait].stop) }
  }
}

pub spec fn is_wait_on(entry: Entry, key: Str) -> Bool {
  entry.event is :report(:wait) and entry.step.key() == key
}

pub spec fn is_ride_to(entry: Entry, stop: StopId) -> Bool {
  entry.event is :report(:ride) and entry.stop == stop
}

// No later entry undoes a wait that came while an earlier one still counted.
pub proof fn stays_waited_twice(log: [Entry], key: Str, at: Int) {
  require 0 <= at < log.size, is_wait_on(log[at], key), wait_still_counts(log[..at], key)
  claim waited_twice(log, key)
  decreases log.size

  if at < log.size - 1 { stays_waited_twice(log[..log.size - 1], key, at) }
}
