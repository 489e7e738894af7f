// Works out from the log which words are retired.
import ./journal { Entry }
import ./roads { StopId }

// Returns the keys of the steps that stalled twice.
pub fn retired_by(log: [Entry]) -> Set<Text> {
  claim every key: Text { result.has(key) == stalled_twice(log, key) }

  // Only a key's latest stall matters, since any earlier one was forgotten or has retired it. Both
  // maps hold positions in the log.
  var retired = Set<Text>(), last_stall = Map<Text, Int>(), last_ride = Map<StopId, Int>()
  for at, entry in log {
    invariant every key: Text { retired.has(key) == stalled_twice(log[..at], key) }
    invariant every key, stall in last_stall { 0 <= stall < at and is_stall_on(log[stall], key) }
    invariant every stop, ride in last_ride { 0 <= ride < at and is_ride_to(log[ride], stop) }
    invariant every ride in 0..at {
      log[ride].event is not :report(:ride) or ride <= (last_ride.get(log[ride].stop) else -1)
    }

    invariant every key: Text {
      every stall in 0..at {
        if is_stall_on(log[stall], key) {
          retired.has(key)
            or stall < (last_ride.get(log[stall].stop) else -1)
            or last_stall.get(key) == stall
        }
      }
    }

    if entry.event is :report(:ride) { last_ride[entry.stop] = at }
    if entry.event is not :report(:stall) { continue }
    key = entry.step.key()
    if last_stall.get(key) is some(stall) and (last_ride.get(log[stall].stop) else -1) < stall {
      _ = retired.add(key)
    }

    last_stall[key] = at
  }

  retired
}

// These words stalled while an earlier stall of theirs still counted.
pub spec fn stalled_twice(log: [Entry], key: Str) -> Bool {
  last = log.last() else return false
  earlier = log[..log.size - 1]
  stalled_twice(earlier, key) or (is_stall_on(last, key) and stall_still_counts(earlier, key))
}

// A stall is forgotten once its stop gets a later ride, so that a daily habit can keep its words.
pub spec fn stall_still_counts(log: [Entry], key: Str) -> Bool {
  any stall in 0..log.size {
    is_stall_on(log[stall], key)
      and every later in stall..log.size { not is_ride_to(log[later], log[stall].stop) }
  }
}

pub spec fn is_stall_on(entry: Entry, key: Str) -> Bool {
  entry.event is :report(:stall) and entry.step.key() == key
}

pub spec fn is_ride_to(entry: Entry, stop: StopId) -> Bool {
  entry.event is :report(:ride) and entry.stop == stop
}

// No later entry undoes a stall that came while an earlier one still counted.
pub proof fn stays_stalled_twice(log: [Entry], key: Str, at: Int) {
  require 0 <= at < log.size, is_stall_on(log[at], key), stall_still_counts(log[..at], key)
  claim stalled_twice(log, key)
  decreases log.size

  if at < log.size - 1 { stays_stalled_twice(log[..log.size - 1], key, at) }
}
