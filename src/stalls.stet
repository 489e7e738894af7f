// Works out from the log which words have worn out.
import ./journal { Entry }
import ./roads { StopId }

// Returns the keys of the steps that stalled twice.
pub fn worn_out_by(log: [Entry]) -> Set<Text> {
  claim every key: Text { result.has(key) == stalled_twice(log, key) }

  // Only a key's latest stall matters, since any earlier one was forgotten or has worn it out.
  var worn_out = Set<Text>(), last_stall = Map<Text, StopId>(), reached = Set<StopId>()
  for at, entry in log {
    invariant every stop: StopId { reached.has(stop) == got_a_ride(log[..at], stop) }
    invariant every key: Text { worn_out.has(key) == stalled_twice(log[..at], key) }
    invariant every key, stop in last_stall {
      any earlier in log[..at] { is_stall_on(earlier, key) and earlier.stop == stop }
    }

    invariant every key: Text {
      every earlier in log[..at] {
        if is_stall_on(earlier, key) {
          worn_out.has(key) or reached.has(earlier.stop) or last_stall.get(key) == earlier.stop
        }
      }
    }

    if entry.event is :report(:ride) { _ = reached.add(entry.stop) }
    if entry.event is not :report(:stall) { continue }
    key = entry.step.key()
    if last_stall.get(key) is some(stop) and not reached.has(stop) { _ = worn_out.add(key) }
    last_stall[key] = entry.stop
  }

  worn_out
}

// These words stalled while an earlier stall of theirs still counted.
pub spec fn stalled_twice(log: [Entry], key: Str) -> Bool {
  last = log.last() else return false
  earlier = log[..log.size - 1]
  stalled_twice(earlier, key) or (is_stall_on(last, key) and stall_still_counts(earlier, key))
}

// A stall is forgotten once its stop gets a ride, so that a daily habit can keep its words.
pub spec fn stall_still_counts(log: [Entry], key: Str) -> Bool {
  any entry in log { is_stall_on(entry, key) and not got_a_ride(log, entry.stop) }
}

pub spec fn is_stall_on(entry: Entry, key: Str) -> Bool {
  entry.event is :report(:stall) and entry.step.key() == key
}

pub spec fn got_a_ride(log: [Entry], stop: StopId) -> Bool {
  any entry in log { entry.event is :report(:ride) and entry.stop == stop }
}
