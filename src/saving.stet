// How a journal is written to its file, and read back.
part of journal

// The retired words are written for earlier versions, which rely on them. This one works them out
// from the log, so that they're right even if the spellings that count as the same have changed.
pub data Saved {
  roads: Roads = Roads.new(),
  log: List<Entry> = [],
  sign: Sign? = none,
  retired: Set<Text> = Set(),
}

// The file keeps the name that it has always had for them.
pub Saved is Json { retired as "worn_out" }
pub Journal is Json { is_saved = true }

pub Journal is StandIn {
  rejection = "has a log or a sign that doesn't fit its map"

  fn stand_in(self) -> Saved {
    Saved { roads: @roads, log: @log, sign: @sign, retired: @retired }
  }

  fn from_stand_in(take saved: Saved) -> Journal? { restore(saved) }
}

fn restore(take saved: Saved) -> Journal? {
  Saved { roads: map, log, sign, .. } = take saved
  if not log.all(entry => entry.fits(map)) { return none }
  if not (drops_match(map, log) and markings_match(map, log)) { return none }
  if sign is some(held) and not map.is_clear(held.stop) { return none }

  // A sign whose words turn out to be retired comes down, and the journal is still good.
  retired = waits.retired_by(log)
  is_retired = sign is some(held) and retired.has(map.stops[held.stop].step.key())
  Journal { roads: map, log, sign: if is_retired { none } else { sign }, retired }
}

fn Entry.fits(self, map: Roads) -> Bool {
  stop = map.stops.get(@stop) else return false
  match @event {
    :report(:ride) if @is_early_ride() => stop.marking is not none
    :report(:ride) => stop.status is :reached
    else => true
  }
}

// Whether each stop that the log drops, and doesn't go on to reopen, is dropped on the map.
fn drops_match(map: Roads, log: [Entry]) -> Bool {
  claim result == drops_are_kept(map.stops, log)

  var is_reopened = List.filled(map.stops.size, false)
  for at, entry in reverse log {
    invariant every id in 0..map.stops.size { is_reopened[id] == is_reopened_from(log, at, id) }

    if entry.event is :reopened { is_reopened[entry.stop] = true }
    if entry.event is not :dropped or is_reopened[entry.stop] { continue }
    if map.stops[entry.stop].status is not :dropped { return false }
  }

  true
}

// Whether each marked stop has had just the rides that the log has for it.
fn markings_match(map: Roads, log: [Entry]) -> Bool {
  claim result == every id, stop in map.stops {
    if stop.marking is some(marking) { marking.rides == log.count(entry => is_ride_to(entry, id)) }
  }

  var rides = List.filled(map.stops.size, 0)
  for at, entry in log {
    invariant every id in 0..map.stops.size {
      rides[id] == log[..at].count(earlier => is_ride_to(earlier, id))
    }

    if entry.event is :report(:ride) { rides[entry.stop] += 1 }
  }

  for id, stop in map.stops {
    if stop.marking is some(marking) and marking.rides != rides[id] { return false }
  }

  true
}

// No journal that the program can hold is refused or altered on its way back in.
pub proof fn saved_journal_is_restored(journal: Journal) {
  claim restore(journal.stand_in()) == journal
}
