// The map of stops. Each stop leads toward one farther stop, and a destination leads no farther.
import json { Json }
import ./step { Step }

// A stop's position on the map. Stops are never removed, so it doesn't change.
pub type StopId = Int

pub type Status =
  | ahead  // still wanted, and not finished
  | reached
  | dropped
  | passed  // no longer needed, since the stop that it led to was reached or dropped

pub data Stop { step: Step, toward: StopId? = none, status: Status = :ahead }

pub type Roads { pub readonly stops: List<Stop> = [] }
  // Roads never run in a circle, and an unfinished stop never leads to a closed one.
  claim every id, stop in @stops {
    if stop.toward is some(next) {
      0 <= next < id and (stop.status is not :ahead or @stops[next].status is :ahead)
    }
  }

  claim every method { keeps_the_past(old @stops, @stops) }

pub Roads is Json

pub fn Roads.new() -> Roads { Roads {} }

pub fn Roads.has(self, id: StopId) -> Bool { 0 <= id < @stops.size }
pub fn Roads.is_ahead(self, id: StopId) -> Bool { @has(id) and @stops[id].status is :ahead }
pub fn Roads.is_destination(self, id: StopId) -> Bool { @stops[id].toward is none }

// Whether the writer could set out for this stop now.
pub fn Roads.is_clear(self, id: StopId) -> Bool {
  @is_ahead(id) and not @stops.any(stop => stop.toward == id and stop.status is :ahead)
}

pub fn Roads.last_clear(self) -> StopId? {
  for id in reverse 0..@stops.size {
    if @is_clear(id) { return id }
  }

  none
}

pub fn Roads.destination_of(self, id: StopId) -> StopId {
  require @has(id)

  var at = id
  while @stops[at].toward is some(next) { at = next }
  at
}

pub fn Roads.add(edit self, take step: Step, toward: StopId?) -> StopId {
  require if toward is some(next) { @is_ahead(next) }
  claim result == (old @stops).size
  claim @stops == old @stops + [Stop { step: old step, toward }]

  @stops.push(Stop { step, toward })
  @stops.size - 1
}

pub fn Roads.reword(edit self, id: StopId, take step: Step) {
  require @is_ahead(id)

  @stops[id].step = step
}

// Closes a stop, along with the unfinished stops that led to it.
pub fn Roads.close(edit self, id: StopId, status: Status) {
  require @is_ahead(id), status is not :ahead
  claim @stops.size == (old @stops).size and @stops[id].status == status
  claim every other, was in old @stops { other == id or is_kept_or_passed(@stops, other, was) }

  @stops[id].status = status

  // A stop comes after the one that it leads to, so one pass reaches the end of every road.
  for at in id + 1..@stops.size {
    next = @stops[at].toward else continue
    if @stops[at].status is :ahead and @stops[next].status is not :ahead {
      @stops[at].status = :passed
    }
  }
}

// No stop has gone or leads somewhere else, and each one that was closed is just as it was.
pub spec fn keeps_the_past(earlier: [Stop], now: [Stop]) -> Bool {
  earlier.size <= now.size and every id, was in earlier {
    now[id].toward == was.toward and (was.status is :ahead or now[id] == was)
  }
}

// A stop is left as it was, unless it has lost the stop that it led to.
spec fn is_kept_or_passed(stops: [Stop], id: Int, was: Stop) -> Bool {
  0 <= id < stops.size
    and (stops[id] == was
      or (was.status is :ahead
        and stops[id].status is :passed
        and was.toward is some(next)
        and 0 <= next < stops.size
        and stops[next].status is not :ahead))
}

// This stop is still wanted, and so is each one from here to its destination.
pub spec fn leads_somewhere_wanted(stops: [Stop], id: Int) -> Bool {
  decreases id

  if not (0 <= id < stops.size and stops[id].status is :ahead) { return false }
  next = stops[id].toward else return true
  0 <= next < id and leads_somewhere_wanted(stops, next)
}

// The road from `early` runs through `late`, however many stops lie between them.
pub spec fn comes_before(stops: [Stop], early: Int, late: Int) -> Bool {
  decreases early

  if not 0 <= early < stops.size { return false }
  next = stops[early].toward else return false
  next == late or (0 <= next < early and comes_before(stops, next, late))
}

pub proof fn ahead_is_wanted(roads: Roads, id: StopId) {
  require roads.is_ahead(id)
  claim leads_somewhere_wanted(roads.stops, id)
  decreases id

  if roads.stops[id].toward is some(next) { ahead_is_wanted(roads, next) }
}

pub proof fn only_ahead_after_ahead(roads: Roads, early: StopId, late: StopId) {
  require roads.is_ahead(early)
  claim if comes_before(roads.stops, early, late) { roads.is_ahead(late) }
  decreases early

  if roads.stops[early].toward is some(next) { only_ahead_after_ahead(roads, next, late) }
}

pub proof fn nothing_before_clear(roads: Roads, early: StopId, late: StopId) {
  require roads.is_ahead(early), roads.is_clear(late)
  claim not comes_before(roads.stops, early, late)
  decreases early

  if roads.stops[early].toward is some(next) { nothing_before_clear(roads, next, late) }
}
