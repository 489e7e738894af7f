// The map of stops. Each stop leads toward one farther stop, and a destination leads no farther.
import json { Json }
import ./step { Step }

// A stop's position on the map. Stops are never removed, so it doesn't change.
pub type StopId = Int

pub type Status =
  | ahead  // still wanted, and not finished
  | reached
  | dropped
  | passed  // no longer needed, since the stop that it led to was reached or dropped

pub const most_rides = 999
pub type RideCount = Int where 1 <= it <= most_rides

// How many rides a marked stop has had, and how many it takes in all.
pub data Marking { rides: Size, wanted: RideCount }

// A stop that was never marked takes one ride.
pub data Stop {
  step: Step,
  toward: StopId? = none,
  status: Status = :ahead,
  marking: Marking? = none,
}

// The file keeps the name that it has always had for a marking.
pub Stop is Json { marking as "run" }

// A marking for one ride isn't shown, since any stop takes that.
pub fn Stop.marking_for_several(self) -> Marking? {
  if @marking is some(marking) and marking.wanted > 1 { marking } else { none }
}

pub type Roads { pub readonly stops: List<Stop> = [] }
  // Roads never run in a circle, and an unfinished stop never leads to a closed one.
  claim every id, stop in @stops {
    if stop.toward is some(next) {
      0 <= next < id and (stop.status is not :ahead or @stops[next].status is :ahead)
    }
  }

  // A marked stop is no destination, has no ride too many, and is reached just when it has them
  // all.
  claim every stop in @stops {
    if stop.marking is some(marking) {
      stop.toward is not none
        and marking.rides <= marking.wanted
        and (stop.status is :reached) == (marking.rides == marking.wanted)
    }
  }

  claim every method except [reopen] { keeps_the_past(old @stops, @stops) }

pub Roads is Json

pub fn Roads.new() -> Roads { Roads {} }

pub fn Roads.has(self, id: StopId) -> Bool { 0 <= id < @stops.size }
pub fn Roads.is_ahead(self, id: StopId) -> Bool { @has(id) and @stops[id].status is :ahead }
pub fn Roads.is_destination(self, id: StopId) -> Bool { @stops[id].toward is none }

// Whether the writer could set out for this stop now.
pub fn Roads.is_clear(self, id: StopId) -> Bool {
  @is_ahead(id) and not @stops.any(stop => stop.toward == id and stop.status is :ahead)
}

// Whether this stop was closed without being reached, and would lead somewhere that's still wanted.
pub fn Roads.can_reopen(self, id: StopId) -> Bool {
  @has(id)
    and @stops[id].status is :dropped | :passed
    and if @stops[id].toward is some(next) { @is_ahead(next) } else { true }
}

// Counts the rides to a stop that's still ahead.
pub fn Roads.rides_so_far(self, id: StopId) -> Size { @stops[id].marking?.rides else 0 }

// How many more rides a marked stop takes, unless it has had them all.
pub fn Roads.rides_left(self, id: StopId) -> RideCount? {
  marking = try @stops[id].marking
  RideCount.of(marking.wanted - marking.rides)
}

pub fn Roads.last_clear(self) -> StopId? {
  for id in reverse 0..@stops.size {
    if @is_clear(id) { return id }
  }

  none
}

pub fn Roads.destination_of(self, id: StopId) -> StopId {
  require @has(id)

  var at = id
  while @stops[at].toward is some(next) { at = next }
  at
}

// Follows the closed stops beyond this one to the first that was reached, or else to the farthest.
pub fn Roads.closed_beyond(self, id: StopId) -> StopId {
  require @has(id)

  var at = id
  while @stops[at].status is not :reached {
    next = @stops[at].toward else break
    if @is_ahead(next) { break }
    at = next
  }

  at
}

pub fn Roads.add(edit self, take step: Step, toward: StopId?) -> StopId {
  require if toward is some(next) { @is_ahead(next) }
  claim result == (old @stops).size
  claim @stops == old @stops + [Stop { step: old step, toward }]

  @stops.push(Stop { step, toward })
  @stops.size - 1
}

pub fn Roads.reword(edit self, id: StopId, take step: Step) {
  require @is_ahead(id)

  @stops[id].step = step
}

// Sets how many rides a stop takes in all. If it has had that many, it's reached.
pub fn Roads.mark(edit self, id: StopId, wanted: RideCount) {
  require @is_ahead(id), not @is_destination(id), @rides_so_far(id) <= wanted
  claim @stops[id].marking == Marking { rides: old @rides_so_far(id), wanted }
  claim only_passes_others(old @stops, @stops, id)

  rides = @rides_so_far(id)
  if rides == wanted {
    @pass_stops_before(id)
    @stops[id].status = :reached
  }

  @stops[id].marking = Marking { rides, wanted }
}

// Counts a ride to a stop, which reaches it unless it's marked for more.
pub fn Roads.ride(edit self, id: StopId) {
  require @is_ahead(id)
  claim if @rides_left(id) is none { @stops[id].status is :reached } else { @is_clear(id) }
  claim only_passes_others(old @stops, @stops, id)

  @pass_stops_before(id)
  if edit @stops[id].marking is some(marking) {
    marking.rides += 1
    if marking.rides < marking.wanted { return }
  }

  @stops[id].status = :reached
}

pub fn Roads.drop(edit self, id: StopId) {
  require @is_ahead(id)
  claim @stops[id].status is :dropped and only_passes_others(old @stops, @stops, id)

  @pass_stops_before(id)
  @stops[id].status = :dropped
}

// The stops that were closed along with this one stay closed, so nothing comes before it.
pub fn Roads.reopen(edit self, id: StopId) {
  require @can_reopen(id)
  claim reopens_only(old @stops, @stops, id) and @is_clear(id)

  @stops[id].status = :ahead
}

// Closes the unfinished stops that lead to this one.
fn Roads.pass_stops_before(edit self, id: StopId) {
  require @is_ahead(id)
  claim @stops[id] == (old @stops)[id] and @is_clear(id)
  claim only_passes_others(old @stops, @stops, id)

  // A stop comes after the one that it leads to, so one pass reaches the end of every road.
  for at in id + 1..@stops.size {
    next = @stops[at].toward else continue
    if @stops[at].status is :ahead and (next == id or @stops[next].status is not :ahead) {
      @stops[at].status = :passed
    }
  }
}

// No stop has gone or leads somewhere else, and each one that was closed is just as it was.
pub spec fn keeps_the_past(earlier: [Stop], now: [Stop]) -> Bool {
  earlier.size <= now.size and every id, was in earlier {
    now[id].toward == was.toward and (was.status is :ahead or now[id] == was)
  }
}

// This stop, which wasn't reached, is unfinished again. Nothing else differs, in it or any other.
pub spec fn reopens_only(earlier: [Stop], now: [Stop], id: Int) -> Bool {
  now.size == earlier.size
    and 0 <= id < earlier.size
    and earlier[id].status is :dropped | :passed
    and now[id] == Stop { ..earlier[id], status: :ahead }
    and every other, was in earlier { other == id or now[other] == was }
}

spec fn only_passes_others(earlier: [Stop], now: [Stop], goal: Int) -> Bool {
  now.size == earlier.size
    and every other, was in earlier { other == goal or is_kept_or_passed(now, other, was, goal) }
}

// A stop is left as it was, unless it led to `goal`, or has lost the stop that it led to.
spec fn is_kept_or_passed(stops: [Stop], id: Int, was: Stop, goal: Int) -> Bool {
  0 <= id < stops.size
    and (stops[id] == was
      or (was.status is :ahead
        and stops[id] == Stop { ..was, status: :passed }
        and was.toward is some(next)
        and 0 <= next < stops.size
        and (next == goal or stops[next].status is not :ahead)))
}

// This stop is still wanted, and so is each one from here to its destination.
pub spec fn leads_somewhere_wanted(stops: [Stop], id: Int) -> Bool {
  decreases id

  if not (0 <= id < stops.size and stops[id].status is :ahead) { return false }
  next = stops[id].toward else return true
  0 <= next < id and leads_somewhere_wanted(stops, next)
}

// The road from `early` runs through `late`, however many stops lie between them.
pub spec fn comes_before(stops: [Stop], early: Int, late: Int) -> Bool {
  decreases early

  if not 0 <= early < stops.size { return false }
  next = stops[early].toward else return false
  next == late or (0 <= next < early and comes_before(stops, next, late))
}

pub proof fn ahead_is_wanted(roads: Roads, id: StopId) {
  require roads.is_ahead(id)
  claim leads_somewhere_wanted(roads.stops, id)
  decreases id

  if roads.stops[id].toward is some(next) { ahead_is_wanted(roads, next) }
}

pub proof fn only_ahead_after_ahead(roads: Roads, early: StopId, late: StopId) {
  require roads.is_ahead(early)
  claim if comes_before(roads.stops, early, late) { roads.is_ahead(late) }
  decreases early

  if roads.stops[early].toward is some(next) { only_ahead_after_ahead(roads, next, late) }
}

pub proof fn nothing_before_clear(roads: Roads, early: StopId, late: StopId) {
  require roads.is_ahead(early), roads.is_clear(late)
  claim not comes_before(roads.stops, early, late)
  decreases early

  if roads.stops[early].toward is some(next) { nothing_before_clear(roads, next, late) }
}
