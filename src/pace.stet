// Learns what size and kind of step the writer really takes, and chooses the next sign. It reads
// only reports, and never their dates, so a silent day can't count against anything.
import ./journal { Entry, Journal }
import ./roads { StopId }
import ./step { Distance, Kind, Step }
import ./tally { Tally }

// People change, so older reports than these are forgotten.
pub const remembered_reports = 30

// Chances are percentages.
const even_chance = 50
const worth_a_try = 25

pub type Pace {
  recent: List<Entry>,
  was_hope_too_far: Bool,  // the last report was a wait on a destination
}

// The writer never says how far off a destination is, so its reports count toward no size.
pub fn Pace.of(book: Journal) -> Pace {
  reports = book.log.filter(entry => entry.is_report())
  on_steps = reports.filter(entry => not book.roads.is_destination(entry.stop))
  Pace {
    recent: copy on_steps.last_items(remembered_reports),
    was_hope_too_far: reports.last() is some(last)
      and last.event is :report(:wait)
      and book.roads.is_destination(last.stop),
  }
}

pub fn Pace.is_unknown(self) -> Bool { @recent.is_empty() }

pub fn Pace.at_distance(self, distance: Distance) -> Tally {
  Tally.of(@recent.filter(entry => entry.step.distance == distance))
}

pub fn Pace.of_kind(self, kind: Kind) -> Tally {
  Tally.of(@recent.filter(entry => entry.step.kind == kind))
}

// The chance of a ride that's assumed before there are any reports.
table first_guess(distance: Distance) -> Int {
  :minutes => 80
  :hour    => 60
  :day     => 40
  :longer  => 25
}

// The guess weighs as much as two reports, and getting part of the way as much as half a ride.
fn chance(record: Tally, guess: Int) -> Int {
  (100 * record.rides + 50 * record.stretches + 2 * guess) / (record.tries() + 2)
}

fn Pace.distance_chance(self, distance: Distance) -> Int {
  chance(@at_distance(distance), first_guess(distance))
}

fn Pace.kind_chance(self, kind: Kind?) -> Int {
  chance(@of_kind(kind else return even_chance), even_chance)
}

// The farthest distance that the writer has covered, and is likely to cover again.
pub fn Pace.stride(self) -> Distance? {
  Distance.all.last_where(distance => {
    @at_distance(distance).rides > 0 and @distance_chance(distance) >= even_chance
  })
}

pub fn Pace.best_kind(self) -> Kind? {
  Kind.all
    .filter(kind => @of_kind(kind).rides > 0 and @kind_chance(kind) > even_chance)
    .max_by(kind => @kind_chance(kind))
}

// The distance to try next.
pub fn Pace.aim(self) -> Distance {
  by_steps = @aim_by_steps()
  if not @was_hope_too_far { return by_steps }

  // A destination has no size to aim nearer than, so only the limit for any wait applies.
  by_steps.at_most(@farthest_after_a_wait())
}

// Aims nearer than the last step after a wait, and farther after a ride.
fn Pace.aim_by_steps(self) -> Distance {
  last = @recent.last() else return :minutes
  tried = last.step.distance
  match last.event {
    :report(:wait) => (tried.nearer() else tried).at_most(@farthest_after_a_wait())
    :report(:ride) => {
      farther = tried.farther() else return tried
      if @stride() is some(usual) and usual.is_beyond(tried) { return usual }
      if @distance_chance(farther) >= worth_a_try { farther } else { tried }
    }
    else => tried
  }
}

// Someone who has just waited isn't asked for more than their stride, and never for days or weeks.
fn Pace.farthest_after_a_wait(self) -> Distance { (@stride() else Distance.hour).at_most(:day) }

// Chances alone would always favor the smallest step, so being far from the aim counts heavily.
fn Pace.appeal(self, candidate: Step) -> Int {
  off_aim = (Int(candidate.distance) - Int(@aim())).abs()
  @distance_chance(candidate.distance) * @kind_chance(candidate.kind) / (1 + 2 * off_aim)
}

// Returns the stop for the next sign, out of all that can be offered.
pub fn choose(book: Journal) -> StopId? {
  claim if result is some(id) { book.can_offer(id) }
  claim if result is none {
    every id in 0..book.roads.stops.size { not book.can_offer(id) }
  }

  favorite(book, book.stops_to_offer())
}

// Returns whichever of these stops suits the writer best. A tie goes to the newest.
pub fn favorite(book: Journal, among: [StopId]) -> StopId? {
  claim if result is some(id) { among.has(id) } else { among.is_empty() }

  learned = Pace.of(book)
  among.max_by(id => (learned.appeal(book.step(id)), id))
}

// A "no" to a destination never makes the journal aim farther.
pub proof fn no_to_a_destination_aims_no_farther(was: Journal, now: Journal, answer: Entry) {
  require now.roads == was.roads, now.log == was.log + [answer]
  require answer.event is :report(:wait), now.roads.is_destination(answer.stop)
  claim not Pace.of(now).aim().is_beyond(Pace.of(was).aim())
}
