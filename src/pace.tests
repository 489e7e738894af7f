import ./helpers { a_step, day, try_out }
import ./journal { Outcome }
import ./page { Page }
import ./views

// Adds steps toward stop 0, and reports on each. None is left unfinished.
fn Journal.try_new_steps(
  edit self,
  times: Int,
  distance: Distance,
  kind: Kind,
  outcome: Outcome,
  on: Int = 1,
) {
  for _ in 0..times {
    id = @add_nearer(0, a_step("Step {@log.size}", distance, kind), day(on - 1))
    try_out(edit self, id, outcome, on)
    if outcome is not :ride { @drop(id, day(on)) }
  }
}

fn Journal.try_a_new_hope(edit self, outcome: Outcome) {
  id = @add_hope(a_step("Hope {@log.size}", :longer), day(0))
  try_out(edit self, id, outcome, 1)
}

fn hopeful() -> Journal {
  var book = Journal.new()
  _ = book.add_hope(a_step("Open a bakery", :longer), day(0))
  book
}

fn chosen_among(book: Journal, steps: [Step]) -> Step {
  var with_steps = copy book
  for candidate in steps { _ = with_steps.add_nearer(0, candidate, day(1)) }
  with_steps.step(choose(with_steps) else panic("every step can be offered"))
}

fn chosen_distance(book: Journal) -> Distance {
  chosen_among(book, Distance.all.map(distance => a_step(distance.name, distance))).distance
}

fn pace_page(book: Journal) -> Page {
  var said = Page.new()
  views.habits(book, edit said)
  said
}

expect choose(Journal.new()) is none
expect chosen_distance(hopeful()) == :minutes

test "each ride aims farther, and a wait aims nearer" {
  var book = hopeful()
  book.try_new_steps(1, :minutes, :make, :ride)
  expect chosen_distance(book) == :hour
  book.try_new_steps(1, :hour, :make, :ride)
  expect chosen_distance(book) == :day
  book.try_new_steps(1, :day, :make, :wait)
  expect chosen_distance(book) == :hour
}

test "someone who has had no ride yet isn't asked for more than an hour" {
  var book = hopeful()
  book.try_new_steps(1, :longer, :make, :wait)
  expect chosen_distance(book) == :hour
}

test "a wait aims nearer than its step, even if that's farther than the aim before" {
  var book = hopeful()
  expect Pace.of(book).aim() == :minutes
  book.try_new_steps(1, :day, :make, :wait)
  expect Pace.of(book).aim() == :hour
}

test "a wait on the destination itself aims back at the writer's stride" {
  var book = hopeful()
  book.try_new_steps(1, :hour, :make, :ride)
  try_out(edit book, 0, :wait, 2)
  expect chosen_distance(book) == :hour
}

test "a wait on the destination doesn't ask more of someone who has had no ride" {
  var book = hopeful()
  book.try_new_steps(each(0, 1), :minutes, :make, :wait)
  try_out(edit book, 0, :wait, 2)
  expect chosen_distance(book) == :minutes
}

test "a size that keeps getting waits is left alone, until those waits are long past" {
  var book = hopeful()
  book.try_new_steps(2, :day, :make, :wait)
  book.try_new_steps(10, :hour, :make, :ride)
  expect chosen_distance(book) == :hour and Pace.of(book).stride() == :hour
  book.try_new_steps(20, :hour, :make, :ride)
  expect chosen_distance(book) == :day
}

test "one small ride doesn't hold back someone with a long stride" {
  var book = hopeful()
  book.try_new_steps(4, :day, :make, :ride)
  book.try_new_steps(1, :minutes, :make, :ride)
  expect chosen_distance(book) == :day
}

test "the kind that gets rides is chosen" (liked: Kind, avoided: Kind) {
  if liked == avoided { return }
  var book = hopeful()
  book.try_new_steps(2, :hour, avoided, :wait)
  book.try_new_steps(2, :hour, liked, :ride)
  expect Pace.of(book).best_kind() == liked
  expect chosen_among(book, [a_step("A", :hour, liked), a_step("B", :hour, avoided)]).words == "A"
}

test "a tie goes to the newest stop" {
  expect chosen_among(hopeful(), [a_step("A"), a_step("B")]).words == "B"
}

test "silent days between the reports change nothing that's learned" (
  reports: List<(Distance, Kind, Outcome, u8)>,
) {
  var daily = hopeful(), with_gaps = hopeful(), on = 0
  for number, (distance, kind, outcome, gap) in reports {
    on += 1 + Int(gap)
    daily.try_new_steps(1, distance, kind, outcome, number + 1)
    with_gaps.try_new_steps(1, distance, kind, outcome, on)
  }

  var choices = List<Step>()
  for distance in Distance.all {
    choices.extend(Kind.all.map(kind => a_step("Next", distance, kind)))
  }

  expect chosen_among(with_gaps, choices) == chosen_among(daily, choices)
  expect pace_page(with_gaps) == pace_page(daily)
}

test "sizes and kinds are learned only from steps that the writer described" (
  reports: List<(Distance, Kind, Outcome, Outcome?)>,
) {
  var steps_alone = hopeful(), with_hopes = hopeful()
  for (distance, kind, outcome, on_a_hope) in reports {
    // The writer is never asked for a destination's size.
    if on_a_hope is some(answer) { with_hopes.try_a_new_hope(answer) }
    steps_alone.try_new_steps(1, distance, kind, outcome)
    with_hopes.try_new_steps(1, distance, kind, outcome)
  }

  expect pace_page(with_hopes) == pace_page(steps_alone)
}

test "after any reports, a no to a destination aims at the nearer of the stride and the steps' aim" (
  reports: List<(Distance, Outcome, Outcome?)>,
) {
  var steps_alone = hopeful(), with_hopes = hopeful()
  for (distance, outcome, on_a_hope) in reports {
    steps_alone.try_new_steps(1, distance, :make, outcome)
    with_hopes.try_new_steps(1, distance, :make, outcome)
    if on_a_hope is some(answer) { with_hopes.try_a_new_hope(answer) }
  }

  before = Pace.of(with_hopes).aim()
  with_hopes.try_a_new_hope(:wait)
  after = Pace.of(with_hopes).aim()
  expect not after.is_beyond(before)

  by_steps = Pace.of(steps_alone)
  expect Int(after)
    == min(Int(by_steps.aim()), min(Int(by_steps.stride() else Distance.hour), Int(Distance.day)))
}
