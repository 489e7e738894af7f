// What the random visits in model.tests have typed, and what the spec says follows from it. This is
// kept without any of the journal's code. Stops are numbered from 1, as the writer sees them.

pub data Place { word: Int, toward: Int?, is_closed: Bool = false, rides: Int = 0, takes: Int = 1 }
pub data Held { number: Int, since: Int }

pub type Deed =
  | ride
  | early_ride(number: Int)
  | stretch
  | wait
  | marking(rides: Int)
  | reopening
  | planning

pub data Note { day: Int, deed: Deed, word: Int }

pub data Record {
  places: List<Place> = [],
  waits: List<(Int, Int)> = [],  // a stop with no ride since, and its word at the time
  retired: List<Int> = [],
  sign: Held? = none,
  gave_way: Int? = none,     // the stop whose early ride has just taken it off the sign
  reported: List<Int> = [],  // the stop of each report, in the order that they were typed
  notes: List<Note> = [],
}

// The stop itself, and each one from there to its destination.
fn Record.road_from(self, number: Int) -> List<Int> {
  var road: List<Int> = [number], at = number
  while @places[at - 1].toward is some(next) {
    road.push(next)
    at = next
  }

  road
}

pub fn Record.wanted(self) -> List<Int> {
  var numbers = List<Int>()
  for number in 1..=@places.size {
    if @road_from(number).all(on => not @places[on - 1].is_closed) { numbers.push(number) }
  }

  numbers
}

pub fn Record.may_be_suggested(self) -> List<Int> {
  wanted = @wanted()
  wanted.filter(number => {
    not @retired.has(@places[number - 1].word)
      and wanted.all(other => other == number or not @road_from(other).has(number))
  })
}

// The stops that the next sign may be on.
pub fn Record.may_go_up(self) -> List<Int> {
  ridden = @gave_way else return @may_be_suggested()
  others = @may_be_suggested()
    .filter(number => { number != ridden and @places[number - 1].toward is not none })

  // Going back through the reports, each step drops out at its last, until just one is left.
  var waiting = others
  for number in reverse @reported {
    if waiting.size > 1 { waiting.retain(other => other != number) }
  }

  if waiting.is_empty() { [ridden] } else { waiting }
}

fn Record.note(edit self, number: Int, deed: Deed, today: Int) {
  @notes.push(Note { day: today, deed, word: @word_of(number) })
  if deed is :ride | :early_ride(_) | :stretch | :wait { @reported.push(number) }
}

pub fn Record.add(edit self, word: Int, toward: Int?, today: Int) {
  @places.push(Place { word, toward })
  @note(@places.size, :planning, today)
}

pub fn Record.drop(edit self, number: Int, today: Int) {
  @note(number, :planning, today)
  @close_those_before(number)
  @places[number - 1].is_closed = true
}

fn Record.close_those_before(edit self, number: Int) {
  for other in @wanted() {
    if other != number and @road_from(other).has(number) { @places[other - 1].is_closed = true }
  }
}

pub fn Record.is_reached(self, number: Int) -> Bool {
  @places[number - 1].rides == @places[number - 1].takes
}

// The closed stops from this one to its destination, beginning with its own.
pub fn Record.closed_from(self, number: Int) -> List<Int> {
  @road_from(number).filter(on => @places[on - 1].is_closed)
}

pub fn Record.reopen(edit self, number: Int, today: Int) {
  @note(number, :reopening, today)
  @places[number - 1].is_closed = false
  @pick(number, today)
}

pub fn Record.ride(edit self, number: Int, today: Int) {
  @close_those_before(number)
  @waits.retain(((stop, _)) => stop != number)
  @places[number - 1].rides += 1
  if @places[number - 1].rides == @places[number - 1].takes {
    @places[number - 1].is_closed = true
    return @note(number, :ride, today)
  }

  @note(number, :early_ride(number), today)
  if @sign?.number == number { (@sign, @gave_way) = (none, number) }
}

pub fn Record.mark(edit self, number: Int, rides: Int, today: Int) {
  @note(number, :marking(rides), today)
  @places[number - 1].takes = rides
  if @is_reached(number) {
    @close_those_before(number)
    @places[number - 1].is_closed = true
  }
}

fn Record.wait(edit self, number: Int, today: Int) {
  @note(number, :wait, today)
  word = @places[number - 1].word
  if @waits.any(((_, was)) => was == word) { @retired.push(word) }

  @waits.push((number, word))
  @sign = none
}

pub fn Record.word_of(self, number: Int) -> Int { @places[number - 1].word }

pub fn Record.destination_of(self, number: Int) -> Int { @road_from(number).last() else number }

// The stop that the writer can answer about today.
pub fn Record.due(self, today: Int) -> Int? {
  if @sign is some(held) and held.since != today { held.number } else { none }
}

pub fn Record.answer(edit self, answer: Str, today: Int) {
  number = @due(today) else return
  match answer {
    "yes" => @ride(number, today)
    "no" => @wait(number, today)
    "some" => {
      @note(number, :stretch, today)
      @sign = Held { number, since: today }
    }
    else => {}
  }
}

pub fn Record.reword(edit self, number: Int, word: Int, today: Int) {
  if @sign?.number == number and word != @word_of(number) { @sign = Held { number, since: today } }
  @places[number - 1].word = word
  @note(number, :planning, today)
}

pub fn Record.pick(edit self, number: Int, today: Int) {
  if @sign?.number == number { return }
  if @may_be_suggested().has(number) { @sign = Held { number, since: today } }
}
