// A novel (0) needs a chapter (1), which needs a page (2). A class (3) is another way toward the
// novel, and a marathon (4) is a destination of its own.
fn sample() -> Roads {
  var roads = Roads {}
  towards: List<StopId?> = [none, 0, 1, 0, none]
  for toward in towards {
    _ = roads.add(Step { words: "a stop", distance: :hour }, toward)
  }

  roads
}

fn Roads.clear_stops(self) -> List<StopId> {
  var ids = List<StopId>()
  for id in 0..@stops.size {
    if @is_clear(id) { ids.push(id) }
  }

  ids
}

test "only the near end of each road is clear" {
  expect sample().clear_stops() == [2, 3, 4]
  expect sample().destination_of(each(0..4)) == 0
}

test "reaching a stop clears the way to the next" {
  var roads = sample()
  roads.ride(2)
  expect roads.rides_left(2) is none and roads.clear_stops() == [1, 3, 4]
}

test "dropping a destination closes its unfinished stops, and no others" {
  var roads = sample()
  roads.ride(3)
  roads.drop(0)
  expect roads.stops.map(stop => stop.status) == [:dropped, :passed, :passed, :reached, :ahead]
}

test "a marked stop is reached by its last ride, and the way beyond it waits until then" {
  var roads = sample()
  roads.mark(2, 3)
  for left in [2, 1] {
    roads.ride(2)
    expect roads.rides_left(2) == left and roads.clear_stops() == [2, 3, 4]
  }

  roads.ride(2)
  expect roads.rides_left(2) is none and roads.clear_stops() == [1, 3, 4]
}

test "an early ride closes the stops before its own, and marking doesn't" {
  var roads = sample()
  _ = roads.add(Step { words: "a stop", distance: :hour }, 2)
  roads.mark(1, 2)
  expect roads.clear_stops() == [3, 4, 5]
  roads.ride(1)
  expect roads.stops.map(stop => stop.status) == [:ahead, :ahead, :passed, :ahead, :ahead, :passed]
}

test "marking a stop for the rides that it has had reaches it, and closes those before it" {
  var roads = sample()
  roads.mark(3, 5)
  roads.ride(3)
  before = roads.add(Step { words: "a stop", distance: :hour }, 3)
  roads.mark(3, 1)
  expect roads.stops[3].status == :reached and roads.stops[before].status == :passed
}

test "a closed road is reopened a stop at a time, from its far end" {
  var roads = sample()
  roads.drop(0)
  expect not roads.can_reopen(each(1, 2, 3))
  roads.reopen(0)
  expect roads.stops.map(stop => stop.status) == [:ahead, :passed, :passed, :passed, :ahead]
  expect roads.can_reopen(1) and not roads.can_reopen(2)
}

test "a stop that's unfinished, reached or on the way to a reached one can't be reopened" {
  var roads = sample()
  roads.ride(1)
  expect not roads.can_reopen(each(-1..=5))
}

test "a saved map whose marking doesn't fit its stop is refused" {
  var roads = sample()
  roads.mark(2, 3)
  saved = json.encode(roads)
  expect json.try_decode<Roads>(saved) == roads
  marking = each(`3,"wanted":3`, `4,"wanted":3`, `-1,"wanted":3`, `0,"wanted":1000`)
  expect json.try_decode<Roads>(saved.replace(`0,"wanted":3`, marking)) is none
}

test "a saved map whose roads run in a circle is refused" {
  saved = json.encode(sample())
  expect json.try_decode<Roads>(saved) == sample()
  expect json.try_decode<Roads>(saved.replace(`"toward":0`, `"toward":2`)) is none
}
