// A novel (0) needs a chapter (1), which needs a page (2). A class (3) is another way toward the
// novel, and a marathon (4) is a destination of its own.
fn sample() -> Roads {
  var roads = Roads {}
  towards: List<StopId?> = [none, 0, 1, 0, none]
  for toward in towards {
    _ = roads.add(Step { words: "a stop", distance: :hour }, toward)
  }

  roads
}

fn Roads.clear_stops(self) -> List<StopId> {
  var ids = List<StopId>()
  for id in 0..@stops.size {
    if @is_clear(id) { ids.push(id) }
  }

  ids
}

test "only the near end of each road is clear" {
  expect sample().clear_stops() == [2, 3, 4]
  expect sample().destination_of(each(0..4)) == 0
}

test "reaching a stop clears the way to the next" {
  var roads = sample()
  roads.close(2, :reached)
  expect roads.clear_stops() == [1, 3, 4]
}

test "dropping a destination closes its unfinished stops, and no others" {
  var roads = sample()
  roads.close(3, :reached)
  roads.close(0, :dropped)
  expect roads.stops.map(stop => stop.status) == [:dropped, :passed, :passed, :reached, :ahead]
}

test "a saved map whose roads run in a circle is refused" {
  saved = json.encode(sample())
  expect json.try_decode<Roads>(saved) == sample()
  expect json.try_decode<Roads>(saved.replace(`"toward":0`, `"toward":2`)) is none
}
