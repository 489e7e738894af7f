// --- Taking back a change

test "a report that was a slip can be taken back" {
  var talk = first_day()
  _ = talk.return_after(1, ["no", "Write a line", "1", "1"])
  expect talk.tell(["undo"]).contains("What's a stop") and talk.book.roads.stops.size == 2
  expect talk.tell(["undo"]).contains("Did you get to") and talk.book == first_day().book
  expect talk.tell(["undo"]).contains("nothing to take back")
}

test "undo takes back a report, even once Enter has let the next sign go up" {
  var talk = first_day()
  expect talk.return_after(1, [each("yes", "no"), "", "undo"]).contains("Taken back")
  expect talk.book == first_day().book
}

test "a marking can be taken back, even one that reached its stop" {
  var talk = practicing()
  _ = talk.tell(["did"])
  before = talk.book
  expect talk.tell(["repeat", each("1", "5"), "undo"]).starts_with("Taken back. How many rides")
  expect talk.book == before
}

test "undo takes a reopening back, with the sign and the day's question" {
  var talk = first_day()
  _ = talk.tell(["road", "Join a class", "2", "2"])
  before = talk.book
  expect talk.return_after(1, ["reopen 2", "undo"]).contains(`Did you get to "Join a class"?`)
  expect talk.book == before
}

// --- Taking back a question

test "undo in the middle of a step takes back only that step" {
  var talk = first_day()
  expect talk.return_after(1, ["no", "Wrte a lin", "undo"]).contains("What's a stop")
  expect talk.book.log.count(entry => entry.is_report()) == 1
}

test "undo at a command that was typed by mistake keeps the ride before it" {
  var talk = first_day()
  _ = talk.tell(["nearer 1", "Join a class", "2", "2", "did 3"])
  before = talk.book
  slip = each("hope", "nearer 2", "road 1", "road 2", "reword 2", "repeat 2")
  expect talk.tell([slip, "undo"]) == "Scratch that. (map, story, help or quit)"
  expect talk.book == before
}

test "the same question is withdrawn if the writer brought it up, and not if the traveler did" {
  var talk = first_day()
  (change, command) = each(("no", "nearer"), ("yes", "nearer"), ("drop 1", "hope"))
  _ = talk.return_after(1, [change])
  question = talk.tell([command])
  expect talk.tell(["undo"]).starts_with("Scratch that.") and talk.book.log.size == 3

  var unasked = first_day()
  expect unasked.return_after(1, [change]).ends_with(question)
  expect unasked.tell(["undo"]).starts_with("Taken back.") and unasked.book == first_day().book
}

test "a question that undo brings back still belongs to whoever brought it up" {
  var talk = first_day()
  (opening, answer) = each(("map", "Taken back."), ("nearer", "Scratch that."))
  _ = talk.return_after(1, ["no", opening, "Write a line"])
  if each(false, true) { _ = talk.tell(["1", "1"]) }
  expect talk.tell(["undo"]).contains("What's a stop")
  expect talk.tell(["undo"]).starts_with(answer)
}

test "a command that's refused brings up no question for undo to withdraw" {
  var talk = first_day()
  _ = talk.tell(["nearer 1", "Join a class", "2", "2", "did 3"])
  expect talk.tell([each("repeat 1", "reword 3", "nearer 9"), "undo"]).starts_with("Taken back.")
}
