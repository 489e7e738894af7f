// A line (stop 3) is on the way to the page, and a pen (stop 4) is on the way to the line.
fn long_road() -> Talk {
  var talk = first_day()
  _ = talk.tell(["nearer 2", "Write a line", "1", "1", "nearer 3", "Find a pen", "1", "5"])
  talk
}

// The page (stop 2) got two waits and was dropped, so the novel is on the sign.
fn retired_and_dropped() -> Talk {
  var talk = first_day()
  _ = talk.return_after(1, ["no", ""])
  _ = talk.return_after(1, ["no", "drop 2"])
  talk
}

// --- Any command

test "looking at a page changes nothing, and the question is asked again" {
  var talk = first_day()
  _ = talk.return_after(1, [])
  (command, heading) = each(
    ("sign", "WRITE A PAGE"),
    ("map", "[>] 2. Write a page"),
    ("story", "THE ROAD SO FAR"),
    ("pace", "I don't know your pace yet"),
    ("help", "leave for today"),
  )
  answer = talk.tell([command])
  expect answer.contains(heading) and answer.contains("Did you get to")
  expect talk.book == first_day().book
}

test "quitting asks nothing more" {
  var talk = first_day()
  expect talk.return_after(1, ["quit"]) == "See you down the road." and talk.is_over
}

test "a command that ends with a full stop isn't written down as a hope" {
  var talk = first_day()
  expect talk.tell(["hope", "Did 2."]).contains(`"Write a page" is behind you`)
  expect talk.book.roads.stops.size == 2
}

test "a number that isn't on the map is refused" {
  var talk = first_day()
  expect talk.tell([each("drop 0", "drop 3", "drop -9223372036854775808")]).contains("Which stop?")
}

// --- road, pick and drop

test "after a wait, the writer can take another road" {
  var talk = first_day()
  expect talk.return_after(1, ["no"]).contains("say road for another road")
  _ = talk.tell(["another road", "Tell Jo the plot", "1", "3"])
  expect talk.sign_words() == "Tell Jo the plot"
  expect talk.book.roads.stops[1].status == :dropped and talk.book.roads.stops[2].toward == 0
}

test "another road to a destination keeps the destination" {
  var talk = first_day()
  _ = talk.tell(["road 1", "Join a class", "2", "2"])
  expect talk.book.roads.is_ahead(0) and talk.book.roads.stops[2].toward == 0
}

test "the writer can pick any stop that has nothing before it" {
  var talk = first_day()
  expect talk.tell(["pick 1"]).contains("unfinished stop before")
  _ = talk.tell(["nearer 1", "Join a class", "4", "2", "pick 3"])
  expect talk.sign_words() == "Join a class"
}

test "dropping a destination moves the sign to one that's still wanted" {
  var talk = first_day()
  _ = talk.tell(["hope", "See Kyoto", "Price a ticket", "1", "5", "drop 1"])
  expect talk.sign_words() == "Price a ticket"
  expect talk.tell([each("pick 2", "did 2", "nearer 1")]).contains("already behind you")
}

// --- repeat

test "only a whole number from the rides so far to 999 marks a stop" {
  var talk = practicing()
  _ = talk.tell(["did", "did", "repeat"])
  before = talk.book
  wrong = each("1", "0", "-3", "1000", "2.5", "3 rides", "ten", "yes", "no", "99999999999999999999")
  expect talk.tell([wrong]).starts_with("Give me a number from 2 to 999, or say skip. How many")
  expect talk.tell([each("", "skip")]) == "(map, story, help or quit)" and talk.book == before
}

test "a destination, or a stop that's closed, can't be marked" {
  var talk = first_day()
  expect talk.tell(["repeat 1"]).starts_with("A destination is reached once.")
  expect talk.tell(["drop 1", each("repeat 1", "repeat 2")]).contains("already behind you")
}

test "commands work while the number is asked for, and are about that stop" {
  var talk = first_day()
  expect talk.tell(["nearer 1", "Join a class", "2", "2", "repeat 3", "map"])
    .ends_with(`How many rides should "Join a class" take in all? Enter leaves it.`)
  expect talk.tell(["did"]).contains(`"Join a class" is behind you`)
}

// --- reopen

test "a reopened stop goes on the sign, dated today, in place of one that was due" {
  var talk = first_day()
  _ = talk.tell(["road", "Join a class", "2", "2"])
  answer = talk.return_after(9, [each("reopen 2", "Reopen 2.")])
  expect answer.starts_with(`"Write a page" is back on the map. Your sign for tomorrow:`)
  expect answer.count("Your sign") == 1 and answer.ends_with("(map, story, help or quit)")
  expect talk.sign_words() == "Write a page" and talk.book.roads.is_ahead(2)
  expect talk.tell([each("no", "some")]).contains("until tomorrow")
}

test "reopening a stop that's unfinished or reached changes nothing, and asks again" {
  var talk = first_day()
  _ = talk.tell(["nearer 1", "Join a class", "2", "2", "did 3", "reword 2", "Write a line"])
  before = talk.book
  (line, answer) = each(
    ("reopen", `"Write a page" is still ahead.`),
    ("reopen 1", `"Write a novel" is still ahead.`),
    ("reopen 3", `"Join a class" is already behind you.`),
    ("reopen 4", "Which stop? Say map to see their numbers."),
  )
  expect talk.tell([line]).starts_with("{answer} How long would that take?") and talk.book == before
}

test "a stop that leads to a dropped one waits until its road has been reopened" {
  var talk = long_road()
  (first, words) = each((1, "Write a novel"), (2, "Write a page"), (3, "Write a line"))
  _ = talk.tell(["drop {first}"])
  before = talk.book
  expect talk.tell(["reopen 4"])
    .starts_with("\"Find a pen\" is on the way to \"{words}\". Say reopen {first} first.")
  expect talk.book == before

  for number in first..=4 {
    expect talk.tell(["reopen {number}"]).contains("back on the map")
  }

  expect talk.book.roads == long_road().book.roads and talk.sign_words() == "Find a pen"
}

test "a stop that leads to a reached one stays closed" {
  var talk = long_road()
  _ = talk.tell(["did 2", each("", "drop 1")])
  before = talk.book
  expect talk.tell([each("reopen 3", "reopen 4")])
    .contains(`is on the way to "Write a page", which you've reached, so it stays closed.`)
  expect talk.book == before
}

test "a stop that an early ride closed can be reopened" {
  var talk = long_road()
  _ = talk.tell(["repeat 2", "3", "did 2", "reopen 3"])
  expect talk.sign_words() == "Write a line" and not talk.book.roads.is_ahead(3)
}

test "retired words are reopened off the sign, and the stop beyond them comes down" {
  var talk = retired_and_dropped()
  expect talk.sign_words() == "Write a novel"
  answer = talk.return_after(1, ["reopen 2"])
  expect answer.starts_with(`"Write a page" is back on the map. "Write a page" has stood by the`)
  expect answer.contains(`What's a stop on the way to "Write a page"?`) and talk.book.sign is none
  _ = talk.tell(["reword", "Write a bad page", "1", "1"])
  expect talk.sign_words() == "Write a bad page"
}

test "reopening retired words leaves the day's question about another road" {
  var talk = retired_and_dropped()
  _ = talk.tell(["nearer 1", "Join a class", "2", "2"])
  expect talk.return_after(1, ["reopen 2"]).contains(`back up. Did you get to "Join a class"?`)
  expect talk.book.roads.is_ahead(1)
}

test "dropping and reopening, however often, leaves the rides and the pace alone" {
  var talk = practicing()
  learned = talk.tell(["did", "pace"])
  before = talk.book.roads
  for _ in 0..30 { _ = talk.tell(["drop 2", "reopen 2"]) }
  expect talk.book.roads == before and talk.tell(["pace"]) == learned
  story = talk.tell(["story"])
  expect story.count("you unfolded") == 30 and story.count("you folded") == 30
  expect story.contains("In all: 1 ride.")
}
