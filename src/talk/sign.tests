// When the sign is due, and so gets the day's question.
import ../helpers { day }

// Each of these leaves the sign of first_day on its stop, in the same words.
fn each_touch() -> List<Str> { each(["pick 2"], ["reword 2", "Write a page!", "1", "4"]) }

// --- Days and the clock

test "a second visit on the same day shows the same sign" {
  var talk = Talk.begin(first_day().book, day(0))
  expect talk.heard().contains("WRITE A PAGE") and talk.book == first_day().book
}

test "the next day's visit asks about the sign" {
  var talk = first_day()
  opening = talk.return_after(1, [])
  expect opening.contains("Your sign from 4 January 2027") and opening.contains("Did you get to")
}

test "a terminal that's left open overnight takes the next day's report" {
  var talk = first_day()
  talk.hear("", day(1))
  expect talk.heard().contains("Did you get to")
  expect talk.tell(["some"]).contains("Your sign for tomorrow")
  expect talk.book.log[2].event == :report(:stretch) and talk.book.log[2].date == day(1)
}

test "a sign from a clock that ran ahead isn't asked about once its own day comes" {
  var talk = first_day()
  expect talk.return_after(-1, []).contains("Did you get to")
  talk.hear(each("map", "undo", "pick 1"), day(0))
  expect not talk.heard().contains("Did you get to")
}

// --- A sign that's written anew

test "a sign can't get a wait on the day it's written" {
  var talk = first_day()
  expect talk.tell(["no"]).contains("until tomorrow") and talk.book == first_day().book
}

test "a sign can't get a wait on the day it's reworded" {
  var talk = Talk.begin(Journal.new(), day(0))
  _ = talk.tell(["Run a marathon", "Run 5k", "2", "4"])
  answer = talk.return_after(1, ["reword", "Run 1k", "1", "4"])
  expect answer.contains("Your sign for tomorrow: +------------+ | RUN 1K |")
  expect not answer.contains("Did you get to")
  expect talk.tell([each("no", "some")]).contains("until tomorrow")
  expect not talk.book.log.any(entry => entry.is_report())

  expect not talk.return_after(1, ["no"]).contains("That's twice") and talk.book.can_offer(1)
}

test "a destination on the sign can't get a wait on the day it's reworded" {
  var talk = Talk.begin(Journal.new(), day(0))
  _ = talk.tell(["Run a marathon", ""])
  expect talk.return_after(1, ["reword", "Run a mile", "no"]).contains("until tomorrow")
}

test "a sign that's changed and then changed back is written anew" {
  var talk = first_day()
  _ = talk.tell(["nearer 1", "Join a class", "2", "2"])
  there_and_back: List<Str> = each(
    ["pick 3", "pick 2"],
    ["reword", "Write a line", "2", "1", "reword", "Write a page", "2", "1"],
  )
  expect talk.return_after(1, there_and_back).contains("Your sign for tomorrow")
  expect talk.tell([each("no", "some")]).contains("until tomorrow")
}

// --- A sign that keeps its date

test "picking the stop that's on the sign changes nothing, and the answer is still taken" {
  var talk = first_day()
  answer = talk.return_after(1, [each("pick", "pick 2")])
  expect answer.starts_with("Your sign from 4 January 2027") and answer.contains("Did you get to")
  expect talk.book == first_day().book
  expect talk.tell(["undo"]).contains("nothing to take back")
  expect talk.tell(["some"]).contains("Part of the way")
}

test "the sign in the same words is still asked about, and is logged as it now reads" {
  var talk = first_day()
  answer = talk.return_after(1, ["reword", "write a PAGE!", "1", "4"])
  expect answer.contains("Your sign from 4 January 2027")
    and answer.contains(`Did you get to "write a PAGE!"?`)

  _ = talk.tell(["no"])
  reworded = Step { words: "write a PAGE!", distance: :minutes, kind: :practice }
  expect talk.book.log[2..].map(entry => (entry.event, entry.step))
    == [(:reworded, reworded), (:report(:wait), reworded)]
}

test "a destination on the sign is still asked about in the same words" {
  var talk = Talk.begin(Journal.new(), day(0))
  _ = talk.tell(["Run a marathon", ""])
  expect talk.return_after(1, ["reword", "Run a marathon!", "some"]).contains("Part of the way")
}

test "touching the sign after Enter doesn't ask again, but an answer is still taken" {
  var talk = first_day()
  _ = talk.return_after(1, [""])
  expect not talk.tell(each_touch()).contains("Did you get to")
  expect talk.tell(["some"]).contains("Part of the way")
}

test "touching a sign that's dated today doesn't make it due" {
  var talk = first_day()
  if each(false, true) { _ = talk.return_after(1, ["some"]) }
  expect talk.tell(each_touch()).contains("Your sign for tomorrow")
  expect talk.tell([each("no", "some")]).contains("until tomorrow")
}

test "rewording another stop leaves the day's question" {
  var talk = first_day()
  expect talk.return_after(1, ["reword 1", "Write a novella"]).contains("Did you get to")
}

test "marking the sign's stop shows the sign, and leaves the day's question" {
  var talk = first_day()
  answer = talk.return_after(1, [each("repeat", "Repeat 2."), "999"])
  expect answer.starts_with("Stop 2 is marked for 999 rides. Your sign from 4 January 2027")
  expect answer.contains(`"Write a novel". Ride 1 of 999 is next. Did you get to`)

  back_to_one = talk.tell(["repeat", "1"])
  expect back_to_one.starts_with("Stop 2 is marked for 1 ride. Your sign")
    and not back_to_one.contains("is next")
  expect talk.tell(["yes"]).contains("is behind you")
}

// --- Rides to another stop

test "a ride that wasn't on the sign counts once, and the sign is still asked about" {
  var talk = first_day()
  _ = talk.tell(["nearer 1", "Join a class", "2", "2"])
  expect talk.return_after(1, ["did 3", "did 3"]).contains("Did you get to")
  expect talk.tell(["story"]).contains("In all: 1 ride.")
}

test "an early ride that wasn't on the sign leaves the day's question" {
  var talk = practicing()
  _ = talk.tell(["nearer 1", "Join a class", "4", "2", "pick 3"])
  expect talk.return_after(1, ["did 2"])
    .starts_with(`That's ride 1 of 3 to "Write a page". Did you get to "Join a class"?`)
}

test "after a word about another stop, the day's question names its own" {
  var talk = first_day()
  _ = talk.tell(["nearer 1", "Join a class", "2", "2"])
  expect talk.return_after(1, ["did 3"]).contains(`is behind you. Did you get to "Write a page"?`)
}
