import json
import random
import ./helpers { day }

// Returns what has been said as one line, so that tests needn't know where it wraps.
fn Talk.heard(edit self) -> Text { tidy(@take_page().lines.join(" ")) }

// Types each line, and returns the answer to the last.
fn Talk.tell(edit self, lines: [Str]) -> Text {
  for line in lines {
    _ = @take_page()
    @hear(line, @today)
  }

  @heard()
}

fn Talk.sign_words(self) -> Text? { @book.step((try @book.sign).stop).words }

// A novel (stop 1), with a page (stop 2) on the sign.
fn first_day() -> Talk {
  var talk = Talk.begin(Journal.new(), day(0))
  _ = talk.tell(["Write a novel", "Write a page", "2", "1"])
  talk
}

test "a first visit goes from a hope to a sign" {
  var talk = Talk.begin(Journal.new(), day(0))
  expect talk.heard().contains("Where do you hope to get to?")
  expect talk.tell(["Write a novel"]).contains(`a stop on the way to "Write a novel"`)
  expect talk.tell(["Write a page", "2", "1"]).contains(
    `| WRITE A PAGE | +------------------+ That's about an hour of making something, on the way`
  )
}

test "the hope itself can go on the sign" {
  var talk = Talk.begin(Journal.new(), day(0))
  _ = talk.tell(["Write a novel", each("", "no", "skip")])
  expect talk.sign_words() == "Write a novel"
}

test "an answer that doesn't fit is asked for again" {
  var talk = Talk.begin(Journal.new(), day(0))
  expect talk.tell(["Write a novel", "yes"]).contains("What's a stop")
  expect talk.tell(["Write a page", "9"]).contains("How long")
  expect talk.tell(["hour", "9"]).contains("What kind")
  _ = talk.tell([""])
  expect talk.book.step(1) == Step { words: "Write a page", distance: :hour }
}

test "leaving in the middle of a step says so, and still leaves a sign" {
  var talk = Talk.begin(Journal.new(), day(0))
  _ = talk.tell(["Write a novel", "Write a page"])
  talk.end(talk.today)
  expect talk.heard().contains("half written") and talk.sign_words() == "Write a novel"
}

test "a second visit on the same day shows the same sign" {
  var talk = Talk.begin(first_day().book, day(0))
  expect talk.heard().contains("WRITE A PAGE") and talk.book == first_day().book
}

// Ends the visit, and comes back some days later to type these lines.
fn Talk.return_after(edit self, days: Int, lines: [Str]) -> Text {
  @end(@today)
  self = Talk.begin(@book, @today.plus_days(days) else panic("the day is off the calendar"))
  @tell(lines)
}

test "the next day's visit asks about the sign" {
  var talk = first_day()
  opening = talk.return_after(1, [])
  expect opening.contains("Your sign from 4 January 2027") and opening.contains("Did you get to")
}

test "a wait asks for a nearer stop, and its ride aims farther again" {
  var talk = first_day()
  expect talk.return_after(1, ["no"])
    .contains(`on the way to "Write a page"? Look for one that takes a few minutes`)
  _ = talk.tell(["Write a line", "1", "1"])
  expect talk.sign_words() == "Write a line"
  _ = talk.return_after(1, ["yes"])
  expect talk.sign_words() == "Write a page"
  expect talk.return_after(1, ["yes"]).contains(
    `on the way to "Write a novel"? Look for one that takes most of a day. Lately, making something`
  )
}

test "a step that got two waits isn't offered again, and can't be written again" {
  var talk = first_day()
  _ = talk.return_after(1, ["no", ""])
  expect talk.sign_words() == "Write a page"
  expect talk.return_after(1, ["no"]).contains("That's twice")
  expect talk.tell(["write a page."]).contains("Try different ones")
  expect talk.return_after(1, []).contains("won't go back on the sign") and talk.book.sign is none
  _ = talk.tell(["Write a line", "1", "1"])
  expect talk.return_after(1, ["yes"]).contains(`on the way to "Write a page"?`)
  expect talk.book.sign is none
}

test "one wait each on 15k and 1.5k retires neither" {
  var talk = Talk.begin(Journal.new(), day(0))
  _ = talk.tell(["Run a marathon", "Run 15k", "2", "4"])
  _ = talk.return_after(1, ["no", "Run 1.5k", "1", "4"])
  expect not talk.return_after(1, ["no"]).contains("That's twice")
  expect talk.book.retired.is_empty()
}

test "a wait on half of an amount doesn't count against the whole one" {
  (half, whole) = each(("Save $.50", "Save $50"), ("Run (.5k)", "Run (5k)"))
  var talk = Talk.begin(Journal.new(), day(0))
  _ = talk.tell(["Bike", half, "1", "5"])
  _ = talk.return_after(1, ["no", "reword", whole, "1", "5"])
  expect not talk.return_after(1, ["no"]).contains("That's twice") and talk.book.can_offer(1)
}

test "a sign can't get a wait on the day it's written" {
  var talk = first_day()
  expect talk.tell(["no"]).contains("until tomorrow") and talk.book == first_day().book
}

test "a sign can't get a wait on the day it's reworded" {
  var talk = Talk.begin(Journal.new(), day(0))
  _ = talk.tell(["Run a marathon", "Run 5k", "2", "4"])
  answer = talk.return_after(1, ["reword", "Run 1k", "1", "4"])
  expect answer.contains("Your sign for tomorrow: +------------+ | RUN 1K |")
  expect not answer.contains("Did you get to")
  expect talk.tell([each("no", "some")]).contains("until tomorrow")
  expect not talk.book.log.any(entry => entry.is_report())

  expect not talk.return_after(1, ["no"]).contains("That's twice") and talk.book.can_offer(1)
}

test "a destination on the sign can't get a wait on the day it's reworded" {
  var talk = Talk.begin(Journal.new(), day(0))
  _ = talk.tell(["Run a marathon", ""])
  expect talk.return_after(1, ["reword", "Run a mile", "no"]).contains("until tomorrow")
}

test "picking the stop that's on the sign changes nothing, and the answer is still taken" {
  var talk = first_day()
  answer = talk.return_after(1, [each("pick", "pick 2")])
  expect answer.starts_with("Your sign from 4 January 2027") and answer.contains("Did you get to")
  expect talk.book == first_day().book
  expect talk.tell(["undo"]).contains("nothing to take back")
  expect talk.tell(["some"]).contains("Part of the way")
}

test "the sign in the same words is still asked about, and is logged as it now reads" {
  var talk = first_day()
  answer = talk.return_after(1, ["reword", "write a PAGE!", "1", "4"])
  expect answer.contains("Your sign from 4 January 2027")
    and answer.contains(`Did you get to "write a PAGE!"?`)

  _ = talk.tell(["no"])
  reworded = Step { words: "write a PAGE!", distance: :minutes, kind: :practice }
  expect talk.book.log[2..].map(entry => (entry.event, entry.step))
    == [(:reworded, reworded), (:report(:wait), reworded)]
}

test "a destination on the sign is still asked about in the same words" {
  var talk = Talk.begin(Journal.new(), day(0))
  _ = talk.tell(["Run a marathon", ""])
  expect talk.return_after(1, ["reword", "Run a marathon!", "some"]).contains("Part of the way")
}

// Each of these leaves the sign of first_day on its stop, in the same words.
fn each_touch() -> List<Str> { each(["pick 2"], ["reword 2", "Write a page!", "1", "4"]) }

test "touching the sign after Enter doesn't ask again, but an answer is still taken" {
  var talk = first_day()
  _ = talk.return_after(1, [""])
  expect not talk.tell(each_touch()).contains("Did you get to")
  expect talk.tell(["some"]).contains("Part of the way")
}

test "touching a sign that's dated today doesn't make it due" {
  var talk = first_day()
  if each(false, true) { _ = talk.return_after(1, ["some"]) }
  expect talk.tell(each_touch()).contains("Your sign for tomorrow")
  expect talk.tell([each("no", "some")]).contains("until tomorrow")
}

test "a sign that's changed and then changed back is written anew" {
  var talk = first_day()
  _ = talk.tell(["nearer 1", "Join a class", "2", "2"])
  there_and_back: List<Str> = each(
    ["pick 3", "pick 2"],
    ["reword", "Write a line", "2", "1", "reword", "Write a page", "2", "1"],
  )
  expect talk.return_after(1, there_and_back).contains("Your sign for tomorrow")
  expect talk.tell([each("no", "some")]).contains("until tomorrow")
}

test "rewording another stop leaves the day's question" {
  var talk = first_day()
  expect talk.return_after(1, ["reword 1", "Write a novella"]).contains("Did you get to")
}

test "silence changes nothing, however long it lasts" {
  var talk = first_day()
  expect talk.return_after(each(3, 4000), []).contains("nothing to make up")
  expect not talk.tell([each("", "skip")]).contains("Did you get to")
  talk.end(talk.today)
  expect talk.book == first_day().book
}

test "one no after a long silence is one wait" {
  var talk = first_day()
  _ = talk.return_after(30, ["no", ""])
  expect talk.book.log.count(entry => entry.is_report()) == 1 and talk.book.can_offer(1)
}

test "a terminal that's left open overnight takes the next day's report" {
  var talk = first_day()
  talk.hear("", day(1))
  expect talk.heard().contains("Did you get to")
  expect talk.tell(["some"]).contains("Your sign for tomorrow")
  expect talk.book.log[2].event == :report(:stretch) and talk.book.log[2].date == day(1)
}

test "a sign from a clock that ran ahead isn't asked about once its own day comes" {
  var talk = first_day()
  expect talk.return_after(-1, []).contains("Did you get to")
  talk.hear(each("map", "undo", "pick 1"), day(0))
  expect not talk.heard().contains("Did you get to")
}

test "arriving asks for the next hope" {
  var talk = first_day()
  _ = talk.return_after(1, ["yes", ""])
  answer = talk.return_after(1, ["yes"])
  expect answer.contains("You've arrived") and answer.contains("Where do you hope")
}

test "arriving by small steps doesn't teach the journal to ask for huge ones" {
  var talk = Talk.begin(Journal.new(), day(0))
  _ = talk.tell(["Tidy the house", "Wash a cup", "1", "5"])
  expect talk.return_after(1, ["yes", "did", "Write a novel"]).contains("takes about an hour")
  expect talk.tell(["pace"]).contains("Your stride is a few minutes.")
}

test "looking at a page changes nothing, and the question is asked again" {
  var talk = first_day()
  _ = talk.return_after(1, [])
  (command, heading) = each(
    ("sign", "WRITE A PAGE"),
    ("map", "[>] 2. Write a page"),
    ("story", "THE ROAD SO FAR"),
    ("pace", "I don't know your pace yet"),
    ("help", "leave for today"),
  )
  answer = talk.tell([command])
  expect answer.contains(heading) and answer.contains("Did you get to")
  expect talk.book == first_day().book
}

test "quitting asks nothing more" {
  var talk = first_day()
  expect talk.return_after(1, ["quit"]) == "See you down the road." and talk.is_over
}

test "a report that was a slip can be taken back" {
  var talk = first_day()
  _ = talk.return_after(1, ["no", "Write a line", "1", "1"])
  expect talk.tell(["undo"]).contains("What's a stop") and talk.book.roads.stops.size == 2
  expect talk.tell(["undo"]).contains("Did you get to") and talk.book == first_day().book
  expect talk.tell(["undo"]).contains("nothing to take back")
}

test "undo takes back a report, even once Enter has let the next sign go up" {
  var talk = first_day()
  expect talk.return_after(1, [each("yes", "no"), "", "undo"]).contains("Taken back")
  expect talk.book == first_day().book
}

test "undo in the middle of a step takes back only that step" {
  var talk = first_day()
  expect talk.return_after(1, ["no", "Wrte a lin", "undo"]).contains("What's a stop")
  expect talk.book.log.count(entry => entry.is_report()) == 1
}

test "undo at a command that was typed by mistake keeps the ride before it" {
  var talk = first_day()
  _ = talk.tell(["nearer 1", "Join a class", "2", "2", "did 3"])
  before = talk.book
  slip = each("hope", "nearer 2", "road 1", "road 2", "reword 2", "repeat 2")
  expect talk.tell([slip, "undo"]) == "Scratch that. (map, story, help or quit)"
  expect talk.book == before
}

test "the same question is withdrawn if the writer brought it up, and not if the traveler did" {
  var talk = first_day()
  (change, command) = each(("no", "nearer"), ("yes", "nearer"), ("drop 1", "hope"))
  _ = talk.return_after(1, [change])
  question = talk.tell([command])
  expect talk.tell(["undo"]).starts_with("Scratch that.") and talk.book.log.size == 3

  var unasked = first_day()
  expect unasked.return_after(1, [change]).ends_with(question)
  expect unasked.tell(["undo"]).starts_with("Taken back.") and unasked.book == first_day().book
}

test "a question that undo brings back still belongs to whoever brought it up" {
  var talk = first_day()
  (opening, answer) = each(("map", "Taken back."), ("nearer", "Scratch that."))
  _ = talk.return_after(1, ["no", opening, "Write a line"])
  if each(false, true) { _ = talk.tell(["1", "1"]) }
  expect talk.tell(["undo"]).contains("What's a stop")
  expect talk.tell(["undo"]).starts_with(answer)
}

test "a command that's refused brings up no question for undo to withdraw" {
  var talk = first_day()
  _ = talk.tell(["nearer 1", "Join a class", "2", "2", "did 3"])
  expect talk.tell([each("repeat 1", "reword 3", "nearer 9"), "undo"]).starts_with("Taken back.")
}

test "after a wait, the writer can take another road" {
  var talk = first_day()
  expect talk.return_after(1, ["no"]).contains("say road for another road")
  _ = talk.tell(["another road", "Tell Jo the plot", "1", "3"])
  expect talk.sign_words() == "Tell Jo the plot"
  expect talk.book.roads.stops[1].status == :dropped and talk.book.roads.stops[2].toward == 0
}

test "another road to a destination keeps the destination" {
  var talk = first_day()
  _ = talk.tell(["road 1", "Join a class", "2", "2"])
  expect talk.book.roads.is_ahead(0) and talk.book.roads.stops[2].toward == 0
}

test "a step that got two waits goes back up only in new words" {
  var talk = first_day()
  _ = talk.return_after(1, ["no", ""])
  expect talk.return_after(1, ["no", "pick"]).contains("Reword it")
  expect talk.tell(["reword", "WRITE A PAGE"]).contains("Try different ones")
  _ = talk.tell(["Write a bad page", "1", "1"])
  expect talk.sign_words() == "Write a bad page"
}

test "punctuation that isn't English doesn't bring back a step that got two waits" {
  var talk = Talk.begin(Journal.new(), day(0))
  _ = talk.tell(["Vivir en Lima", "Llama a Ana", "1", "3"])
  _ = talk.return_after(1, ["no", ""])
  expect talk.return_after(1, ["no", "reword", "¡Llama a Ana!"]).contains("Try different ones")
}

test "Turkish or Greek capitals keep the day's question, and don't bring retired words back" {
  (words, retyped) = each(
    ("Kitabı oku", "KITABI OKU"),
    ("Kitabı oku", "KİTABI OKU"),
    ("İpek ara", "ipek ara"),
    ("Διάβασε", "ΔΙΑΒΑΣΕ"),
  )
  var talk = Talk.begin(Journal.new(), day(0))
  _ = talk.tell(["Gig", words, "1", "2"])
  expect talk.return_after(1, ["reword", retyped, "1", "2"]).contains("Did you get to")
  _ = talk.tell(["no", ""])
  expect talk.return_after(1, ["no", "reword", words]).contains("Try different ones")
}

test "dropping a destination moves the sign to one that's still wanted" {
  var talk = first_day()
  _ = talk.tell(["hope", "See Kyoto", "Price a ticket", "1", "5", "drop 1"])
  expect talk.sign_words() == "Price a ticket"
  expect talk.tell([each("pick 2", "did 2", "nearer 1")]).contains("already behind you")
}

test "the writer can pick any stop that has nothing before it" {
  var talk = first_day()
  expect talk.tell(["pick 1"]).contains("unfinished stop before")
  _ = talk.tell(["nearer 1", "Join a class", "4", "2", "pick 3"])
  expect talk.sign_words() == "Join a class"
}

test "a ride that wasn't on the sign counts once, and the sign is still asked about" {
  var talk = first_day()
  _ = talk.tell(["nearer 1", "Join a class", "2", "2"])
  expect talk.return_after(1, ["did 3", "did 3"]).contains("Did you get to")
  expect talk.tell(["story"]).contains("In all: 1 ride.")
}

test "after a word about another stop, the day's question names its own" {
  var talk = first_day()
  _ = talk.tell(["nearer 1", "Join a class", "2", "2"])
  expect talk.return_after(1, ["did 3"]).contains(`is behind you. Did you get to "Write a page"?`)
}

test "a command that ends with a full stop isn't written down as a hope" {
  var talk = first_day()
  expect talk.tell(["hope", "Did 2."]).contains(`"Write a page" is behind you`)
  expect talk.book.roads.stops.size == 2
}

test "a number that isn't on the map is refused" {
  var talk = first_day()
  expect talk.tell([each("drop 0", "drop 3", "drop -9223372036854775808")]).contains("Which stop?")
}

test "a hope that got two waits can be written again, but stays off the sign" {
  var talk = Talk.begin(Journal.new(), day(0))
  _ = talk.tell(["Write a novel", ""])
  _ = talk.return_after(1, ["no", ""])
  expect talk.return_after(1, ["no", "drop", "Write a novel", ""]).contains("There's no sign up")
  expect talk.book.roads.is_ahead(1)
}

// The page (stop 2) is on the sign, and is marked for 3 rides.
fn practicing() -> Talk {
  var talk = first_day()
  _ = talk.tell(["repeat", "3"])
  talk
}

test "marking the sign's stop shows the sign, and leaves the day's question" {
  var talk = first_day()
  answer = talk.return_after(1, [each("repeat", "Repeat 2."), "999"])
  expect answer.starts_with("Stop 2 is marked for 999 rides. Your sign from 4 January 2027")
  expect answer.contains(`"Write a novel". Ride 1 of 999 is next. Did you get to`)

  back_to_one = talk.tell(["repeat", "1"])
  expect back_to_one.starts_with("Stop 2 is marked for 1 ride. Your sign")
    and not back_to_one.contains("is next")
  expect talk.tell(["yes"]).contains("is behind you")
}

test "only a whole number from the rides so far to 999 marks a stop" {
  var talk = practicing()
  _ = talk.tell(["did", "did", "repeat"])
  before = talk.book
  wrong = each("1", "0", "-3", "1000", "2.5", "3 rides", "ten", "yes", "no", "99999999999999999999")
  expect talk.tell([wrong]).starts_with("Give me a number from 2 to 999, or say skip. How many")
  expect talk.tell([each("", "skip")]) == "(map, story, help or quit)" and talk.book == before
}

test "a destination, or a stop that's closed, can't be marked" {
  var talk = first_day()
  expect talk.tell(["repeat 1"]).starts_with("A destination is reached once.")
  expect talk.tell(["drop 1", each("repeat 1", "repeat 2")]).contains("already behind you")
}

test "commands work while the number is asked for, and are about that stop" {
  var talk = first_day()
  expect talk.tell(["nearer 1", "Join a class", "2", "2", "repeat 3", "map"])
    .ends_with(`How many rides should "Join a class" take in all? Enter leaves it.`)
  expect talk.tell(["did"]).contains(`"Join a class" is behind you`)
}

test "a marking can be taken back, even one that reached its stop" {
  var talk = practicing()
  _ = talk.tell(["did"])
  before = talk.book
  expect talk.tell(["repeat", each("1", "5"), "undo"]).starts_with("Taken back. How many rides")
  expect talk.book == before
}

test "an early ride on the sign gives another step its turn" {
  var talk = practicing()
  _ = talk.tell(["nearer 1", "Join a class", "4", "2"])
  expect talk.return_after(1, [each("yes", "did")])
    .starts_with(`That's ride 1 of 3 to "Write a page". Your sign for tomorrow:`)
  expect talk.sign_words() == "Join a class"
}

// A venue (stop 2) takes one ride. Scales (3) and chords (4) take 30, and chords are on the sign.
fn rehearsing() -> Talk {
  var talk = Talk.begin(Journal.new(), day(0))
  _ = talk.tell(["Gig", "Book a venue", "1", "4"])
  _ = talk.tell(["nearer 1", "Scales", "1", "4", "repeat 3", "30"])
  _ = talk.tell(["nearer 1", "Chords", "1", "4", "repeat 4", "30", "pick 4"])
  talk
}

test "two marked steps don't shut out a third" {
  var talk = rehearsing()
  _ = talk.return_after(1, ["yes"])
  expect talk.sign_words() == "Scales"
  _ = talk.return_after(1, ["yes"])
  expect talk.sign_words() == "Book a venue"
}

test "any report sends a step to the back, in the order given, even with the clock set back" {
  var talk = rehearsing()
  _ = talk.tell(["repeat 2", "30", "pick 3"])
  _ = talk.return_after(9, ["yes", "pick 2"])
  _ = talk.return_after(-5, [each("yes", "some", "no"), "", "pick 4", "did"])
  expect talk.sign_words() == "Scales"
}

test "rewording or reopening a step doesn't change its place in the turns" {
  var talk = rehearsing()
  _ = talk.tell(["repeat 2", "30", "did 2", "did 3"])
  (number, words) = each((2, "Book a venue"), (3, "Scales"))
  touch: List<Text> =
    each(["reword {number}", words, "1", "4"], ["drop {number}", "reopen {number}"])
  _ = talk.tell(touch.map(line => line[..]) + ["pick 4", "did"])
  expect talk.sign_words() == "Book a venue"
}

test "the pace chooses among the steps with no report, and they come before any other" {
  var talk = rehearsing()
  _ = talk.tell(["nearer 1", "Record a demo", "4", "1", "did 3", "did 4"])
  expect talk.sign_words() == "Book a venue"
  _ = talk.tell(["repeat", "2", "did"])
  expect talk.sign_words() == "Record a demo"
}

test "a sign that follows a finished stop is chosen by the pace alone" {
  var talk = rehearsing()
  _ = talk.tell(["did 3", "repeat 4", "1", "did 4"])
  expect talk.sign_words() == "Scales"
}

test "a destination doesn't get that turn, and the sign stays up with its day answered" {
  var talk = practicing()
  _ = talk.tell(["hope", "See Kyoto", ""])
  answer = talk.return_after(1, [each("yes", "did")])
  expect answer.contains("Your sign for tomorrow") and answer.contains("Ride 2 of 3 is next.")
  expect talk.tell([each("yes", "no", "some")]).contains("until tomorrow")
}

test "an early ride that wasn't on the sign leaves the day's question" {
  var talk = practicing()
  _ = talk.tell(["nearer 1", "Join a class", "4", "2", "pick 3"])
  expect talk.return_after(1, ["did 2"])
    .starts_with(`That's ride 1 of 3 to "Write a page". Did you get to "Join a class"?`)
}

test "each ride in a day counts toward the pace" {
  var talk = practicing()
  expect talk.tell(["did", "did", "pace"]).contains("about an hour 2 rides")
}

test "no, yes, no keeps the words, and yes, no, no retires them for good" {
  var talk = practicing()
  (answers, is_kept) = each((["no", "yes", "no"], true), (["yes", "no", "no"], false))
  for answer in answers { _ = talk.return_after(1, [answer, ""]) }
  expect talk.book.can_offer(1) == is_kept
  expect talk.tell(["did 2"]).contains("That's ride 2 of 3")
  expect (talk.sign_words() == "Write a page") == is_kept
}

test "a reopened stop goes on the sign, dated today, in place of one that was due" {
  var talk = first_day()
  _ = talk.tell(["road", "Join a class", "2", "2"])
  answer = talk.return_after(9, [each("reopen 2", "Reopen 2.")])
  expect answer.starts_with(`"Write a page" is back on the map. Your sign for tomorrow:`)
  expect answer.count("Your sign") == 1 and answer.ends_with("(map, story, help or quit)")
  expect talk.sign_words() == "Write a page" and talk.book.roads.is_ahead(2)
  expect talk.tell([each("no", "some")]).contains("until tomorrow")
}

test "reopening a stop that's unfinished or reached changes nothing, and asks again" {
  var talk = first_day()
  _ = talk.tell(["nearer 1", "Join a class", "2", "2", "did 3", "reword 2", "Write a line"])
  before = talk.book
  (line, answer) = each(
    ("reopen", `"Write a page" is still ahead.`),
    ("reopen 1", `"Write a novel" is still ahead.`),
    ("reopen 3", `"Join a class" is already behind you.`),
    ("reopen 4", "Which stop? Say map to see their numbers."),
  )
  expect talk.tell([line]).starts_with("{answer} How long would that take?") and talk.book == before
}

// A line (stop 3) is on the way to the page, and a pen (stop 4) is on the way to the line.
fn long_road() -> Talk {
  var talk = first_day()
  _ = talk.tell(["nearer 2", "Write a line", "1", "1", "nearer 3", "Find a pen", "1", "5"])
  talk
}

test "a stop that leads to a dropped one waits until its road has been reopened" {
  var talk = long_road()
  (first, words) = each((1, "Write a novel"), (2, "Write a page"), (3, "Write a line"))
  _ = talk.tell(["drop {first}"])
  before = talk.book
  expect talk.tell(["reopen 4"])
    .starts_with("\"Find a pen\" is on the way to \"{words}\". Say reopen {first} first.")
  expect talk.book == before

  for number in first..=4 {
    expect talk.tell(["reopen {number}"]).contains("back on the map")
  }

  expect talk.book.roads == long_road().book.roads and talk.sign_words() == "Find a pen"
}

test "a stop that leads to a reached one stays closed" {
  var talk = long_road()
  _ = talk.tell(["did 2", each("", "drop 1")])
  before = talk.book
  expect talk.tell([each("reopen 3", "reopen 4")])
    .contains(`is on the way to "Write a page", which you've reached, so it stays closed.`)
  expect talk.book == before
}

test "a stop that an early ride closed can be reopened" {
  var talk = long_road()
  _ = talk.tell(["repeat 2", "3", "did 2", "reopen 3"])
  expect talk.sign_words() == "Write a line" and not talk.book.roads.is_ahead(3)
}

// The page (stop 2) got two waits and was dropped, so the novel is on the sign.
fn retired_and_dropped() -> Talk {
  var talk = first_day()
  _ = talk.return_after(1, ["no", ""])
  _ = talk.return_after(1, ["no", "drop 2"])
  talk
}

test "retired words are reopened off the sign, and the stop beyond them comes down" {
  var talk = retired_and_dropped()
  expect talk.sign_words() == "Write a novel"
  answer = talk.return_after(1, ["reopen 2"])
  expect answer.starts_with(`"Write a page" is back on the map. "Write a page" has stood by the`)
  expect answer.contains(`What's a stop on the way to "Write a page"?`) and talk.book.sign is none
  _ = talk.tell(["reword", "Write a bad page", "1", "1"])
  expect talk.sign_words() == "Write a bad page"
}

test "reopening retired words leaves the day's question about another road" {
  var talk = retired_and_dropped()
  _ = talk.tell(["nearer 1", "Join a class", "2", "2"])
  expect talk.return_after(1, ["reopen 2"]).contains(`back up. Did you get to "Join a class"?`)
  expect talk.book.roads.is_ahead(1)
}

test "undo takes a reopening back, with the sign and the day's question" {
  var talk = first_day()
  _ = talk.tell(["road", "Join a class", "2", "2"])
  before = talk.book
  expect talk.return_after(1, ["reopen 2", "undo"]).contains(`Did you get to "Join a class"?`)
  expect talk.book == before
}

test "dropping and reopening, however often, leaves the rides and the pace alone" {
  var talk = practicing()
  learned = talk.tell(["did", "pace"])
  before = talk.book.roads
  for _ in 0..30 { _ = talk.tell(["drop 2", "reopen 2"]) }
  expect talk.book.roads == before and talk.tell(["pace"]) == learned
  story = talk.tell(["story"])
  expect story.count("you unfolded") == 30 and story.count("you folded") == 30
  expect story.contains("In all: 1 ride.")
}

const any_lines: [Str] = [
  "",
  "yes",
  "no",
  "some",
  "1",
  "2",
  "4",
  "Go north",
  "Go south",
  "hope",
  "nearer",
  "road",
  "reword",
  "repeat",
  "repeat 2",
  "did",
  "pick",
  "drop",
  "drop 2",
  "reopen",
  "reopen 1",
  "reopen 2",
  "reopen 3",
  "did 1",
  "road 3",
  "pick 2",
  "undo",
  "undo",
  "map",
  "story",
  "pace",
  "sign",
  "\u{1b}[2J",
]

test "any lines on any days leave a journal that reads back" (seed: u32, stray: Text) {
  var rng = random.new(seed), talk = Talk.begin(Journal.new(), day(0))
  for _ in 0..100 {
    line = if rng.below(20) == 0 { stray[..] } else { any_lines[rng.below(any_lines.size)] }
    talk.hear(line, day(rng.below(10)))
    expect talk.take_page().lines.all(row => not row.char_list().any(c => c.is_unsafe_to_print()))
  }

  expect json.decode_saved<Journal>(json.encode(talk.book)) == talk.book
}
