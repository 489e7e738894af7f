import ../helpers { day }

// A venue (stop 2) takes one ride. Scales (3) and chords (4) take 30, and chords are on the sign.
fn rehearsing() -> Talk {
  var talk = Talk.begin(Journal.new(), day(0))
  _ = talk.tell(["Gig", "Book a venue", "1", "4"])
  _ = talk.tell(["nearer 1", "Scales", "1", "4", "repeat 3", "30"])
  _ = talk.tell(["nearer 1", "Chords", "1", "4", "repeat 4", "30", "pick 4"])
  talk
}

// --- Rides and waits

test "a wait asks for a nearer stop, and its ride aims farther again" {
  var talk = first_day()
  expect talk.return_after(1, ["no"])
    .contains(`on the way to "Write a page"? Look for one that takes a few minutes`)
  _ = talk.tell(["Write a line", "1", "1"])
  expect talk.sign_words() == "Write a line"
  _ = talk.return_after(1, ["yes"])
  expect talk.sign_words() == "Write a page"
  expect talk.return_after(1, ["yes"]).contains(
    `on the way to "Write a novel"? Look for one that takes most of a day. Lately, making something`
  )
}

test "arriving asks for the next hope" {
  var talk = first_day()
  _ = talk.return_after(1, ["yes", ""])
  answer = talk.return_after(1, ["yes"])
  expect answer.contains("You've arrived") and answer.contains("Where do you hope")
}

test "arriving by small steps doesn't teach the journal to ask for huge ones" {
  var talk = Talk.begin(Journal.new(), day(0))
  _ = talk.tell(["Tidy the house", "Wash a cup", "1", "5"])
  expect talk.return_after(1, ["yes", "did", "Write a novel"]).contains("takes about an hour")
  expect talk.tell(["pace"]).contains("Your stride is a few minutes.")
}

test "each ride in a day counts toward the pace" {
  var talk = practicing()
  expect talk.tell(["did", "did", "pace"]).contains("about an hour 2 rides")
}

// --- Silence

test "silence changes nothing, however long it lasts" {
  var talk = first_day()
  expect talk.return_after(each(3, 4000), []).contains("nothing to make up")
  expect not talk.tell([each("", "skip")]).contains("Did you get to")
  talk.end(talk.today)
  expect talk.book == first_day().book
}

test "one no after a long silence is one wait" {
  var talk = first_day()
  _ = talk.return_after(30, ["no", ""])
  expect talk.book.log.count(entry => entry.is_report()) == 1 and talk.book.can_offer(1)
}

// --- The turn after an early ride

test "an early ride on the sign gives another step its turn" {
  var talk = practicing()
  _ = talk.tell(["nearer 1", "Join a class", "4", "2"])
  expect talk.return_after(1, [each("yes", "did")])
    .starts_with(`That's ride 1 of 3 to "Write a page". Your sign for tomorrow:`)
  expect talk.sign_words() == "Join a class"
}

test "a destination doesn't get that turn, and the sign stays up with its day answered" {
  var talk = practicing()
  _ = talk.tell(["hope", "See Kyoto", ""])
  answer = talk.return_after(1, [each("yes", "did")])
  expect answer.contains("Your sign for tomorrow") and answer.contains("Ride 2 of 3 is next.")
  expect talk.tell([each("yes", "no", "some")]).contains("until tomorrow")
}

test "two marked steps don't shut out a third" {
  var talk = rehearsing()
  _ = talk.return_after(1, ["yes"])
  expect talk.sign_words() == "Scales"
  _ = talk.return_after(1, ["yes"])
  expect talk.sign_words() == "Book a venue"
}

test "any report sends a step to the back, in the order given, even with the clock set back" {
  var talk = rehearsing()
  _ = talk.tell(["repeat 2", "30", "pick 3"])
  _ = talk.return_after(9, ["yes", "pick 2"])
  _ = talk.return_after(-5, [each("yes", "some", "no"), "", "pick 4", "did"])
  expect talk.sign_words() == "Scales"
}

test "rewording or reopening a step doesn't change its place in the turns" {
  var talk = rehearsing()
  _ = talk.tell(["repeat 2", "30", "did 2", "did 3"])
  (number, words) = each((2, "Book a venue"), (3, "Scales"))
  touch: List<Text> =
    each(["reword {number}", words, "1", "4"], ["drop {number}", "reopen {number}"])
  _ = talk.tell(touch.map(line => line[..]) + ["pick 4", "did"])
  expect talk.sign_words() == "Book a venue"
}

test "the pace chooses among the steps with no report, and they come before any other" {
  var talk = rehearsing()
  _ = talk.tell(["nearer 1", "Record a demo", "4", "1", "did 3", "did 4"])
  expect talk.sign_words() == "Book a venue"
  _ = talk.tell(["repeat", "2", "did"])
  expect talk.sign_words() == "Record a demo"
}

test "a sign that follows a finished stop is chosen by the pace alone" {
  var talk = rehearsing()
  _ = talk.tell(["did 3", "repeat 4", "1", "did 4"])
  expect talk.sign_words() == "Scales"
}
