import ../helpers { day }

// --- Writing a step

test "a first visit goes from a hope to a sign" {
  var talk = Talk.begin(Journal.new(), day(0))
  expect talk.heard().contains("Where do you hope to get to?")
  expect talk.tell(["Write a novel"]).contains(`a stop on the way to "Write a novel"`)
  expect talk.tell(["Write a page", "2", "1"]).contains(
    `| WRITE A PAGE | +------------------+ That's about an hour of making something, on the way`
  )
}

test "the hope itself can go on the sign" {
  var talk = Talk.begin(Journal.new(), day(0))
  _ = talk.tell(["Write a novel", each("", "no", "skip")])
  expect talk.sign_words() == "Write a novel"
}

test "an answer that doesn't fit is asked for again" {
  var talk = Talk.begin(Journal.new(), day(0))
  expect talk.tell(["Write a novel", "yes"]).contains("What's a stop")
  expect talk.tell(["Write a page", "9"]).contains("How long")
  expect talk.tell(["hour", "9"]).contains("What kind")
  _ = talk.tell([""])
  expect talk.book.step(1) == Step { words: "Write a page", distance: :hour }
}

test "leaving in the middle of a step says so, and still leaves a sign" {
  var talk = Talk.begin(Journal.new(), day(0))
  _ = talk.tell(["Write a novel", "Write a page"])
  talk.end(talk.today)
  expect talk.heard().contains("half written") and talk.sign_words() == "Write a novel"
}

// --- Retired words

test "a step that got two waits isn't offered again, and can't be written again" {
  var talk = first_day()
  _ = talk.return_after(1, ["no", ""])
  expect talk.sign_words() == "Write a page"
  expect talk.return_after(1, ["no"]).contains("That's twice")
  expect talk.tell(["write a page."]).contains("Try different ones")
  expect talk.return_after(1, []).contains("won't go back on the sign") and talk.book.sign is none
  _ = talk.tell(["Write a line", "1", "1"])
  expect talk.return_after(1, ["yes"]).contains(`on the way to "Write a page"?`)
  expect talk.book.sign is none
}

test "a step that got two waits goes back up only in new words" {
  var talk = first_day()
  _ = talk.return_after(1, ["no", ""])
  expect talk.return_after(1, ["no", "pick"]).contains("Reword it")
  expect talk.tell(["reword", "WRITE A PAGE"]).contains("Try different ones")
  _ = talk.tell(["Write a bad page", "1", "1"])
  expect talk.sign_words() == "Write a bad page"
}

test "a hope that got two waits can be written again, but stays off the sign" {
  var talk = Talk.begin(Journal.new(), day(0))
  _ = talk.tell(["Write a novel", ""])
  _ = talk.return_after(1, ["no", ""])
  expect talk.return_after(1, ["no", "drop", "Write a novel", ""]).contains("There's no sign up")
  expect talk.book.roads.is_ahead(1)
}

test "no, yes, no keeps the words, and yes, no, no retires them for good" {
  var talk = practicing()
  (answers, is_kept) = each((["no", "yes", "no"], true), (["yes", "no", "no"], false))
  for answer in answers { _ = talk.return_after(1, [answer, ""]) }
  expect talk.book.can_offer(1) == is_kept
  expect talk.tell(["did 2"]).contains("That's ride 2 of 3")
  expect (talk.sign_words() == "Write a page") == is_kept
}

// --- Which words are the same

test "punctuation that isn't English doesn't bring back a step that got two waits" {
  var talk = Talk.begin(Journal.new(), day(0))
  _ = talk.tell(["Vivir en Lima", "Llama a Ana", "1", "3"])
  _ = talk.return_after(1, ["no", ""])
  expect talk.return_after(1, ["no", "reword", "¡Llama a Ana!"]).contains("Try different ones")
}

test "Turkish or Greek capitals keep the day's question, and don't bring retired words back" {
  (words, retyped) = each(
    ("Kitabı oku", "KITABI OKU"),
    ("Kitabı oku", "KİTABI OKU"),
    ("İpek ara", "ipek ara"),
    ("Διάβασε", "ΔΙΑΒΑΣΕ"),
  )
  var talk = Talk.begin(Journal.new(), day(0))
  _ = talk.tell(["Gig", words, "1", "2"])
  expect talk.return_after(1, ["reword", retyped, "1", "2"]).contains("Did you get to")
  _ = talk.tell(["no", ""])
  expect talk.return_after(1, ["no", "reword", words]).contains("Try different ones")
}

test "one wait each on 15k and 1.5k retires neither" {
  var talk = Talk.begin(Journal.new(), day(0))
  _ = talk.tell(["Run a marathon", "Run 15k", "2", "4"])
  _ = talk.return_after(1, ["no", "Run 1.5k", "1", "4"])
  expect not talk.return_after(1, ["no"]).contains("That's twice")
  expect talk.book.retired.is_empty()
}

test "a wait on half of an amount doesn't count against the whole one" {
  (half, whole) = each(("Save $.50", "Save $50"), ("Run (.5k)", "Run (5k)"))
  var talk = Talk.begin(Journal.new(), day(0))
  _ = talk.tell(["Bike", half, "1", "5"])
  _ = talk.return_after(1, ["no", "reword", whole, "1", "5"])
  expect not talk.return_after(1, ["no"]).contains("That's twice") and talk.book.can_offer(1)
}
