import ./helpers { day }

// Returns what has been said as one line, so that tests needn't know where it wraps.
fn Talk.heard(edit self) -> Text { tidy(@take_page().lines.join(" ")) }

// Types each line, and returns the answer to the last.
fn Talk.tell(edit self, lines: [Str]) -> Text {
  for line in lines {
    _ = @take_page()
    @hear(line, @today)
  }

  @heard()
}

fn Talk.sign_words(self) -> Text? { @book.step((try @book.sign).stop).words }

// A novel (stop 1), with a page (stop 2) on the sign.
fn first_day() -> Talk {
  var talk = Talk.begin(Journal.new(), day(0))
  _ = talk.tell(["Write a novel", "Write a page", "2", "1"])
  talk
}

test "a first visit goes from a hope to a sign" {
  var talk = Talk.begin(Journal.new(), day(0))
  expect talk.heard().contains("Where do you hope to get to?")
  expect talk.tell(["Write a novel"]).contains(`a stop on the way to "Write a novel"`)
  expect talk.tell(["Write a page", "2", "1"]).contains(
    `| WRITE A PAGE | +------------------+ That's about an hour of making something, on the way`
  )
}

test "the hope itself can go on the sign" {
  var talk = Talk.begin(Journal.new(), day(0))
  _ = talk.tell(["Write a novel", each("", "no", "skip")])
  expect talk.sign_words() == "Write a novel"
}

test "an answer that doesn't fit is asked for again" {
  var talk = Talk.begin(Journal.new(), day(0))
  expect talk.tell(["Write a novel", "yes"]).contains("What's a stop")
  expect talk.tell(["Write a page", "9"]).contains("How long")
  expect talk.tell(["hour", "9"]).contains("What kind")
  _ = talk.tell([""])
  expect talk.book.step(1) == Step { words: "Write a page", distance: :hour }
}

test "leaving in the middle of a step says so, and still leaves a sign" {
  var talk = Talk.begin(Journal.new(), day(0))
  _ = talk.tell(["Write a novel", "Write a page"])
  talk.end()
  expect talk.heard().contains("half written") and talk.sign_words() == "Write a novel"
}

test "a second visit on the same day shows the same sign" {
  var talk = Talk.begin(first_day().book, day(0))
  expect talk.heard().contains("WRITE A PAGE") and talk.book == first_day().book
}
