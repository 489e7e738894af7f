// The helpers for the tests of each part in talk/, and a test of the conversation as a whole.
import json
import random
import ./helpers { day }

// Returns what has been said as one line, so that tests needn't know where it wraps.
fn Talk.heard(edit self) -> Text { tidy(@take_page().lines.join(" ")) }

// Types each line, and returns the answer to the last.
fn Talk.tell(edit self, lines: [Str]) -> Text {
  for line in lines {
    _ = @take_page()
    @hear(line, @today)
  }

  @heard()
}

// Ends the visit, and comes back some days later to type these lines.
fn Talk.return_after(edit self, days: Int, lines: [Str]) -> Text {
  @end(@today)
  self = Talk.begin(@book, @today.plus_days(days) else panic("the day is off the calendar"))
  @tell(lines)
}

fn Talk.sign_words(self) -> Text? { @book.step((try @book.sign).stop).words }

// A novel (stop 1), with a page (stop 2) on the sign.
fn first_day() -> Talk {
  var talk = Talk.begin(Journal.new(), day(0))
  _ = talk.tell(["Write a novel", "Write a page", "2", "1"])
  talk
}

// The page (stop 2) is on the sign, and is marked for 3 rides.
fn practicing() -> Talk {
  var talk = first_day()
  _ = talk.tell(["repeat", "3"])
  talk
}

const any_lines: [Str] = [
  "",
  "yes",
  "no",
  "some",
  "1",
  "2",
  "4",
  "Go north",
  "Go south",
  "hope",
  "nearer",
  "road",
  "reword",
  "repeat",
  "repeat 2",
  "did",
  "pick",
  "drop",
  "drop 2",
  "reopen",
  "reopen 1",
  "reopen 2",
  "reopen 3",
  "did 1",
  "road 3",
  "pick 2",
  "undo",
  "undo",
  "map",
  "story",
  "pace",
  "sign",
  "\u{1b}[2J",
]

test "any lines on any days leave a journal that reads back" (seed: u32, stray: Text) {
  var rng = random.new(seed), talk = Talk.begin(Journal.new(), day(0))
  for _ in 0..100 {
    line = if rng.below(20) == 0 { stray[..] } else { any_lines[rng.below(any_lines.size)] }
    talk.hear(line, day(rng.below(10)))
    expect talk.take_page().lines.all(row => not row.char_list().any(c => c.is_unsafe_to_print()))
  }

  expect json.decode_saved<Journal>(json.encode(talk.book)) == talk.book
}
