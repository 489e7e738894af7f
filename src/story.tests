import ./helpers { a_step, day, try_out }
import ./words { tidy }

fn told(book: Journal, on: Int) -> Text {
  var said = Page.new()
  tell(book, day(on), edit said)
  tidy(said.lines.join(" "))
}

// Sets out on a Wednesday, waits on the Thursday, and gets a ride on the Saturday.
fn first_week() -> Journal {
  var book = Journal.new()
  novel = book.add_hope(a_step("Write a novel"), day(2))
  try_out(edit book, novel, :wait, 3)
  book.report(book.add_nearer(novel, a_step("Write a page"), day(3)), :ride, day(5))
  book
}

expect told(Journal.new(), 0) == "There's no story yet. It starts with a sign."

test "a week is told day by day" {
  story = told(first_week(), 6)
  expect story.contains(`Week 1, from 4 January 2027: 1 ride, 1 wait On Wednesday you wrote "Write`)
  expect story.contains(`On Saturday a nurse coming off shift dropped you at "Write a page".`)
}

test "quiet days run from the first entry until yesterday" {
  expect not told(first_week(), 4).contains("quiet")
  expect told(first_week(), 6).contains("1 quiet day ")
  expect told(first_week(), 7).contains("2 quiet days ")
}

test "silence adds nothing to the count" {
  expect told(first_week(), each(6, 7, 40, 100_000)).contains("In all: 1 ride, 1 wait.")
  expect not told(first_week(), 13).contains("quiet week")
  expect told(first_week(), 28).contains("3 quiet weeks went by")
}

test "reports that were dated out of order go in their own weeks" {
  var book = first_week()
  for on in [21, 6, 22] {
    book.report(book.add_nearer(0, a_step("Go on"), day(on)), :ride, day(on))
  }

  story = told(book, 23)
  expect story.contains("Week 1, from 4 January 2027: 2 rides, 1 wait On")
  expect story.contains("2 quiet weeks went by, and the road kept. Week 4, from 25 January 2027: 2")
  expect story.contains("In all: 4 rides, 1 wait.")
}

test "weeks that haven't come yet aren't told as quiet" {
  var book = first_week()
  book.report(book.add_nearer(0, a_step("Go on"), day(16_000)), :ride, day(16_000))
  expect not told(book, each(0, 13)).contains("quiet week")
  expect told(book, 14).contains(" 1 quiet week went by")
}

// Scales (1) and chords (2) are each marked for 5 rides, on the first Monday.
fn practicing() -> Journal {
  var book = Journal.new()
  gig = book.add_hope(a_step("Play a gig"), day(0))
  for words in ["Scales", "Chords"] {
    book.mark(book.add_nearer(gig, a_step(words), day(0)), 5, day(0))
  }

  book
}

test "early rides are told after the week's other sentences, by stop, in their latest words" {
  var book = practicing()
  book.report(2, :ride, day(1))
  book.report(1, :ride, day(1))
  book.reword(1, a_step("One scale"), day(2))
  book.report(1, :ride, day(2))
  book.reword(1, a_step("Arpeggios"), day(2))
  story = told(book, 4)
  expect story.contains("4 January 2027: 3 rides On Monday") and not story.contains("Tuesday")
  expect story.contains(
    `"Arpeggios". The regular run to "One scale" gave you 2 rides. The regular run to "Chords" `
      + "gave you 1 ride. The week also had 1 quiet day "
  )
}

test "the ride that reached a stop is told on its day, even if the clock had gone back" {
  var book = practicing()
  for on in [15, 14, 8, 14, 7] { book.report(1, :ride, day(on)) }
  expect told(book, 7).contains(
    `11 January 2027: 2 rides On Monday a nurse coming off shift dropped you at "Scales". The `
      + `regular run to "Scales" gave you 1 ride. Week 3, from 18 January 2027: 3 rides The `
      + `regular run to "Scales" gave you 3 rides. In all: 5 rides.`
  )
}

test "a marking that reaches a stop is told, and adds no ride" {
  var book = practicing()
  book.report(1, :ride, day(0))
  book.mark(1, 1, day(0))
  expect told(book, 0).contains(
    `you marked "Scales" for 1 ride. The regular run to "Scales" gave you 1 ride. In all: 1 ride.`
  )
}

test "each reopening is told, and so is the drop before it" {
  var book = practicing()
  book.drop(1, day(1))
  book.drop(0, day(2))
  book.reopen(0, day(3))
  book.reopen(1, day(4))
  expect told(book, 4).contains(
    `On Tuesday you folded up the sign for "Scales". On Wednesday you let "Play a gig" go, and the `
      + `pack was lighter for it. On Thursday you unfolded the sign for "Play a gig" again. On `
      + `Friday you unfolded the sign for "Scales" again. In all: nothing reported.`
  )
}
