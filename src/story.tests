import ./helpers { a_step, day }
import ./step { tidy }

fn told(book: Journal, on: Int) -> Text {
  var said = Page.new()
  tell(book, day(on), edit said)
  tidy(said.lines.join(" "))
}

// Sets out on a Wednesday, stalls on the Thursday, and gets a ride on the Saturday.
fn first_week() -> Journal {
  var book = Journal.new()
  novel = book.add_hope(a_step("Write a novel"), day(2))
  book.hold(novel, day(2))
  book.report(novel, :stall, day(3))
  book.report(book.add_nearer(novel, a_step("Write a page"), day(3)), :ride, day(5))
  book
}

expect told(Journal.new(), 0) == "There's no story yet. It starts with a sign."

test "a week is told day by day" {
  story = told(first_week(), 6)
  expect story.contains(`Week 1, from 4 January 2027: 1 ride, 1 wait On Wednesday you wrote "Write`)
  expect story.contains(`On Saturday a nurse coming off shift dropped you at "Write a page".`)
}

test "quiet days run from the first entry until yesterday" {
  expect not told(first_week(), 4).contains("quiet")
  expect told(first_week(), 6).contains("1 quiet day ")
  expect told(first_week(), 7).contains("2 quiet days ")
}

test "silence adds nothing to the count" {
  expect told(first_week(), each(6, 7, 40, 100_000)).contains("In all: 1 ride, 1 wait.")
  expect not told(first_week(), 13).contains("quiet week")
  expect told(first_week(), 28).contains("3 quiet weeks went by")
}

test "reports that were dated out of order go in their own weeks" {
  var book = first_week()
  for on in [21, 6, 22] {
    book.report(book.add_nearer(0, a_step("Go on"), day(on)), :ride, day(on))
  }

  story = told(book, 23)
  expect story.contains("Week 1, from 4 January 2027: 2 rides, 1 wait On")
  expect story.contains("2 quiet weeks went by, and the road kept. Week 4, from 25 January 2027: 2")
  expect story.contains("In all: 4 rides, 1 wait.")
}

test "weeks that haven't come yet aren't told as quiet" {
  var book = first_week()
  book.report(book.add_nearer(0, a_step("Go on"), day(16_000)), :ride, day(16_000))
  expect not told(book, each(0, 13)).contains("quiet week")
  expect told(book, 14).contains(" 1 quiet week went by")
}
