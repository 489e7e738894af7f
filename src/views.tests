import ./helpers { a_step, day, try_out }

fn sample() -> Journal {
  var book = Journal.new()
  novel = book.add_hope(a_step("Write a novel", :longer), day(0))
  _ = book.add_hope(a_step("See Kyoto", :longer), day(0))
  chapter = book.add_nearer(novel, a_step("Write a chapter", :day, :make), day(0))
  for on in [1, 2] { try_out(edit book, chapter, :wait, on) }
  book.report(book.add_nearer(chapter, a_step("Call Jo", :minutes, :ask), day(2)), :ride, day(3))
  book.hold(book.add_nearer(chapter, a_step("Write a page"), day(3)), day(3))
  book
}

test "the map shows each stop under the one that it leads to" {
  var said = Page.new()
  map(sample(), edit said)
  expect said.lines[2..7] == [
    "  [ ] 1. Write a novel",
    "    [ ] 3. Write a chapter (most of a day of making something; off the sign)",
    "      [x] 4. Call Jo",
    "      [>] 5. Write a page (about an hour)",
    "  [ ] 2. See Kyoto",
  ]
}

test "a very long road stays on screen" {
  var book = Journal.new(), said = Page.new()
  var last = book.add_hope(a_step("Far"), day(0))
  for _ in 0..50 { last = book.add_nearer(last, a_step("Near"), day(0)) }
  map(book, edit said)
  expect said.lines.all(line => line.size < 80) and said.lines[52].contains("toward stop 50")
}

test "the pace page shows what was tried, and what follows from it" {
  var said = Page.new()
  habits(sample(), edit said)
  expect said.lines[2..6] == [
    "    a few minutes        1 ride",
    "    most of a day        2 waits",
    "    making something     2 waits",
    "    asking someone       1 ride",
  ]
  expect said.lines[7].starts_with("  Your stride is a few minutes. You do best at asking someone.")
}

test "a marked stop's last note counts its rides, even once it's closed" {
  var book = sample(), said = Page.new()
  book.mark(2, 10, day(3))
  book.mark(4, 2, day(3))
  book.report(2, :ride, day(3))
  book.mark(book.add_nearer(1, a_step("Pack"), day(3)), 1, day(3))
  map(book, edit said)
  expect said.lines[3..8] == [
    "    [ ] 3. Write a chapter (most of a day of making something; off the sign; 1 of 10 rides)",
    "      [x] 4. Call Jo",
    "      [.] 5. Write a page (0 of 2 rides)",
    "  [ ] 2. See Kyoto",
    "    [ ] 6. Pack (about an hour)",
  ]
}
