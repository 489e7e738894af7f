import ./helpers { a_step, day, try_out }

// A novel (0), and a page (1) on the way to it, which is on the sign.
fn sample() -> Journal {
  var journal = Journal.new()
  novel = journal.add_hope(a_step("Write a novel"), day(0))
  page = journal.add_nearer(novel, a_step("Write a page"), day(0))
  journal.hold(page, day(0))
  journal
}

// --- The sign

test "a sign is asked about on any day but the one it was written on" {
  expect sample().due(day(0)) is none
  expect sample().due(day(each(1, 400, -3))) == 1
}

test "the sign comes down when a nearer stop is put before it" {
  var journal = sample()
  line = journal.add_nearer(1, a_step("Write a line"), day(1))
  expect journal.sign is none and journal.can_offer(line) and not journal.can_offer(1)
}

test "the sign comes down when its destination is dropped" {
  var journal = sample()
  journal.drop(0, day(1))
  expect journal.sign is none and not journal.can_offer(1)
}

test "the sign stays up when another road changes" {
  var journal = sample()
  other = journal.add_nearer(0, a_step("Join a class"), day(1))
  journal.drop(other, day(1))
  expect journal.sign == Sign { stop: 1, written: day(0) }
}

test "a ride opens the way to the farther stop" {
  var journal = sample()
  journal.report(1, :ride, day(0))
  expect journal.sign is none and journal.can_offer(0) and not journal.can_offer(1)
}

test "getting part of the way keeps the sign, however often" {
  var journal = sample()
  for number in 1..5 { journal.report(1, :stretch, day(number)) }
  expect journal.sign == Sign { stop: 1, written: day(4) }
}

// --- Other roads and other words

test "a detour takes a stop's place" {
  var journal = sample()
  detour = journal.add_detour(1, a_step("Dictate a page"), day(1))
  expect journal.roads.stops[1].status == :dropped and journal.roads.stops[detour].toward == 0
  expect journal.log.map(entry => entry.event) == [:hope, :nearer, :dropped, :detour]
}

test "rewording leaves the log's old words alone" {
  var journal = sample()
  journal.reword(1, a_step("Write half a page"), day(1))
  expect journal.step(1).words == "Write half a page"
  expect journal.log[1].step.words == "Write a page"
}

// --- Retired words

test "a second wait keeps a step off the sign until it's reworded" {
  var journal = sample()
  try_out(edit journal, 1, :wait, 1)
  expect journal.can_offer(1)

  try_out(edit journal, 1, :stretch, 2)
  try_out(edit journal, 1, :wait, 3)
  expect not journal.can_offer(1)

  pen = journal.add_nearer(1, a_step("Find a pen"), day(3))
  try_out(edit journal, pen, :ride, 4)
  expect not journal.can_offer(1)

  journal.reword(1, a_step("Write a bad page"), day(4))
  expect journal.can_offer(1)
}

test "dropping a step and writing it again doesn't clear its wait" {
  var journal = sample()
  try_out(edit journal, 1, :wait, 1)
  again = journal.add_detour(1, a_step("write a PAGE!", :minutes), day(1))
  try_out(edit journal, again, :wait, 2)
  expect not journal.can_offer(again)
}

test "a habit keeps its words if each wait ends in a ride" {
  var journal = sample(), page = 1
  for number in 1..9 by 2 {
    try_out(edit journal, page, :wait, number)
    try_out(edit journal, page, :ride, number + 1)
    page = journal.add_nearer(0, a_step("Write a page"), day(number + 1))
  }

  expect journal.can_offer(page)
}

test "reaching a stop by marking it doesn't forget its wait" {
  var journal = sample()
  journal.mark(1, 3, day(0))
  try_out(edit journal, 1, :ride, 1)
  try_out(edit journal, 1, :wait, 2)
  journal.mark(1, 1, day(2))
  again = journal.add_nearer(0, a_step("Write a page"), day(2))
  try_out(edit journal, again, :wait, 3)
  expect journal.roads.stops[1].status == :reached and not journal.can_offer(again)
}

test "reopening doesn't forget a wait" {
  var journal = sample()
  try_out(edit journal, 1, :wait, 1)
  journal.drop(1, day(1))
  journal.reopen(1, day(1))
  try_out(edit journal, 1, :wait, 2)
  expect not journal.can_offer(1)
}

// --- Marked stops

test "marking a stop leaves its sign due, and an early ride is the day's answer" {
  var journal = sample()
  journal.mark(1, 2, day(1))
  expect journal.due(day(1)) == 1

  journal.report(1, :ride, day(1))
  expect journal.sign == Sign { stop: 1, written: day(1) } and not journal.can_offer(0)

  journal.report(1, :ride, day(1))
  expect journal.sign is none and journal.can_offer(0)
  expect journal.log[2..].map(entry => (entry.event, entry.is_early_ride()))
    == [(:marked(2), false), (:report(:ride), true), (:report(:ride), false)]
}

test "an early ride takes down a sign that's before its stop, and leaves any other" {
  var journal = sample()
  other = journal.add_nearer(0, a_step("Join a class"), day(0))
  journal.mark(other, 3, day(0))
  journal.report(other, :ride, day(1))
  expect journal.due(day(1)) == 1

  journal.hold(journal.add_nearer(other, a_step("Find a class"), day(1)), day(1))
  journal.report(other, :ride, day(2))
  expect journal.sign is none and journal.can_offer(other)
}

test "rewording keeps a stop's marking, and a detour has none" {
  var journal = sample()
  journal.mark(1, 3, day(0))
  journal.report(1, :ride, day(1))
  journal.reword(1, a_step("Write a line"), day(1))
  detour = journal.add_detour(1, a_step("Dictate a page"), day(1))
  expect journal.roads.stops[1].marking == roads.Marking { rides: 1, wanted: 3 }
  expect journal.roads.stops[detour].marking is none
}

// --- Reopening

test "a reopened stop is as it was, with its marking and rides" {
  var journal = sample()
  journal.mark(1, 30, day(0))
  journal.report(1, :ride, day(1))
  before = journal.roads
  journal.drop(each(0, 1), day(2))
  if not journal.roads.is_ahead(0) { journal.reopen(0, day(3)) }
  journal.reopen(1, day(3))
  expect journal.roads == before
}

test "reopening takes down a sign on the stop beyond it, and leaves any other" {
  var journal = sample()
  detour = journal.add_detour(1, a_step("Dictate a page"), day(0))
  journal.hold(detour, day(0))
  journal.reopen(1, day(1))
  expect journal.due(day(1)) == detour

  for id in [1, detour] { journal.drop(id, day(1)) }
  journal.hold(0, day(1))
  journal.reopen(1, day(1))
  expect journal.sign is none
}

// --- Saving

expect json.try_decode<Journal>(`{}`) == Journal.new()

test "a saved journal whose sign skips ahead is refused" {
  saved = json.encode(sample())
  expect json.try_decode<Journal>(saved) == sample()
  expect json.try_decode<Journal>(saved.replace(`"sign":{"stop":1`, `"sign":{"stop":0`)) is none
}

test "a saved journal that reopens a dropped or reached stop is refused" {
  var journal = sample()
  status = each("dropped", "reached")
  if status == "dropped" { journal.drop(1, day(1)) } else { journal.report(1, :ride, day(1)) }

  saved = json.encode(journal)
  reopened = saved.replace("\"status\":\"{status}\"", `"status":"ahead"`)
  expect json.try_decode<Journal>(saved) == journal
  expect json.try_decode<Journal>(reopened) is none
}

test "a saved journal whose map and log disagree on a stop's rides is refused" {
  var journal = sample()
  journal.mark(1, 3, day(0))
  journal.report(1, :ride, day(1))
  saved = json.encode(journal)
  expect json.try_decode<Journal>(saved) == journal

  (was, now) = each(
    (`"rides":1`, `"rides":0`),
    (`"rides":1`, `"rides":2`),
    (`,"run":{"rides":1,"wanted":3}`, ""),
    (`,"rides_left":2`, ""),
  )
  expect json.try_decode<Journal>(saved.replace(was, now)) is none
}

test "a saved journal reads back, whatever becomes of a reopened stop" {
  var journal = sample()
  journal.drop(1, day(5))
  journal.reopen(1, day(each(1, 5, 9)))
  match each(roads.Status.all) {
    :ahead => {}
    :reached => journal.report(1, :ride, day(9))
    :dropped => journal.drop(1, day(9))
    :passed => journal.drop(0, day(9))
  }

  expect json.try_decode<Journal>(json.encode(journal)) == journal
}

test "a saved map's lost drop isn't excused by an earlier reopening, or another stop's" {
  var journal = sample()
  other = journal.add_hope(a_step("See Kyoto"), day(0))
  for id in [1, other] { journal.drop(id, day(1)) }
  journal.reopen(1, day(1))
  journal.drop(1, day(1))
  journal.reopen(other, day(1))

  saved = json.encode(journal)
  expect json.try_decode<Journal>(saved) == journal
  expect json.try_decode<Journal>(saved.replace(`"status":"dropped"`, `"status":"ahead"`)) is none
}

fn with_retired_list(journal: Journal, keys: [Text]) -> Text {
  json.encode(Saved { ..journal.stand_in(), retired: Set.of(keys) })
}

test "a saved journal's retired words come from its log" {
  var journal = sample()
  try_out(edit journal, 1, :wait, 1)
  expect json.decode_saved<Journal>(with_retired_list(journal, ["writeapage"])).can_offer(1)

  try_out(edit journal, 1, :wait, 2)
  expect json.encode(journal).contains(`"worn_out":["writeapage"]`)
  read_back = json.decode_saved<Journal>(with_retired_list(journal, []))
  expect read_back == journal and not read_back.can_offer(1)
}

test "a saved sign comes down if its spelling has come to count as words that got two waits" {
  var journal = sample()
  for number, words in ["Write a page", "Pen a page"] {
    journal.reword(1, a_step(words), day(number))
    try_out(edit journal, 1, :wait, number + 1)
  }

  journal.hold(1, day(2))
  read_back = json.decode_saved<Journal>(json.encode(journal).replace("Pen a", "write-a"))
  expect read_back.sign is none and not read_back.can_offer(1)
}
