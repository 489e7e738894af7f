import ./helpers { a_step, day }

// A novel (0), and a page (1) on the way to it, which is on the sign.
fn sample() -> Journal {
  var journal = Journal.new()
  novel = journal.add_hope(a_step("Write a novel"), day(0))
  page = journal.add_nearer(novel, a_step("Write a page"), day(0))
  journal.hold(page, day(0))
  journal
}

test "the sign comes down when a nearer stop is put before it" {
  var journal = sample()
  line = journal.add_nearer(1, a_step("Write a line"), day(1))
  expect journal.sign is none and journal.can_offer(line) and not journal.can_offer(1)
}

test "the sign comes down when its destination is dropped" {
  var journal = sample()
  journal.drop(0, day(1))
  expect journal.sign is none and not journal.can_offer(1)
}

test "the sign stays up when another road changes" {
  var journal = sample()
  other = journal.add_nearer(0, a_step("Join a class"), day(1))
  journal.drop(other, day(1))
  expect journal.sign == Sign { stop: 1, written: day(0) }
}

test "a detour takes a stop's place" {
  var journal = sample()
  detour = journal.add_detour(1, a_step("Dictate a page"), day(1))
  expect journal.roads.stops[1].status == :dropped and journal.roads.stops[detour].toward == 0
  expect journal.log.map(entry => entry.event) == [:hope, :nearer, :dropped, :detour]
}

test "rewording leaves the log's old words alone" {
  var journal = sample()
  journal.reword(1, a_step("Write half a page"), day(1))
  expect journal.step(1).words == "Write half a page"
  expect journal.log[1].step.words == "Write a page"
}

test "a saved journal whose sign skips ahead is refused" {
  saved = json.encode(sample())
  expect json.try_decode<Journal>(saved) == sample()
  expect json.try_decode<Journal>(saved.replace(`"sign":{"stop":1`, `"sign":{"stop":0`)) is none
}
