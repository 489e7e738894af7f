// The pages that show the map, and what the journal has learned.
import unicode
import ./journal { Journal }
import ./pace { Pace }
import ./page { Page }
import ./roads { StopId }
import ./step { Distance, Kind }
import ./tally { Tally }

// Deeper stops are all drawn at this depth, and say where they lead, so that rows stay on screen.
const deepest_indent = 10

pub fn map(book: Journal, edit said: Page) {
  stops = book.roads.stops
  if stops.is_empty() { return said.say("The map is blank so far.") }

  // Each list has the newest stop first, so that the oldest comes off the stack first.
  var nearer = List.filled(stops.size, List<StopId>()), waiting = List<(StopId, Int)>()
  for id, stop in reverse stops {
    if stop.toward is some(next) { nearer[next].push(id) } else { waiting.push((id, 0)) }
  }

  var rows = List<Text>()
  while waiting.pop() is some((id, depth)) {
    rows.push(map_row(book, id, depth))
    for early in nearer[id] { waiting.push((early, depth + 1)) }
  }

  said.say("THE MAP. Each stop is on the way to the one that it's indented under.")
  said.list(rows)
  said.say("[>] on the sign, [x] reached, [-] dropped, [.] no longer needed")
}

fn map_row(book: Journal, id: StopId, depth: Int) -> Text {
  stop = book.roads.stops[id]
  mark = match stop.status {
    :ahead => if book.sign?.stop == id { ">" } else { " " }
    :reached => "x"
    :dropped => "-"
    :passed => "."
  }

  var notes = List<Text>()
  if stop.toward is some(next) {
    if stop.status is :ahead { notes.push(stop.step.effort()) }
    if depth > deepest_indent { notes.push("toward stop {next + 1}") }
  }

  if stop.status is :ahead and book.is_retired(stop.step.words) { notes.push("off the sign") }
  if stop.marking_for_several() is some(marking) {
    notes.push("{marking.rides} of {marking.wanted} rides")
  }

  row = "{"  ".repeat(min(depth, deepest_indent))}[{mark}] {id + 1}. {stop.step.words}"
  if notes.is_empty() { row } else { "{row} ({notes.join("; ")})" }
}

pub fn habits(book: Journal, edit said: Page) {
  learned = Pace.of(book)
  if learned.is_unknown() {
    return said.say(
      "I don't know your pace yet. Until you report on a nearer stop, I'll favor small steps."
    )
  }

  said.say("YOUR PACE, going by your latest reports (up to {pace.remembered_reports})")
  records = Distance.all.map(distance => (distance.label, learned.at_distance(distance)))
    + Kind.all.map(kind => (kind.label, learned.of_kind(kind)))
  said.list(records.filter_map(((label, record)) => habit_row(label, record)))

  var findings = List<Text>()
  if learned.stride() is some(stride) { findings.push("Your stride is {stride.label}.") }
  if learned.best_kind() is some(kind) { findings.push("You do best at {kind.label}.") }
  findings.push("For the next step I'd aim at {learned.aim().label}.")
  said.say(findings.join(" "))
}

fn habit_row(label: Str, record: Tally) -> Text? {
  if record.tries() == 0 { none } else { "  {unicode.pad_end(label, 20)} {record.in_words()}" }
}
