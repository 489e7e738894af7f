// Says whose turn it is after an early ride on the sign, so that no step is shut out.
import ./journal { Entry, Journal }
import ./pace
import ./roads { StopId }

// Returns whichever other step has gone longest without a report. Those that have had none come
// first, and the pace chooses among them.
pub fn next_after(book: Journal, ridden: StopId) -> StopId? {
  claim if result is some(id) { may_have_the_turn(book, id, ridden) }
  claim if result is none {
    every id in 0..book.roads.stops.size { not may_have_the_turn(book, id, ridden) }
  }

  // The turn never goes to a step while another that could have it has gone longer with no report.
  claim if result is some(id) {
    every other in 0..book.roads.stops.size {
      if may_have_the_turn(book, other, ridden) { not was_reported_since(book.log, id, other) }
    }
  }

  others = book.stops_to_offer().filter(id => id != ridden and not book.roads.is_destination(id))
  last_report = last_reports(book)
  unreported = others.filter(id => last_report[id] is none)
  if not unreported.is_empty() { return pace.favorite(book, unreported) }
  others.min_by(id => last_report[id] else panic("each of these has had a report"))
}

// Returns the position in the log of each stop's last report, if it has had any.
fn last_reports(book: Journal) -> List<Size?> {
  claim result.size == book.roads.stops.size
  claim every id, last in result {
    if last is some(at) {
      at < book.log.size
        and is_report_on(book.log[at], id)
        and every later in at + 1..book.log.size { not is_report_on(book.log[later], id) }
    } else {
      every entry in book.log { not is_report_on(entry, id) }
    }
  }

  var positions: List<Size?> = List.filled(book.roads.stops.size, none)
  for at, entry in book.log {
    if entry.is_report() { positions[entry.stop] = at }
  }

  positions
}

spec fn may_have_the_turn(book: Journal, id: StopId, ridden: StopId) -> Bool {
  book.can_offer(id) and id != ridden and book.roads.stops[id].toward is not none
}

// This stop has a report that comes after all of the other's, if it has any.
spec fn was_reported_since(log: [Entry], id: StopId, other: StopId) -> Bool {
  any at in 0..log.size {
    is_report_on(log[at], id)
      and every later in at..log.size { not is_report_on(log[later], other) }
  }
}

spec fn is_report_on(entry: Entry, id: StopId) -> Bool {
  entry.event is :report(_) and entry.stop == id
}
