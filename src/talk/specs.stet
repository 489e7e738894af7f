// The terms that the conversation's claims are stated in. Each compares a journal with a later one.
part of talk

spec fn same_reports(was: Journal, now: Journal) -> Bool {
  now.log.filter(entry => entry.is_report()) == was.log.filter(entry => entry.is_report())
}

// The map is as it was, and so is the sign if there was one.
spec fn only_fills_the_sign(was: Journal, now: Journal) -> Bool {
  now.roads == was.roads and (was.sign is none or now.sign == was.sign)
}

// The log has gained an early ride to the stop that was on the sign.
spec fn rides_the_sign(was: Journal, now: Journal) -> Bool {
  now.log.size == was.log.size + 1
    and now.log.last() is some(entry)
    and entry.is_early_ride()
    and was.sign?.stop == entry.stop
}

// The log has gained this answer about the sign, or nothing if there's no answer or no sign due.
spec fn takes_down(answer: Outcome?, today: Date, was: Journal, now: Journal) -> Bool {
  if answer is some(outcome) and was.sign is some(held) and held.written != today {
    now.log == was.log + [report_of(was, held.stop, outcome, today)]
  } else {
    now.log == was.log
  }
}

// The stop is reopened if it was let go and leads to no closed stop, and is then on the sign unless
// its words are retired. Otherwise nothing has changed.
spec fn takes_up(named: StopId?, today: Date, was: Journal, now: Journal) -> Bool {
  id = named else return now == was
  stop = was.roads.stops.get(id) else return now == was
  is_cut_off = stop.toward is some(next) and was.roads.stops[next].status is not :ahead
  if is_cut_off or stop.status is :ahead | :reached { return now == was }

  reopens_only(was.roads.stops, now.roads.stops, id)
    and now.log == was.log + [Entry { date: today, event: :reopened, stop: id, step: stop.step }]
    and (waited_twice(now.log, stop.step.key()) or now.sign == Sign { stop: id, written: today })
}
