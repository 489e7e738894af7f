// All that's kept between visits: the map, a log of what happened, and the sign that's being held.
part saving

import json { Json }
import time { Date }
import ./roads {
  RideCount, Roads, StopId, comes_before, keeps_the_past, leads_somewhere_wanted, reopens_only,
}
import ./step { Step }
import ./waits { is_ride_to, wait_still_counts, waited_twice }
import ./words { key_of }

pub type Outcome =
  | ride     // "yes" or `did`: the step was taken
  | stretch  // "some": a stretch on foot, part of the way
  | wait     // "no"

// The file keeps the names that it has always had for these.
pub Outcome is Json { stretch as "partway", wait as "stall" }

pub type Event =
  | hope    // a new destination
  | nearer  // a new stop on the way to another
  | detour  // a new stop in place of another
  | reworded
  | dropped
  | report(Outcome)
  | marked(RideCount)
  | reopened

// An entry has its own copy of the step, since the stop may be reworded later.
pub data Entry {
  date: Date,
  event: Event,
  stop: StopId,
  step: Step,

  // This is set just for an early ride, so ask `is_early_ride`. Nothing reads the number, which
  // stays because the file has always held it.
  rides_left: RideCount? = none,
}

pub fn Entry.is_report(self) -> Bool { @event is :report(_) }

// An early ride is one that left its stop unfinished. The story sums them up as "the regular run".
pub fn Entry.is_early_ride(self) -> Bool { @event is :report(:ride) and @rides_left is not none }

// The journal's suggestion. It's asked about on the first visit after the day it was written.
pub data Sign { stop: StopId, written: Date }

pub type Journal {
  pub readonly roads: Roads = Roads.new(),
  pub readonly log: List<Entry> = [],
  pub readonly sign: Sign? = none,
  pub readonly retired: Set<Text> = Set(),  // the keys of the steps that got two waits
}
  claim every entry in @log { 0 <= entry.stop < @roads.stops.size }
  claim if @sign is some(held) {
    @roads.is_clear(held.stop) and not @retired.has(@roads.stops[held.stop].step.key())
  }

  // The map agrees with what the writer said.
  claim every entry in @log {
    stop = @roads.stops[entry.stop]
    entry.event is not :report(:ride)
      or if entry.is_early_ride() { stop.marking is not none } else { stop.status is :reached }
  }

  claim drops_are_kept(@roads.stops, @log)

  // A marked stop has had exactly the rides that were reported to it.
  claim every id, stop in @roads.stops {
    if stop.marking is some(marking) { marking.rides == @log.count(entry => is_ride_to(entry, id)) }
  }

  // The retired words are exactly those that the log says got two waits.
  claim every key: Text { @retired.has(key) == waited_twice(@log, key) }

  // A closed stop stays closed until it's reopened, and the log only grows.
  claim every method except [reopen] { keeps_the_past(old @roads.stops, @roads.stops) }
  claim every method {
    (old @log).size <= @log.size and @log[..(old @log).size] == old @log
  }

  // Words that are retired stay that way.
  claim every method {
    every key in old @retired { @retired.has(key) }
  }

  // Nothing but the writer's report adds a ride or a wait, or retires words.
  claim every method except [report] {
    @log.filter(entry => entry.is_report()) == (old @log).filter(entry => entry.is_report())
      and @retired == old @retired
  }

  // Other changes can take the sign down, but can't alter it. These three have claims of their own.
  claim every method except [hold, reword, report] { @sign is none or same_sign(old self, self) }

  // Only a report can use up the day's question about a sign that stays as it is.
  claim every method except [report] { keeps_the_question(old self, self) }
  claim every method except [report] { stays_up_while_clear(old self, self) }

pub fn Journal.new() -> Journal { Journal {} }

pub fn Journal.step(self, id: StopId) -> read Step { @roads.stops[id].step }

pub fn Journal.is_retired(self, words: Str) -> Bool { @retired.has(key_of(words)) }

pub fn Journal.can_offer(self, id: StopId) -> Bool {
  // Other claims are stated by this function, so it mustn't turn down a stop for any other reason.
  spec stops = @roads.stops
  claim result
    == (0 <= id < stops.size
      and stops[id].status is :ahead
      and not waited_twice(@log, stops[id].step.key())
      and every stop in stops { stop.toward != id or stop.status is not :ahead })

  @roads.is_clear(id) and not @is_retired(@step(id).words)
}

pub fn Journal.stops_to_offer(self) -> List<StopId> {
  claim every id in result { @can_offer(id) }
  claim every id in 0..@roads.stops.size { not @can_offer(id) or result.has(id) }

  var ids = List<StopId>()
  for id in 0..@roads.stops.size {
    if @can_offer(id) { ids.push(id) }
  }

  ids
}

// The stop to ask about today. A sign dated in the future is asked about too, so that one visit
// with a wrong clock doesn't hold the journal up.
pub fn Journal.due(self, today: Date) -> StopId? {
  if @sign is some(held) and held.written != today { held.stop } else { none }
}

// Every suggestion goes through here. A stop that's already on the sign keeps its date.
pub fn Journal.hold(edit self, id: StopId, today: Date) {
  proved require @can_offer(id)
  claim @sign == if (old @sign)?.stop == id { old @sign } else { Sign { stop: id, written: today } }
  claim asks_nothing_new(old self, self, today)

  if @sign?.stop != id { @sign = Sign { stop: id, written: today } }
}

pub fn Journal.add_hope(edit self, step: Step, today: Date) -> StopId {
  @add(step, none, :hope, today)
}

pub fn Journal.add_nearer(edit self, toward: StopId, step: Step, today: Date) -> StopId {
  require @roads.is_ahead(toward)

  @add(step, toward, :nearer, today)
}

// Drops a stop, and puts another in its place on the way to the same next stop.
pub fn Journal.add_detour(edit self, around: StopId, step: Step, today: Date) -> StopId {
  require @roads.is_ahead(around), @roads.stops[around].toward is not none

  @drop(around, today)
  @add(step, @roads.stops[around].toward, :detour, today)
}

// Different words for the stop on the sign write the sign anew, so that they get their day.
pub fn Journal.reword(edit self, id: StopId, step: Step, today: Date) {
  require @roads.is_ahead(id), not @is_retired(step.words)
  claim @step(id) == step
  spec is_rewritten = (old @sign)?.stop == id and step.key() != old @step(id).key()
  claim @sign == if is_rewritten { Sign { stop: id, written: today } } else { old @sign }
  claim asks_nothing_new(old self, self, today)

  is_new_sign = @sign?.stop == id and step.key() != @step(id).key()
  @roads.reword(id, step)
  if is_new_sign { @sign = Sign { stop: id, written: today } }
  @log.push(Entry { date: today, event: :reworded, stop: id, step })
}

// Sets how many rides a stop takes in all. The sign is left as it is, unless that reaches the stop.
pub fn Journal.mark(edit self, id: StopId, wanted: RideCount, today: Date) {
  require @roads.is_ahead(id), not @roads.is_destination(id), @roads.rides_so_far(id) <= wanted
  claim @log
    == old @log + [Entry { date: today, event: :marked(wanted), stop: id, step: @step(id) }]
  claim @roads.stops[id].marking?.wanted == wanted
  claim @roads.stops[id].status is :reached or @sign == old @sign

  @log.push(Entry { date: today, event: :marked(wanted), stop: id, step: @step(id) })
  @roads.mark(id, wanted)
  @sign = if_still_clear(@sign, @roads)
}

pub fn Journal.drop(edit self, id: StopId, today: Date) {
  require @roads.is_ahead(id)
  claim @roads.stops[id].status is :dropped

  @log.push(Entry { date: today, event: :dropped, stop: id, step: @step(id) })
  @roads.drop(id)
  @sign = if_still_clear(@sign, @roads)
}

// A sign on the stop that this one leads to comes down, since that's no longer next.
pub fn Journal.reopen(edit self, id: StopId, today: Date) {
  require @roads.can_reopen(id)
  claim reopens_only(old @roads.stops, @roads.stops, id) and @roads.is_clear(id)
  claim @log == old @log + [Entry { date: today, event: :reopened, stop: id, step: @step(id) }]

  @log.push(Entry { date: today, event: :reopened, stop: id, step: @step(id) })
  @roads.reopen(id)
  @sign = if_still_clear(@sign, @roads)
}

// A ride can be reported for any stop at any time. The other outcomes are answers about the sign.
pub fn Journal.report(edit self, id: StopId, outcome: Outcome, today: Date) {
  require @roads.is_ahead(id), outcome is :ride or @due(today) == id

  spec taken = old @step(id)
  spec is_early = outcome is :ride and rides_left_after_one(old self, id) is not none
  claim @log == old @log + [report_of(old self, id, outcome, today)]
  claim (@roads.stops[id].status is :reached) == (outcome is :ride and not is_early)
  claim outcome is :ride or @roads == old @roads

  // An early ride to the sign's stop is the day's answer.
  claim if is_early and (old @sign)?.stop == id {
    @sign == Sign { stop: id, written: today }
  } else {
    @sign is none or outcome is :stretch or same_sign(old self, self)
  }

  claim outcome is :wait or stays_up_while_clear(old self, self)
  claim asks_nothing_new(old self, self, today)

  // Only a sign from another day gets a "no" or a "some", and then there's no more to ask today.
  claim if outcome is not :ride {
    old @sign is some(held) and held.stop == id and held.written != today and @due(today) is none
  }

  // A wait retires the words if they got a wait before, unless that stop has had a ride since.
  claim if outcome is :wait {
    @retired.has(taken.key()) == wait_still_counts(old @log, taken.key())
  }

  // So no stop is offered after a second wait in the same words, unless a ride came in between.
  // Other claims go by keys. Only this one goes by the words themselves, and so says that a new
  // size or kind doesn't make a new step.
  claim every at, entry in old @log {
    if outcome is :wait and entry.event is :report(:wait) and entry.stop == id {
      entry.step.words != taken.words
        or not @can_offer(id)
        or any later in at..(old @log).size { is_ride_to((old @log)[later], id) }
    }
  }

  step = copy @step(id)
  if outcome is :ride { @roads.ride(id) }
  rides_left = if outcome is :ride { @roads.rides_left(id) } else { none }
  entry = Entry { date: today, event: :report(outcome), stop: id, step, rides_left }
  keeps_the_sign = entry.is_early_ride() and @sign?.stop == id
  @log.push(entry)
  match outcome {
    :ride if keeps_the_sign => @sign = Sign { stop: id, written: today }
    :ride => @sign = if_still_clear(@sign, @roads)
    :stretch => @sign = Sign { stop: id, written: today }
    :wait => (@sign, @retired) = (none, waits.retired_by(@log))
  }
}

fn Journal.add(edit self, step: Step, toward: StopId?, event: Event, today: Date) -> StopId {
  require event is :hope | :nearer | :detour

  id = @roads.add(step, toward)
  @log.push(Entry { date: today, event, stop: id, step })
  @sign = if_still_clear(@sign, @roads)
  id
}

fn if_still_clear(sign: Sign?, map: Roads) -> Sign? {
  if sign is some(held) and map.is_clear(held.stop) { sign } else { none }
}

// Each stop that the log drops is dropped on the map, unless a later entry reopens it.
spec fn drops_are_kept(stops: [roads.Stop], log: [Entry]) -> Bool {
  every at, entry in log {
    entry.event is not :dropped
      or stops.get(entry.stop)?.status == :dropped
      or is_reopened_from(log, at, entry.stop)
  }
}

pub spec fn is_reopened_from(log: [Entry], start: Size, id: StopId) -> Bool {
  any later in start..log.size { log[later].event is :reopened and log[later].stop == id }
}

// How many rides a stop would still need after its next one, unless that would reach it.
pub spec fn rides_left_after_one(book: Journal, id: StopId) -> RideCount? {
  marking = try (try book.roads.stops.get(id)).marking
  RideCount.of(marking.wanted - marking.rides - 1)
}

// The entry that a report adds to this journal.
pub spec fn report_of(book: Journal, id: StopId, outcome: Outcome, today: Date) -> Entry {
  rides_left = if outcome is :ride { rides_left_after_one(book, id) } else { none }
  Entry { date: today, event: :report(outcome), stop: id, step: book.step(id), rides_left }
}

// Both journals have a sign up, with the same stop, date and step.
spec fn same_sign(was: Journal, now: Journal) -> Bool {
  now.sign is some(held)
    and was.sign == held
    and now.roads.stops[held.stop].step == was.roads.stops[held.stop].step
}

// Both journals have a sign up on the same stop, in words that count as the same.
spec fn same_words_are_up(was: Journal, now: Journal) -> Bool {
  now.sign is some(held)
    and was.sign?.stop == held.stop
    and now.roads.stops[held.stop].step.key() == was.roads.stops[held.stop].step.key()
}

// A sign that's still up in the same words has its date, so it's due on the same days as before.
pub spec fn keeps_the_question(was: Journal, now: Journal) -> Bool {
  now.sign == was.sign or not same_words_are_up(was, now)
}

// A sign doesn't come down while the writer could still set out for its stop.
spec fn stays_up_while_clear(was: Journal, now: Journal) -> Bool {
  if was.sign is some(held) and now.sign is none { not now.roads.is_clear(held.stop) } else { true }
}

// The writer is asked only about a sign that was already due, in the same words.
pub spec fn asks_nothing_new(was: Journal, now: Journal, today: Date) -> Bool {
  now.due(today) is none or (now.sign == was.sign and same_words_are_up(was, now))
}

pub proof fn sign_is_on_a_wanted_open_road(journal: Journal, sign: Sign, other: StopId) {
  require journal.sign == sign
  claim leads_somewhere_wanted(journal.roads.stops, sign.stop)
  claim if comes_before(journal.roads.stops, other, sign.stop) {
    journal.roads.stops[other].status is not :ahead
  }

  roads.ahead_is_wanted(journal.roads, sign.stop)

  // The code looks only at the stops just before the sign's. This extends that to the whole road.
  if journal.roads.is_ahead(other) { roads.nothing_before_clear(journal.roads, other, sign.stop) }
}

// Once the writer has reached a stop, or dropped it and not reopened it, the sign is never on it or
// on the way to it.
pub proof fn sign_is_never_toward_a_closed_stop(journal: Journal, sign: Sign, at: Size) {
  require journal.sign == sign, at < journal.log.size

  spec entry = journal.log[at]

  require entry.event is :dropped | :report(:ride), not entry.is_early_ride()
  require entry.event is not :dropped or not is_reopened_from(journal.log, at, entry.stop)

  claim sign.stop != entry.stop and not comes_before(journal.roads.stops, sign.stop, entry.stop)

  roads.only_ahead_after_ahead(journal.roads, sign.stop, entry.stop)
}

// By the writer's own reports, a marked stop has no ride too many, and is reached by the last.
pub proof fn marked_stop_is_reached_by_its_rides(
  journal: Journal,
  id: StopId,
  marking: roads.Marking,
) {
  require journal.roads.has(id), journal.roads.stops[id].marking == marking

  spec reported = journal.log.count(entry => entry.event is :report(:ride) and entry.stop == id)
  claim reported <= marking.wanted
  claim (journal.roads.stops[id].status is :reached) == (reported == marking.wanted)
}

// Words that got two waits on a stop, with no ride to it in between, aren't on the sign.
pub proof fn two_waits_keep_words_off_the_sign(journal: Journal, first: Int, second: Int) {
  spec log = journal.log

  require 0 <= first < second < log.size, log[first].stop == log[second].stop
  require log[first].event is :report(:wait), log[second].event is :report(:wait)
  require log[first].step.key() == log[second].step.key()
  require every at in first..second {
    log[at].event is not :report(:ride) or log[at].stop != log[first].stop
  }

  claim if journal.sign is some(held) { journal.step(held.stop).key() != log[first].step.key() }

  waits.stays_waited_twice(log, log[first].step.key(), second)
}
