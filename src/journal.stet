// All that's kept between visits: the map, a log of what happened, and the sign that's being held.
import json { Json }
import time { Date }
import ./roads { Roads, StopId, comes_before, leads_somewhere_wanted }
import ./step { Step }

pub type Event =
  | hope    // a new destination
  | nearer  // a new stop on the way to another
  | detour  // a new stop in place of another
  | reworded
  | dropped

// An entry has its own copy of the step, since the stop may be reworded later.
pub data Entry { date: Date, event: Event, stop: StopId, step: Step }

// The journal's suggestion. It's asked about on the first visit after the day it was written.
pub data Sign { stop: StopId, written: Date }

pub type Journal {
  pub readonly roads: Roads = Roads.new(),
  pub readonly log: List<Entry> = [],
  pub readonly sign: Sign? = none,
}
  claim every entry in @log { 0 <= entry.stop < @roads.stops.size }
  claim if @sign is some(held) { @roads.is_clear(held.stop) }

pub Journal is Json { is_saved = true }

pub fn Journal.new() -> Journal { Journal {} }

pub fn Journal.step(self, id: StopId) -> read Step { @roads.stops[id].step }

pub fn Journal.can_offer(self, id: StopId) -> Bool { @roads.is_clear(id) }

// Every suggestion goes through here.
pub fn Journal.hold(edit self, id: StopId, today: Date) {
  require @can_offer(id)
  claim @sign == Sign { stop: id, written: today }

  @sign = Sign { stop: id, written: today }
}

pub fn Journal.add_hope(edit self, step: Step, today: Date) -> StopId {
  @add(step, none, :hope, today)
}

pub fn Journal.add_nearer(edit self, toward: StopId, step: Step, today: Date) -> StopId {
  require @roads.is_ahead(toward)

  @add(step, toward, :nearer, today)
}

// Drops a stop, and puts another in its place on the way to the same next stop.
pub fn Journal.add_detour(edit self, around: StopId, step: Step, today: Date) -> StopId {
  require @roads.is_ahead(around), @roads.stops[around].toward is not none

  @drop(around, today)
  @add(step, @roads.stops[around].toward, :detour, today)
}

pub fn Journal.reword(edit self, id: StopId, step: Step, today: Date) {
  require @roads.is_ahead(id)

  @roads.reword(id, step)
  @log.push(Entry { date: today, event: :reworded, stop: id, step })
}

pub fn Journal.drop(edit self, id: StopId, today: Date) {
  require @roads.is_ahead(id)
  claim @roads.stops[id].status is :dropped

  @log.push(Entry { date: today, event: :dropped, stop: id, step: @step(id) })
  @roads.close(id, :dropped)
  @sign = if_still_clear(@sign, @roads)
}

fn Journal.add(edit self, step: Step, toward: StopId?, event: Event, today: Date) -> StopId {
  id = @roads.add(step, toward)
  @log.push(Entry { date: today, event, stop: id, step })
  @sign = if_still_clear(@sign, @roads)
  id
}

fn if_still_clear(sign: Sign?, map: Roads) -> Sign? {
  if sign is some(held) and map.is_clear(held.stop) { sign } else { none }
}

pub proof fn sign_is_on_a_wanted_open_road(journal: Journal, sign: Sign, other: StopId) {
  require journal.sign == sign
  claim leads_somewhere_wanted(journal.roads.stops, sign.stop)
  claim if comes_before(journal.roads.stops, other, sign.stop) {
    journal.roads.stops[other].status is not :ahead
  }

  roads.ahead_is_wanted(journal.roads, sign.stop)
  if journal.roads.is_ahead(other) { roads.nothing_before_clear(journal.roads, other, sign.stop) }
}
