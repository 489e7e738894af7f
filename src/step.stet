// A step as the writer describes it: its words, how long it takes and what kind of work it is.
import json { Json }
import ./words { key_of }

// In order, from the nearest to the farthest.
pub table Distance | label: Str {
  minutes          | "a few minutes"
  hour             | "about an hour"
  day              | "most of a day"
  longer           | "days or weeks"
}

pub table Kind | label: Str {
  make         | "making something"
  learn        | "learning something"
  ask          | "asking someone"
  practice     | "practicing"
  arrange      | "arranging things"
}

pub data Step { words: Text, distance: Distance, kind: Kind? = none }
pub Step is Json

pub fn Distance.nearer(self) -> Distance? { Distance.all.get(Int(self) - 1) }
pub fn Distance.farther(self) -> Distance? { Distance.all.get(Int(self) + 1) }
pub fn Distance.is_beyond(self, other: Distance) -> Bool { Int(self) > Int(other) }

pub fn Distance.at_most(self, limit: Distance) -> Distance {
  if @is_beyond(limit) { limit } else { self }
}

pub fn Step.quoted(self) -> Text { "\"{@words}\"" }

pub fn Step.effort(self) -> Text {
  if @kind is some(kind) { "{@distance.label} of {kind.label}" } else { @distance.label }
}

// Two steps with the same key count as the same step, however they were typed.
pub fn Step.key(self) -> Text { key_of(@words) }

expect Distance.minutes.nearer() is none and Distance.minutes.farther() == :hour
expect Distance.longer.nearer() == :day and Distance.longer.farther() is none
