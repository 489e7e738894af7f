import ./journal { Entry }

// How a run of reports turned out.
pub data Tally { rides: Size, stretches: Size, waits: Size }

pub fn Tally.of(entries: [Entry]) -> Tally {
  claim result.rides == entries.count(entry => entry.event is :report(:ride))
  claim result.stretches == entries.count(entry => entry.event is :report(:stretch))
  claim result.waits == entries.count(entry => entry.event is :report(:wait))

  Tally {
    rides: entries.count(entry => entry.event == :report(:ride)),
    stretches: entries.count(entry => entry.event == :report(:stretch)),
    waits: entries.count(entry => entry.event == :report(:wait)),
  }
}

pub fn Tally.tries(self) -> Int { @rides + @stretches + @waits }

pub fn Tally.in_words(self) -> Text {
  var parts = List<Text>()
  if @rides > 0 { parts.push(@rides.with_noun("ride", "rides")) }
  if @stretches > 0 {
    parts.push(@stretches.with_noun("stretch on foot", "stretches on foot"))
  }

  if @waits > 0 { parts.push(@waits.with_noun("wait", "waits")) }
  if parts.is_empty() { "nothing reported" } else { parts.join(", ") }
}

expect Tally { rides: 2, stretches: 1, waits: 3 }.in_words()
  == "2 rides, 1 stretch on foot, 3 waits"
