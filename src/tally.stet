import ./journal { Entry }

// How a run of reports turned out.
pub data Tally { rides: Size, partways: Size, stalls: Size }

pub fn Tally.of(entries: [Entry]) -> Tally {
  claim result.rides == entries.count(entry => entry.event is :report(:ride))
  claim result.partways == entries.count(entry => entry.event is :report(:partway))
  claim result.stalls == entries.count(entry => entry.event is :report(:stall))

  Tally {
    rides: entries.count(entry => entry.event == :report(:ride)),
    partways: entries.count(entry => entry.event == :report(:partway)),
    stalls: entries.count(entry => entry.event == :report(:stall)),
  }
}

pub fn Tally.tries(self) -> Int { @rides + @partways + @stalls }

pub fn Tally.in_words(self) -> Text {
  var parts = List<Text>()
  if @rides > 0 { parts.push(@rides.with_noun("ride", "rides")) }
  if @partways > 0 {
    parts.push(@partways.with_noun("stretch on foot", "stretches on foot"))
  }

  if @stalls > 0 { parts.push(@stalls.with_noun("wait", "waits")) }
  if parts.is_empty() { "nothing reported" } else { parts.join(", ") }
}

expect Tally { rides: 2, partways: 1, stalls: 3 }.in_words()
  == "2 rides, 1 stretch on foot, 3 waits"
