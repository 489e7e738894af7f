import ./journal { Entry }

// How a run of reports turned out.
pub data Tally { rides: Size, partways: Size, stalls: Size }

pub fn Tally.of(entries: [Entry]) -> Tally {
  claim result.rides == entries.count(entry => entry.event is :report(:ride))
  claim result.partways == entries.count(entry => entry.event is :report(:partway))
  claim result.stalls == entries.count(entry => entry.event is :report(:stall))

  Tally {
    rides: entries.count(entry => entry.event == :report(:ride)),
    partways: entries.count(entry => entry.event == :report(:partway)),
    stalls: entries.count(entry => entry.event == :report(:stall)),
  }
}

pub fn Tally.tries(self) -> Int { @rides + @partways + @stalls }
