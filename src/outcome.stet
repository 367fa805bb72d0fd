// The figures that a simulation gives.
import ./stalls { StalledSeconds }

// These count chunks, each of which is a second of viewing.
pub data ShowTotals { delivered: Size = 0, fetched: Size = 0, stalled: i128 = 0 }

pub data ViewerTotals {
  played: Size = 0,
  stalled: StalledSeconds = 0,
  longest_stall: StalledSeconds = 0,
}

// The most in any one second. The memory, and the load on the link, are in the schedule's units.
pub data Peaks { held: Size = 0, reserved: Size = 0, streams: Size = 0, load: Size = 0 }

// A viewer who would stall for ever, since the link never again has room for their show's chunk.
pub data Stranded { viewer: Size, show: Size }

pub data Outcome {
  shows: List<ShowTotals>,
  viewers: List<ViewerTotals>,
  peaks: Peaks = Peaks {},
  stranded: Stranded? = none,  // If there is one, the run was cut short.
}

pub fn Outcome.totals(self) -> ShowTotals {
  ShowTotals {
    delivered: @shows.sum(show => show.delivered),
    fetched: @shows.sum(show => show.fetched),
    stalled: @shows.sum(show => show.stalled),
  }
}
