// Counts one viewer's stalls. Each stalled second adds to three things:
// - their wait, which only a chunk ends
// - their total, which nothing ends
// - their current run, which is ended by any second in which they don't stall

// A fade can last until the latest time there is, so this takes more than the schedule's Seconds.
pub type StalledSeconds = Int where it >= 0

// These two set a viewer's place in the queue for the link.
pub type Stalls { pub readonly wait: StalledSeconds = 0, pub readonly total: StalledSeconds = 0 }

// Only the report needs these, so they're kept apart from the Viewer, which every chunk touches.
// Inside it, they made a run with 100,000 viewers in step 10 to 20% slower.
pub type StallRuns {
  pub readonly longest: StalledSeconds = 0,
  // The latest ran from this second to just before that one.
  start: Int = 0,
  end: Int = 0,
}

pub fn Stalls.new() -> Stalls { Stalls {} }

pub fn StallRuns.new() -> StallRuns { StallRuns {} }

// Counts this many seconds, the first of which is at the time `start`.
pub fn Stalls.add(edit self, edit runs: StallRuns, start: Int, seconds: StalledSeconds) {
  claim @wait == old @wait + seconds and @total == old @total + seconds

  @wait += seconds
  @total += seconds
  if start != runs.end { runs.start = start }
  runs.end = start + seconds
  runs.longest = max(runs.longest, runs.end - runs.start)
}

pub fn Stalls.end_wait(edit self) { @wait = 0 }

test "a break ends a run, but not the wait" {
  var stalls = Stalls.new(), runs = StallRuns.new()
  stalls.add(edit runs, 10, 2)
  stalls.add(edit runs, 12, 1)
  stalls.add(edit runs, 14, 2)
  expect (stalls.wait, stalls.total, runs.longest) == (5, 5, 3)
  stalls.end_wait()
  stalls.add(edit runs, 17, 1)
  expect (stalls.wait, stalls.total, runs.longest) == (1, 6, 3)
}
