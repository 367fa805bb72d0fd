// Counts one viewer's stalls. Each stalled second adds to three things:
// - their wait, which sets their place in the queue for the link, and which only a chunk ends
// - their current stall, which is ended by any second in which they don't stall
// - their total, which nothing ends

// A fade can last until the latest time there is, so this takes more than the schedule's Seconds.
pub type StalledSeconds = Int where it >= 0

pub type Stalls {
  pub readonly wait: StalledSeconds = 0,
  pub readonly total: StalledSeconds = 0,
  pub readonly longest: StalledSeconds = 0,
  // The latest stall ran from this second to just before that one.
  latest_start: Int = 0,
  latest_end: Int = 0,
}

pub fn Stalls.new() -> Stalls { Stalls {} }

// Counts this many seconds, the first of which is at the time `start`.
pub fn Stalls.add(edit self, start: Int, seconds: StalledSeconds) {
  claim @wait == old @wait + seconds and @total == old @total + seconds

  @wait += seconds
  @total += seconds
  if start != @latest_end { @latest_start = start }
  @latest_end = start + seconds
  @longest = max(@longest, @latest_end - @latest_start)
}

pub fn Stalls.end_wait(edit self) { @wait = 0 }

test "a break ends a stall, but not the wait" {
  var stalls = Stalls.new()
  stalls.add(10, 2)
  stalls.add(12, 1)
  stalls.add(14, 2)
  expect (stalls.wait, stalls.total, stalls.longest) == (5, 5, 3)
  stalls.end_wait()
  stalls.add(17, 1)
  expect (stalls.wait, stalls.total, stalls.longest) == (1, 6, 3)
}
