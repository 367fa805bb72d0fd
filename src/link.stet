// Decides who stalls when more streams are wanted than the satellite link carries.
import sorted
import ./lane { Place }

// The viewers at one stop, who need a chunk that isn't in memory. `waited` and `stalled` are the
// worst among them: the seconds stalled since their last chunk, and in all.
pub data Request { place: Place, viewer_count: Size, waited: Size = 0, stalled: Size = 0 }

// The longest wait goes first, so nobody waits for ever. After that a stream goes where it spares
// the most viewers, and then to those who have had the worst of it so far.
fn goes_before(a: Request, b: Request) -> Bool {
  if a.waited != b.waited { return a.waited > b.waited }
  if a.viewer_count != b.viewer_count { return a.viewer_count > b.viewer_count }
  if a.stalled != b.stalled { return a.stalled > b.stalled }
  (a.place.lane, a.place.stop) < (b.place.lane, b.place.stop)
}

// Reorders the requests so that the first `streams` of them are the ones to serve.
pub fn put_served_first(edit requests: [Request], streams: Int) {
  require 0 <= streams < requests.size

  sorted.select_nth(edit requests, streams, goes_before)
}
