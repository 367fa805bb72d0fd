// Decides who stalls when more streams or bytes are wanted than the satellite link carries.
part proofs/link

import splitmix
import ./lane { Lane, Place }
import ./schedule { Weight }
import ./stalls { StalledSeconds }
import ./viewer { Viewer }

// The viewers at one stop, who need a chunk that isn't in memory. `weight` is its size in units.
// `waited` and `stalled` are the worst among them: the seconds stalled since their last chunk, and
// in all.
pub data Request {
  place: Place,
  weight: Weight,
  viewer_count: Size,
  waited: StalledSeconds,
  stalled: StalledSeconds,
}

// Whether every stop that needs a stream has a request, and no other has.
pub spec fn are_all_requests(requests: [Request], lanes: [Lane]) -> Bool {
  (every request in requests { request.is_needed(lanes) }) and every index, lane in lanes {
    every stop: Size {
      if lane.needs_stream(stop) { is_requested(requests, index, stop) }
    }
  }
}

pub spec fn is_requested(requests: [Request], lane: Int, stop: Int) -> Bool {
  any request in requests { request.place.lane == lane and request.place.stop == stop }
}

pub spec fn Request.is_needed(self, lanes: [Lane]) -> Bool {
  @place.lane < lanes.size
    and lanes[@place.lane].needs_stream(@place.stop)
    and lanes[@place.lane].weight == @weight
}

// The streams and the units that it would take to serve everyone this second.
pub data Demand { streams: Size = 0, load: Int = 0 }

// This is much quicker than gathering the requests, which only a crowded link needs.
pub fn demand_of(lanes: [Lane]) -> Demand {
  var demand = Demand {}
  for lane in lanes {
    var streams: Size = 0
    for stop in 0..lane.stop_count() { streams += Int(lane.needs_stream(stop)) }
    demand.streams += streams
    demand.load += streams * lane.weight
  }

  demand
}

// Replaces the requests with this second's.
pub fn gather(edit requests: List<Request>, lanes: [Lane], viewers: [Viewer]) {
  claim are_all_requests(requests, lanes)
  claim every request in requests { request.has_its_wait(lanes, viewers) }

  requests.clear()
  for index, lane in lanes {
    invariant every request in requests {
      request.is_needed(lanes) and request.has_its_wait(lanes, viewers)
    }

    for stop in 0..lane.stop_count() {
      invariant every done in 0..index + 1 {
        every at: Size {
          if (done < index or at < stop) and lanes[done].needs_stream(at) {
            is_requested(requests, done, at)
          }
        }
      }

      if not lane.needs_stream(stop) { continue }
      place = Place { lane: index, stop }
      requests.push(Request.new(place, lane.weight, lane.playing_at(stop), viewers))
    }
  }
}

fn Request.new(place: Place, weight: Weight, party: [Size], viewers: [Viewer]) -> Request {
  claim result.place == place and result.weight == weight
  claim result.waited == longest_wait(party, viewers)

  var waited: StalledSeconds = 0, stalled: StalledSeconds = 0
  for id in party {
    waited = max(waited, viewers[id].stalls.wait)
    stalled = max(stalled, viewers[id].stalls.total)
  }

  Request { place, weight, viewer_count: party.size, waited, stalled }
}

pub spec fn Request.has_its_wait(self, lanes: [Lane], viewers: [Viewer]) -> Bool {
  @place.lane < lanes.size
    and @waited == longest_wait(lanes[@place.lane].party(@place.stop), viewers)
}

// The longest that anyone in the party has been waiting for their next chunk.
pub spec fn longest_wait(party: [Size], viewers: [Viewer]) -> Int {
  claim result >= 0
  claim every id in party { id >= viewers.size or viewers[id].stalls.wait <= result }

  id = party.last() else return 0
  max(longest_wait(party[..party.size - 1], viewers), viewers.get(id)?.stalls.wait else 0)
}

// The longest wait goes first, so nobody waits for ever. After that a stream goes where it spares
// the most viewers, and then to those who have had the worst of it so far.
fn goes_before(a: Request, b: Request) -> Bool {
  if a.waited != b.waited { return a.waited > b.waited }
  if a.viewer_count != b.viewer_count { return a.viewer_count > b.viewer_count }
  if a.stalled != b.stalled { return a.stalled > b.stalled }
  if a.place.lane != b.place.lane { return a.place.lane < b.place.lane }
  a.place.stop < b.place.stop
}

// The longest wait deserves the most. Between equal waits it's the larger party, and then the one
// with the most stalls.
pub spec fn is_as_deserving(served: Request, refused: Request) -> Bool {
  served.waited >= refused.waited
    and if served.waited == refused.waited {
      served.viewer_count >= refused.viewer_count
        and if served.viewer_count == refused.viewer_count { served.stalled >= refused.stalled }
    }
}

// Takes the requests in order, and serves each that finds a stream free and room for its chunk.
// Moves those to the front, and returns how many they are.
pub fn put_fitting_first(edit requests: [Request], streams: Int, room: Size) -> Size {
  require streams >= 0
  claim never panics
  claim terminates
  claim is_permutation(requests, old requests)

  // Rule 5. Those who are served fit.
  claim result <= min(streams, requests.size)
  claim requests[..result].sum(request => request.weight) <= room
  claim every refused in result..requests.size {
    is_crowded_out(requests[refused], requests[..result], streams, room)
  }

  // Only a smaller chunk passes one who is waiting.
  claim every served in 0..result {
    every refused in result..requests.size {
      is_as_deserving(requests[served], requests[refused])
        or requests[served].weight < requests[refused].weight
    }
  }

  requests.sort_with(goes_before)
  var served = 0, left = room
  for index in 0..requests.size {
    // Those from `served` to `index` have been refused, and the rest are still in order.
    invariant 0 <= served <= min(index, streams) and is_permutation(requests, old requests)
    invariant left == room - requests[..served].sum(request => request.weight)
    invariant every j in index..requests.size {
      every i in 0..j { is_as_deserving(requests[i], requests[j]) }
    }

    invariant every refused in served..index {
      is_crowded_out(requests[refused], requests[..served], streams, room)
        and (served == streams or requests[refused].weight > left)
    }

    spec ahead = requests[..served]
    spec next = requests[index]
    if served < streams and requests[index].weight <= left {
      left -= requests[index].weight
      requests.swap(served, index)
      served += 1
      prove requests[..served] == ahead + [next]

      // Serving one more makes no room for those who were refused.
      proof stay_crowded_out(ahead, next, streams, room)
    }
  }

  served
}

// Whether those who are served and aren't behind this request leave it no stream or too little
// room.
pub spec fn is_crowded_out(request: Request, served: [Request], streams: Int, room: Int) -> Bool {
  served.count(other => is_as_deserving(other, request)) >= streams
    or served.sum(other => if is_as_deserving(other, request) { other.weight } else { 0 })
        + request.weight
      > room
}

// For a link with room for every chunk, but too few streams.
// Reorders the requests so that the first `streams` of them are the ones to serve. It's a
// quickselect, since a sort is slower and `sorted.select_nth` claims nothing about the order.
pub fn put_served_first(edit requests: [Request], streams: Int) {
  require 0 <= streams < requests.size
  claim never panics
  claim terminates
  claim is_permutation(requests, old requests)
  claim every served in 0..streams {
    every refused in streams..requests.size { is_as_deserving(requests[served], requests[refused]) }
  }

  var low = 0, high = requests.size
  while low < streams < high {
    // Only those from `low` to `high` may still be on the wrong side.
    invariant is_divided_at(requests, low) and is_divided_at(requests, high)
    decreases high - low

    middle = partition(edit requests, low, high)
    if middle < streams { low = middle + 1 } else { high = middle }
  }
}

// Picks one of the requests from `low` to `high`, moves it to where a sort would put it, and
// returns its index.
fn partition(edit requests: [Request], low: Size, high: Size) -> Size {
  require low < high <= requests.size
  proved require is_divided_at(requests, low) and is_divided_at(requests, high)
  claim never panics
  claim low <= result < high
  claim is_permutation(requests, old requests)
  claim is_divided_at(requests, low) and is_divided_at(requests, high)
  claim is_divided_at(requests, result) and is_divided_at(requests, result + 1)

  // A scrambled pick keeps any pattern in the waits from making this quadratic.
  last = high - 1
  requests.swap(last, low + Int(splitmix.mix(u64(low + high)) % u64(high - low)))
  pivot = requests[last]
  var middle = low
  for index in low..last {
    invariant low <= middle <= index and requests[last] == pivot
    invariant is_permutation(requests, old requests)
    invariant is_divided_at(requests, low) and is_divided_at(requests, high)
    invariant every i in low..middle { goes_before(requests[i], pivot) }
    invariant every i in middle..index { not goes_before(requests[i], pivot) }

    if goes_before(requests[index], pivot) {
      requests.swap(middle, index)
      middle += 1
    }
  }

  requests.swap(middle, last)
  middle
}

spec fn is_divided_at(requests: [Request], index: Int) -> Bool {
  0 <= index <= requests.size and every i in 0..index {
    every j in index..requests.size { is_as_deserving(requests[i], requests[j]) }
  }
}
