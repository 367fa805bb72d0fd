// Finds the gaps between a lane's stops.
part of lane

// Whose gaps they are: those of viewers who are playing, or of those who are paused.
pub type Follower = playing | paused

// Gaps, and the stops that they end at. The two lists run side by side.
pub data Offers { ranking: Ranking, bids: List<Bid> = [], places: List<Place> = [] }

// The gap that ends at this stop, if there is one. It ends at a playing viewer or at the end of a
// chain, and reaches back to the nearest playing viewer. For a paused viewer's, they have to be the
// very nearest viewer, and the stop mustn't have memory already.
pub spec fn Lane.gap_to(self, index: Int, follower: Follower) -> Gap? {
  claim if result is some(gap) { @can_bridge(index, gap) }

  if not 0 <= index < @stops.size { return none }
  (end, behind) = (@stops[index], @stops[..index])
  if end.playing.size == 0 and end.chain.size == 0 { return none }
  match follower {
    :playing => {
      from = try behind.find_last_where(stop => stop.playing.size > 0)
      @gap_between(from, index)
    }
    :paused => {
      from = try behind.find_last_where(stop => stop.playing.size + stop.paused.size > 0)
      if behind[from].playing.size > 0 or end.reserved > 0 { return none }
      @gap_between(from, index)
    }
  }
}

spec fn Lane.gap_between(self, from: Int, to: Int) -> Gap {
  require 0 <= from < to < @stops.size

  end = @stops[to]
  length = end.position - @stops[from].position
  Gap {
    length,
    cost: if end.playing.size > 0 { length - @held_between(from, to - 1) } else { end.chain.size },
    is_new: end.chain.size < 2,
  }
}

// How many of the chunks from one stop to another are in memory.
spec fn Lane.held_between(self, from: Int, to: Int) -> Int {
  require 0 <= from <= to < @stops.size
  claim 0 <= result <= @stops[to].position - @stops[from].position

  if from == to { 0 } else { @held_between(from, to - 1) + @stops[to].chain.size }
}

// Whether these are all the lanes' gaps before the stop `stop` of the lane `lane`, and no others,
// in order of show and then of position.
pub spec fn Offers.are_gaps_before(
  self,
  lanes: [Lane],
  follower: Follower,
  lane: Int,
  stop: Int,
) -> Bool {
  @bids.size == @places.size
    and (every k, place in @places {
      place.lane < lanes.size
        and place.is_before(lane, stop)
        and lanes[place.lane].gap_to(place.stop, follower) == @bids[k].gap
        and @bids[k].is_priced(lanes[place.lane].weight, @ranking)
    })
    and @are_in_order()
    and every l, each in lanes {
      every s: Size {
        if (l < lane or (l == lane and s < stop)) and each.gap_to(s, follower) is not none {
          any place in @places { place.lane == l and place.stop == s }
        }
      }
    }
}

pub spec fn Offers.are_all_gaps(self, lanes: [Lane], follower: Follower) -> Bool {
  @are_gaps_before(lanes, follower, lanes.size, 0)
}

pub spec fn Offers.are_in_order(self) -> Bool {
  every k, place in @places {
    every j in 0..k { @places[j].is_before(place.lane, place.stop) }
  }
}

pub spec fn Place.is_before(self, lane: Int, stop: Int) -> Bool {
  @lane < lane or (@lane == lane and @stop < stop)
}

// Replaces the offers with the lanes' gaps.
pub fn Offers.gather(edit self, lanes: [Lane], follower: Follower) {
  claim @are_all_gaps(lanes, follower)

  @bids.clear()
  @places.clear()
  for lane in 0..lanes.size {
    match follower {
      :playing => @add_playing_gaps(lanes, lane)
      :paused => @add_paused_gaps(lanes, lane)
    }
  }
}

// Adds the gap from each source back to the nearest playing viewer.
fn Offers.add_playing_gaps(edit self, lanes: [Lane], lane: Size) {
  require lane < lanes.size
  proved require @are_gaps_before(lanes, :playing, lane, 0)
  claim @are_gaps_before(lanes, :playing, lane + 1, 0)

  stops = lanes[lane].stops
  weight = lanes[lane].weight
  var follower: Seconds? = none, held: Size = 0
  for index, stop in stops {
    invariant @are_gaps_before(lanes, :playing, lane, index)
    invariant match stops[..index].find_last_where(each => each.playing.size > 0) {
      some(at) => follower == stops[at].position and held == lanes[lane].held_between(at, index - 1)
      none => follower is none
    }

    if not stop.is_source() { continue }
    if follower is some(from) {
      @add(stop.gap(from, held).bid(weight, @ranking), Place { lane, stop: index })
    }

    held += stop.chain.size
    if not stop.playing.is_empty() { (follower, held) = (stop.position, 0) }
  }
}

// Adds the gap from each source that has no memory yet back to the nearest viewer, if they're
// paused.
fn Offers.add_paused_gaps(edit self, lanes: [Lane], lane: Size) {
  require lane < lanes.size
  proved require @are_gaps_before(lanes, :paused, lane, 0)
  claim @are_gaps_before(lanes, :paused, lane + 1, 0)

  stops = lanes[lane].stops
  weight = lanes[lane].weight
  var follower: Seconds? = none, held: Size = 0
  for index, stop in stops {
    invariant @are_gaps_before(lanes, :paused, lane, index)
    invariant match stops[..index].find_last_where(
      each => each.playing.size + each.paused.size > 0
    ) {
      some(at) if stops[at].playing.size == 0 =>
        follower == stops[at].position and held == lanes[lane].held_between(at, index - 1)
      else => follower is none
    }

    if follower is some(from) and stop.is_source() and stop.reserved == 0 {
      @add(stop.gap(from, held).bid(weight, @ranking), Place { lane, stop: index })
    }

    held += stop.chain.size
    if not stop.paused.is_empty() { (follower, held) = (stop.position, 0) }
    if not stop.playing.is_empty() { follower = none }
  }
}

fn Offers.add(edit self, bid: Bid, place: Place) {
  @bids.push(bid)
  @places.push(place)
}

// The gap to this stop from a viewer whose shorter gaps have `held` chunks.
fn Stop.gap(self, follower: Seconds, held: Size) -> Gap {
  length = @position - follower
  cost = if @playing.is_empty() { @chain.size } else { length - held }
  Gap { length, cost, is_new: @chain.size <= 1 }
}
