// Shares the memory among the gaps of all the shows.
import ./gaps { Choice, Chooser, Ranking, chosen_cost, is_ahead_in_line }
import ./lane { Follower, Lane, Offers, Place, are_sound }
import ./pool { Pool }

// Chooses among one kind of gap. The offers are only kept to save allocating them each second.
type Round { chooser: Chooser = Chooser.new(), offers: Offers }

pub type Planner { playing: Round, paused: Round }

pub fn Planner.new(ranking: Ranking) -> Planner {
  Planner {
    playing: Round { offers: Offers { ranking } },
    paused: Round { offers: Offers { ranking } },
  }
}

// The units of memory that are reserved and that are filled, and how many chunks fill them.
pub data Usage { reserved: Size, held: Size = 0, chunks: Size = 0 }

// Reserves memory for the best gaps, and releases every chunk outside them. A gap's whole cost is
// reserved from the start, though its chain takes a while to grow. `memory` is in units.
pub fn Planner.plan(edit self, edit lanes: [Lane], edit pool: Pool, memory: Size) -> Usage {
  proved require are_sound(lanes, pool)
  claim are_sound(lanes, pool) and have_same_viewers(lanes, old lanes)

  // Rule 2.
  claim result.held <= result.reserved <= memory
  claim result.held == held_in(lanes) and result.reserved == reserved_in(lanes)
  claim result.chunks == pool.slots_in_use()

  // Rules 3 and 4.
  claim every lane in lanes {
    lane.reserves_nothing_in_vain() and lane.keeps_nothing_in_vain()
  }

  for done, edit lane in lanes {
    invariant are_sound(lanes, pool) and have_same_viewers(lanes, old lanes)
    invariant every index in 0..done {
      lanes[index].reserved() == 0 and lanes[index].is_well_reserved()
    }

    lane.clear_reservations()
  }

  var spare = @playing.award(edit lanes, edit pool, :playing, memory)

  // A paused viewer needs no stream, so their gap saves none yet, and only gets what's left over.
  if spare > 0 { spare = @paused.award(edit lanes, edit pool, :paused, spare) }

  var usage = Usage { reserved: memory - spare }
  for done, edit lane in lanes {
    invariant are_sound(lanes, pool) and have_same_viewers(lanes, old lanes)
    invariant reserved_in(lanes) == usage.reserved == memory - spare
    invariant usage.held == held_in(lanes[..done])
    invariant usage.chunks == lanes[..done].sum(each => each.held())
    invariant every index, each in lanes {
      if index < done {
        each.held() <= each.reserved()
          and each.reserves_nothing_in_vain()
          and each.keeps_nothing_in_vain()
      } else {
        each.is_well_reserved()
      }
    }

    chunks = lane.release_unreserved(edit pool)
    usage.chunks += chunks
    usage.held += chunks * lane.weight
  }

  // Every slot that's in use is in some lane, and each lane keeps no more than it has reserved.
  proof sum_le(lanes, lane => lane.held() * lane.weight, lane => lane.reserved() * lane.weight)
  usage
}

// Reserves room for the best of one kind of gap, and returns the room that's left.
fn Round.award(
  edit self,
  edit lanes: [Lane],
  edit pool: Pool,
  follower: Follower,
  room: Size,
) -> Size {
  proved require are_sound(lanes, pool)
  proved require every lane in lanes {
    lane.is_well_reserved() and if follower == :playing { lane.reserved() == 0 }
  }

  claim are_sound(lanes, pool) and have_same_viewers(lanes, old lanes)
  claim every lane in lanes { lane.is_well_reserved() }
  claim reserved_in(lanes) + result == reserved_in(old lanes) + room

  @offers.gather(lanes, follower)
  choice = reserve_best(edit lanes, @offers, edit @chooser, room)

  // A gap that only just loses keeps most of its chain, so its follower needs no stream for a
  // while. This comes last, since it adds a stop and so moves the places after it.
  refused = choice.refused else return choice.spare
  (place, gap) = (@offers.places[refused], @offers.bids[refused].gap)
  edit lane = lanes[place.lane]
  kept = lane.reserve_part(edit pool, place.stop, gap, choice.spare / lane.weight)
  choice.spare - kept * lane.weight
}

// Chooses among the offers, and reserves the whole cost of each gap that's chosen.
fn reserve_best(edit lanes: [Lane], offers: Offers, edit chooser: Chooser, room: Size) -> Choice {
  spec bids = offers.bids
  spec places = offers.places
  proved require bids.size == places.size and offers.are_in_order()
  proved require every lane in lanes { lane.is_well_reserved() }
  proved require every k, place in places {
    place.lane < lanes.size
      and lanes[place.lane].reserved_at(place.stop) == 0
      and lanes[place.lane].can_bridge(place.stop, bids[k].gap)
      and bids[k].is_priced(lanes[place.lane].weight, offers.ranking)
  }

  claim every lane in lanes { lane.is_well_reserved() }
  claim lanes.size == old lanes.size
    and every index, lane in lanes { lane.has_same_stops((old lanes)[index]) }

  // Rule 3. The gaps get their whole cost in turn, until one doesn't fit, and the rest get nothing.
  claim every k, place in places {
    is_in_time = if result.refused is some(at) {
      at < bids.size and is_ahead_in_line(bids, k, at)
    } else {
      true
    }

    lanes[place.lane].reserved_at(place.stop) == if is_in_time { bids[k].gap.cost } else { 0 }
  }

  claim if result.refused is some(at) { at < bids.size and bids[at].units > result.spare }

  claim reserved_in(lanes) + result.spare == reserved_in(old lanes) + room
  claim spares_the_rest(lanes, old lanes, places)

  choice = chooser.choose(offers.bids, room)
  for index, bid in offers.bids {
    invariant lanes.size == old lanes.size
      and every l, lane in lanes { lane.has_same_stops((old lanes)[l]) }
    invariant every k, place in places {
      lanes[place.lane].reserved_at(place.stop)
        == if k < index and choice.has(k, bids[k]) { bids[k].gap.cost } else { 0 }
    }

    invariant reserved_in(lanes) == reserved_in(old lanes) + chosen_cost(choice, bids[..index])
    invariant every lane in lanes { lane.is_well_reserved() }

    // So the round for paused viewers takes nothing from the one before it.
    invariant spares_the_rest(lanes, old lanes, places)

    place = offers.places[index]
    if choice.has(index, bid) {
      spec were = lanes
      lanes[place.lane].reserve(place.stop, bid.gap)
      prove reserved_in(lanes) == reserved_in(were) + bid.units
    }
  }

  choice
}

// Whether the stops that aren't among `places` have as much memory as they had.
spec fn spares_the_rest(lanes: [Lane], were: [Lane], places: [Place]) -> Bool {
  lanes.size == were.size and every index, lane in lanes {
    every stop: Size {
      lane.reserved_at(stop) == were[index].reserved_at(stop)
        or any place in places { place.lane == index and place.stop == stop }
    }
  }
}

// The units of memory that the lanes have reserved, and that their chunks take.
pub spec fn reserved_in(lanes: [Lane]) -> Int { lanes.sum(lane => lane.reserved() * lane.weight) }

pub spec fn held_in(lanes: [Lane]) -> Int { lanes.sum(lane => lane.held() * lane.weight) }

pub spec fn have_same_viewers(lanes: [Lane], were: [Lane]) -> Bool {
  lanes.size == were.size and every index, lane in lanes { lane.has_same_viewers(were[index]) }
}
