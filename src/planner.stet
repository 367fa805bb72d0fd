// Shares the memory among the gaps of all the shows.
import ./gaps { Chooser }
import ./lane { Follower, Lane, Offers, are_sound }
import ./pool { Pool }

// Chooses among one kind of gap. The offers are only kept to save allocating them each second.
type Round { chooser: Chooser = Chooser.new(), offers: Offers = Offers {} }

pub type Planner { playing: Round, paused: Round }

pub fn Planner.new() -> Planner { Planner { playing: Round {}, paused: Round {} } }

// Reserves memory for the best gaps, and releases every chunk outside them. A gap's whole cost is
// reserved from the start, though its chain takes a while to grow. Returns how much is reserved.
pub fn Planner.plan(edit self, edit lanes: [Lane], edit pool: Pool, memory: Size) -> Size {
  proved require are_sound(lanes, pool)
  claim are_sound(lanes, pool) and have_same_viewers(lanes, old lanes)

  for edit lane in lanes {
    invariant are_sound(lanes, pool) and have_same_viewers(lanes, old lanes)

    lane.clear_reservations()
  }

  var spare = @playing.award(edit lanes, edit pool, :playing, memory)

  // A paused viewer needs no stream, so their gap saves none yet, and only gets what's left over.
  if spare > 0 { spare = @paused.award(edit lanes, edit pool, :paused, spare) }

  for edit lane in lanes {
    invariant are_sound(lanes, pool) and have_same_viewers(lanes, old lanes)

    lane.release_unreserved(edit pool)
  }

  memory - spare
}

// Reserves room for the best of one kind of gap, and returns the room that's left.
fn Round.award(
  edit self,
  edit lanes: [Lane],
  edit pool: Pool,
  follower: Follower,
  room: Size,
) -> Size {
  proved require are_sound(lanes, pool)
  claim are_sound(lanes, pool) and have_same_viewers(lanes, old lanes)

  @offers.gather(lanes, follower)
  choice = @chooser.choose(@offers.gaps, room)
  for index, gap in @offers.gaps {
    invariant are_sound(lanes, pool) and have_same_viewers(lanes, old lanes)

    place = @offers.places[index]
    if choice.has(index, gap) { lanes[place.lane].reserve(place.stop, gap) }
  }

  // A gap that only just loses keeps most of its chain, so its follower needs no stream for a
  // while. This comes last, since it adds a stop and so moves the places after it.
  var spare = choice.spare
  if choice.refused is some(index) {
    place = @offers.places[index]
    if lanes[place.lane].reserve_part(edit pool, place.stop, @offers.gaps[index], spare) {
      spare = 0
    }
  }

  spare
}

pub spec fn have_same_viewers(lanes: [Lane], were: [Lane]) -> Bool {
  lanes.size == were.size and every index, lane in lanes { lane.has_same_viewers(were[index]) }
}
