// Shares the memory among the gaps of all the shows.
import ./gaps { Chooser, Gap }
import ./lane { Lane, Place, are_sound }
import ./pool { Pool }

// Chooses among one kind of gap. The two lists run side by side, and are only kept to save
// allocating them each second.
type Round { chooser: Chooser = Chooser.new(), gaps: List<Gap> = [], places: List<Place> = [] }

pub type Planner { playing: Round, paused: Round }

pub fn Planner.new() -> Planner { Planner { playing: Round {}, paused: Round {} } }

// Reserves memory for the best gaps, and releases every chunk outside them. A gap's whole cost is
// reserved from the start, though its chain takes a while to grow. Returns how much is reserved.
pub fn Planner.plan(edit self, edit lanes: [Lane], edit pool: Pool, memory: Size) -> Size {
  proved require are_sound(lanes, pool)
  claim are_sound(lanes, pool) and have_same_viewers(lanes, old lanes)

  for index, edit lane in lanes {
    invariant are_sound(lanes, pool) and have_same_viewers(lanes, old lanes)

    lane.clear_reservations()
    lane.each_playing_gap((stop, gap) => @playing.offer(gap, Place { lane: index, stop }))
  }

  var spare = @playing.award(edit lanes, edit pool, memory)

  // A paused viewer needs no stream, so their gap saves none yet, and only gets what's left over.
  if spare > 0 {
    for index, lane in lanes {
      lane.each_paused_gap((stop, gap) => @paused.offer(gap, Place { lane: index, stop }))
    }

    spare = @paused.award(edit lanes, edit pool, spare)
  }

  for edit lane in lanes {
    invariant are_sound(lanes, pool) and have_same_viewers(lanes, old lanes)

    lane.release_unreserved(edit pool)
  }

  memory - spare
}

fn Round.offer(edit self, gap: Gap, place: Place) {
  @gaps.push(gap)
  @places.push(place)
}

// Reserves room for the best of the gaps that were offered, and returns the room that's left.
fn Round.award(edit self, edit lanes: [Lane], edit pool: Pool, room: Size) -> Size {
  proved require are_sound(lanes, pool)
  claim are_sound(lanes, pool) and have_same_viewers(lanes, old lanes)

  choice = @chooser.choose(@gaps, room)
  for index, gap in @gaps {
    invariant are_sound(lanes, pool) and have_same_viewers(lanes, old lanes)

    place = @places[index]
    if choice.has(index, gap) { lanes[place.lane].reserve(place.stop, gap) }
  }

  // A gap that only just loses keeps most of its chain, so its follower needs no stream for a
  // while. This comes last, since it adds a stop and so moves the places after it.
  var spare = choice.spare
  if choice.refused is some(index) {
    place = @places[index]
    if lanes[place.lane].reserve_part(edit pool, place.stop, @gaps[index], spare) { spare = 0 }
  }

  @gaps.clear()
  @places.clear()
  spare
}

pub spec fn have_same_viewers(lanes: [Lane], were: [Lane]) -> Bool {
  lanes.size == were.size and every index, lane in lanes { lane.has_same_viewers(were[index]) }
}
