// Shares the memory among the gaps of all the shows.
import ./gaps { Chooser, Gap }
import ./lane { Lane }
import ./pool { Pool }

// Where a gap ends.
data Place { lane: Size, stop: Size }

// The two lists run side by side, and are only kept to save allocating them each second.
pub type Planner { chooser: Chooser, gaps: List<Gap>, places: List<Place> }

pub fn Planner.new() -> Planner { Planner { chooser: Chooser.new(), gaps: [], places: [] } }

// Reserves memory for the best gaps, and releases every chunk outside them. A gap's whole cost is
// reserved from the start, though its chain takes a while to grow. Returns how much is reserved.
pub fn Planner.plan(edit self, edit lanes: [Lane], edit pool: Pool, memory: Size) -> Size {
  @gaps.clear()
  @places.clear()
  for index, edit lane in lanes {
    lane.clear_reservations()
    lane.each_playing_gap((stop, gap) => {
      @gaps.push(gap)
      @places.push(Place { lane: index, stop })
    })
  }

  choice = @chooser.choose(@gaps, memory)
  for index, gap in @gaps {
    place = @places[index]
    if choice.has(index, gap) { lanes[place.lane].reserve(place.stop, gap) }
  }

  // A gap that only just loses keeps most of its chain, so its follower needs no stream for a
  // while. This comes last, since it adds a stop and so moves the places after it.
  var spare = choice.spare
  if choice.refused is some(index) {
    place = @places[index]
    if lanes[place.lane].reserve_part(edit pool, place.stop, @gaps[index], spare) { spare = 0 }
  }

  for edit lane in lanes { lane.release_unreserved(edit pool) }
  memory - spare
}
