// Why every chunk that's kept is in a group: each reservation starts at a viewer, or at the end of
// another reservation.
part of lane

pub spec fn Lane.has_no_unused_stop(self) -> Bool { are_all_used(@stops) }

spec fn are_all_used(stops: [Stop]) -> Bool {
  every stop in stops { not stop.is_vacant() or stop.chain.size > 0 }
}

spec fn Lane.is_anchor(self, position: Int) -> Bool {
  any stop in @stops {
    stop.position == position and (not stop.is_vacant() or stop.reserved > 0)
  }
}

pub spec fn Lane.is_anchored(self) -> Bool {
  every stop in @stops {
    stop.reserved == 0 or @is_anchor(stop.position - stop.reserved)
  }
}

pub spec fn Lane.can_anchor(self, index: Int, gap: Gap) -> Bool {
  0 <= index < @stops.size and @is_anchor(@stops[index].position - gap.cost)
}

// Whether every gap that's shorter than `length` has been given memory, and none has lost any.
pub spec fn Lane.has_reserved_below(self, was: Lane, follower: Follower, length: Int) -> Bool {
  every index in 0..was.stops.size {
    if was.reserved_at(index) > 0
        or (was.gap_to(index, follower) is some(gap) and gap.length < length) {
      @reserved_at(index) > 0
    }
  }
}

// A gap's cost begins at its viewer, or at the end of a shorter gap, which is chosen before it.
pub proof fn shorter_gaps_anchor_it(
  lane: Lane,
  was: Lane,
  follower: Follower,
  index: Int,
  gap: Gap,
) {
  require lane.has_same_stops(was), was.has_no_unused_stop(), was.gap_to(index, follower) == gap
  require lane.has_reserved_below(was, follower, gap.length)
  claim lane.can_anchor(index, gap)
}

pub proof fn stays_anchored(lane: Lane, was: Lane, follower: Follower) {
  require lane.has_same_stops(was), was.is_anchored()
  require every index: Size {
    lane.reserved_at(index) == was.reserved_at(index)
      or (was.gap_to(index, follower) is some(gap)
        and was.reserved_at(index) == 0
        and lane.reserved_at(index) == gap.cost
        and lane.can_anchor(index, gap))
  }

  claim lane.is_anchored()
}

spec fn Lane.is_all_awaited(self, index: Int) -> Bool {
  require 0 <= index < @stops.size

  stop = @stops[index]
  every position in stop.position - stop.reserved..stop.position { @is_awaited(position) }
}

proof fn reservations_lead_to_viewers(lane: Lane, index: Int) {
  require lane.is_anchored(), 0 <= index < lane.stops.size
  decreases index
  claim lane.is_all_awaited(index)

  stop = lane.stops[index]
  start = stop.position - stop.reserved
  if stop.reserved > 0 {
    if lane.stops.find_where(each => each.position == start) is some(anchor) {
      if lane.stops[anchor].is_vacant() { reservations_lead_to_viewers(lane, anchor) }
    }
  }
}
