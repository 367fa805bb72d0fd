// Reserves memory for a lane's gaps, and releases the chunks that have none.
part of lane

// How many chunks it has memory for, in all and for the gap that ends at one stop.
pub spec fn Lane.reserved(self) -> Int { @stops.sum(stop => stop.reserved) }

pub spec fn Lane.reserved_at(self, index: Int) -> Int {
  if 0 <= index < @stops.size { @stops[index].reserved } else { 0 }
}

// Rule 3. Only a chain with a playing viewer at its head can grow, so no other has memory to spare.
pub spec fn Lane.reserves_nothing_in_vain(self) -> Bool {
  every stop in @stops { stop.playing.size > 0 or stop.reserved <= stop.chain.size }
}

// Rule 4. Each chunk that's kept has a viewer who hasn't passed it, and who is in its group: chosen
// gaps reach all the way from them to the chunk.
pub spec fn Lane.keeps_nothing_in_vain(self) -> Bool {
  every stop in @stops {
    every position in stop.chain_start()..stop.position { @is_awaited(position) }
  }
}

spec fn Lane.is_awaited(self, position: Int) -> Bool {
  any viewers in @stops {
    not viewers.is_vacant()
      and viewers.position <= position
      and every between in viewers.position..position + 1 { @is_bridged(between) }
  }
}

spec fn Lane.is_bridged(self, position: Int) -> Bool {
  any stop in @stops {
    stop.reserved > 0 and stop.position - stop.bridged <= position < stop.position
  }
}

// Whether nothing differs but the reservations.
pub spec fn Lane.has_same_stops(self, was: Lane) -> Bool {
  @has_same_chains(was)
    and @has_same_viewers(was)
    and @stops.size == was.stops.size
    and every index, stop in @stops {
      other = was.stops[index]
      stop.position == other.position
        and stop.chain.size == other.chain.size
        and stop.playing == other.playing
        and stop.paused == other.paused
    }
}

// Withdraws the memory that the last plan gave out. The chunks stay until `release_unreserved`.
pub fn Lane.clear_reservations(edit self) {
  claim @has_same_stops(old self) and @reserved() == 0
  claim @is_well_reserved()

  for edit stop in @stops { (stop.bridged, stop.reserved) = (0, 0) }
}

pub fn Lane.reserve(edit self, index: Size, gap: Gap) {
  proved require @is_well_reserved() and @can_bridge(index, gap)
  claim @has_same_stops(old self) and @is_well_reserved()
  claim @reserved() == (old self).reserved() - (old self).reserved_at(index) + gap.cost
  claim every at: Size {
    @reserved_at(at) == if at == index { gap.cost } else { (old self).reserved_at(at) }
  }

  claim @stops[index].bridged == gap.length

  @stops[index].bridged = gap.length
  @stops[index].reserved = gap.cost
}

// Cuts the chain of a gap that doesn't fit where `room` runs out, and keeps the follower's end of
// it. Returns how many chunks that is, which may be none.
pub fn Lane.reserve_part(edit self, edit pool: Pool, index: Size, gap: Gap, room: Size) -> Size {
  require room < gap.cost
  proved require @is_sound(pool) and @is_well_reserved() and @can_bridge(index, gap)
  proved require @reserved_at(index) == 0
  claim @keeps_chains(pool, old self, old pool) and @has_same_viewers(old self)
  claim @is_well_reserved()
  claim @reserved() == (old self).reserved() + result and result <= room

  lost = gap.cost - room
  kept = @stops[index].chain.size - lost
  if kept <= 0 { return 0 }
  position = @stops[index].position - lost
  chain = pool.split(edit @stops[index].chain, @show, @stops[index].position, kept)
  @stops.insert(index, Stop { position, chain, bridged: gap.length - lost, reserved: kept })
  kept
}

// Returns how many chunks the lane still holds.
pub fn Lane.release_unreserved(edit self, edit pool: Pool) -> Size {
  proved require @is_sound(pool) and @is_well_reserved()
  claim result == @held()
  claim @reserves_nothing_in_vain() and @keeps_nothing_in_vain()
  claim @keeps_chains(pool, old self, old pool) and @has_same_viewers(old self)
  claim @held() <= @reserved() and @reserved() == (old self).reserved()

  // A gap that has memory loses none of its chain.
  claim every index, was in old @stops {
    was.reserved == 0 or @stops[index].chain.size == was.chain.size
  }

  var held: Size = 0
  for done, edit stop in @stops {
    invariant held == total_held(@stops[..done])

    if stop.reserved == 0 { pool.release(edit stop.chain, @show, stop.position) }
    held += stop.chain.size
  }

  held
}
