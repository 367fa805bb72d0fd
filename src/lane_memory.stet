// Reserves memory for a lane's gaps, and releases the chunks that have none.
part of lane

// How much memory it has, in all and for the gap that ends at one stop.
pub spec fn Lane.reserved(self) -> Int { @stops.sum(stop => stop.reserved) }

pub spec fn Lane.reserved_at(self, index: Int) -> Int {
  if 0 <= index < @stops.size { @stops[index].reserved } else { 0 }
}

// Whether each stop that has memory has enough for its chain.
pub spec fn Lane.reserves_enough(self) -> Bool {
  every index in 0..@stops.size {
    @stops[index].reserved == 0 or @stops[index].chain.size <= @stops[index].reserved
  }
}

// Rule 3. Only a chain with a playing viewer at its head can grow, so no other has memory to spare.
pub spec fn Lane.reserves_nothing_in_vain(self) -> Bool {
  every stop in @stops { stop.playing.size > 0 or stop.reserved <= stop.chain.size }
}

// Rule 4. Each chunk that's kept has a viewer who hasn't passed it, and who is in its group: all
// the way from them to the chunk, there's memory reserved.
pub spec fn Lane.keeps_nothing_in_vain(self) -> Bool {
  every stop in @stops {
    every position in stop.chain_start()..stop.position { @is_awaited(position) }
  }
}

spec fn Lane.is_awaited(self, position: Int) -> Bool {
  any viewers in @stops {
    not viewers.is_vacant()
      and viewers.position <= position
      and every between in viewers.position..position + 1 { @is_reserved(between) }
  }
}

spec fn Lane.is_reserved(self, position: Int) -> Bool {
  any stop in @stops { stop.position - stop.reserved <= position < stop.position }
}

// Whether nothing differs but the reservations.
pub spec fn Lane.has_same_stops(self, was: Lane) -> Bool {
  @has_same_chains(was)
    and @has_same_viewers(was)
    and @stops.size == was.stops.size
    and every index, stop in @stops {
      other = was.stops[index]
      stop.position == other.position
        and stop.chain.size == other.chain.size
        and stop.playing == other.playing
        and stop.paused == other.paused
    }
}

// Withdraws the memory that the last plan gave out. The chunks stay until `release_unreserved`.
pub fn Lane.clear_reservations(edit self) {
  claim @has_same_stops(old self) and @reserved() == 0
  claim @is_anchored()

  for edit stop in @stops { stop.reserved = 0 }
}

pub fn Lane.reserve(edit self, index: Size, gap: Gap) {
  claim @has_same_stops(old self)
  claim @reserved() == (old self).reserved() - (old self).reserved_at(index) + gap.cost
  claim every at: Size {
    @reserved_at(at) == if at == index { gap.cost } else { (old self).reserved_at(at) }
  }

  @stops[index].reserved = gap.cost
}

// Whether the gap's cost pays for all of the chain at this stop.
pub spec fn Lane.is_covered_by(self, index: Int, gap: Gap) -> Bool {
  0 <= index < @stops.size and @stops[index].chain.size <= gap.cost
}

// Cuts the chain of a gap that doesn't fit, and keeps the part within `room` of where its cost
// begins. Returns false, and reserves nothing, if none of the chain is that near.
pub fn Lane.reserve_part(edit self, edit pool: Pool, index: Size, gap: Gap, room: Size) -> Bool {
  require room < gap.cost
  proved require @is_sound(pool) and @reserves_enough() and @is_covered_by(index, gap)
  proved require @is_anchored() and @can_anchor(index, gap) and @has_no_unused_stop()
  claim @keeps_chains(pool, old self, old pool) and @has_same_viewers(old self)
  claim @reserves_enough() and @is_anchored() and @has_no_unused_stop()
  claim @reserved() == (old self).reserved() + if result { room } else { 0 }

  end = @stops[index].position - gap.cost + room
  if end <= @stops[index].chain_start() { return false }
  cut = @make_stop(edit pool, end)
  prove @is_anchored() and @is_anchor(end - room)
  spec unreserved = self
  @stops[cut].reserved = room
  prove every i, stop in unreserved.stops {
    @stops[i].position == stop.position
      and @stops[i].reserved >= stop.reserved
      and @stops[i].is_vacant() == stop.is_vacant()
  }

  prove every at: Int {
    if unreserved.is_anchor(at) { @is_anchor(at) }
  }

  true
}

pub fn Lane.release_unreserved(edit self, edit pool: Pool) {
  proved require @is_sound(pool) and @reserves_enough() and @is_anchored()
  claim @keeps_nothing_in_vain()
  claim @keeps_chains(pool, old self, old pool) and @has_same_viewers(old self)
  claim @held() <= @reserved() and @reserved() == (old self).reserved()

  for done, edit stop in @stops {
    invariant are_lined_up(@stops, @show) and rise_from(@stops, 0)
    invariant keep_chains(@stops, pool, old @stops, old pool, @show)
    invariant every index in 0..done { @stops[index].chain.size <= @stops[index].reserved }

    if stop.reserved == 0 { pool.release(edit stop.chain) }
  }

  prove every index in 0..@stops.size { @is_all_awaited(index) } by {
    reservations_lead_to_viewers(self, index)
  }
}
