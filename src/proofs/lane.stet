// The terms behind the proof that a lane's chains have the right chunks.
part of lane

// Whether each chain ends at its stop, and goes back no further than the stop before.
spec fn are_lined_up(stops: [Stop], show: Size) -> Bool {
  (every stop in stops { stop.chain.ends_at(show, stop.position) }) and every j in 0..stops.size {
    every i in 0..j { stops[i].position <= stops[j].chain_start() }
  }
}

// Whether no two stops from `first` on have the same position.
spec fn rise_from(stops: [Stop], first: Int) -> Bool {
  every j in 0..stops.size {
    every i in 0..j { i < first or stops[i].position < stops[j].position }
  }
}

spec fn are_held(stops: [Stop], pool: Pool) -> Bool {
  every stop in stops { pool.holds(stop.chain) }
}

spec fn total_held(stops: [Stop]) -> Int { stops.sum(stop => stop.chain.size) }

spec fn keep_chains(stops: [Stop], pool: Pool, were: [Stop], old_pool: Pool, show: Size) -> Bool {
  are_held(stops, pool)
    and pool.slots_in_use() - total_held(stops) == old_pool.slots_in_use() - total_held(were)
    and every chain: Chain {
      if old_pool.holds(chain) and chain.show != show { pool.holds(chain) }
    }
}

spec fn Stop.times_playing(self, id: Size, position: Size) -> Int {
  if @position == position { @playing.count_of(id) } else { 0 }
}

spec fn times_in(stops: [Stop], id: Size, position: Size) -> Int {
  claim result >= 0

  stops.sum(stop => stop.times_playing(id, position))
}

spec fn same_viewers(stops: [Stop], were: [Stop]) -> Bool {
  every id: Size {
    every position: Size {
      times_in(stops, id, position) == times_in(were, id, position)
    }
  }
}

spec fn agree(stops: [Stop], viewers: [Viewer], show: Size, length: Size) -> Bool {
  every id: Size {
    every position: Size {
      times_in(stops, id, position) <= Int(
        id < viewers.size and viewers[id].is_playing_at(show, position) and position < length
      )
    }
  }
}

proof fn stop_agrees(stops: [Stop], index: Int, viewers: [Viewer], show: Size, length: Size) {
  require 0 <= index < stops.size, agree(stops, viewers, show, length)

  spec stop = stops[index]
  claim every id: Size {
    stop.playing.count_of(id) <= times_in(stops, id, stop.position)
  }

  claim every id in stop.playing {
    id < viewers.size
      and stop.playing.count_of(id) == 1
      and viewers[id].is_playing_at(show, stop.position)
  }
}

pub spec fn Lane.has_no_unused_stop(self) -> Bool { are_all_used(@stops) }

spec fn are_all_used(stops: [Stop]) -> Bool {
  every stop in stops { not stop.is_vacant() or stop.chain.size > 0 }
}
