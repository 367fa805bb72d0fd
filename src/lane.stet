// One show's viewers, and the chains of chunks between them.
//
// Chunks flow backward through a lane. Each second, the viewers at a stop take the oldest chunk of
// the chain ahead of them, or else fetch it from the satellite, and then add it to the chain behind
// them. So nobody ever searches for a chunk.
part lane_gaps, lane_groups, lane_memory, proofs/lane, proofs/lane_memory

import ./content
import ./gaps { Bid, Gap, Ranking }
import ./pool { Chain, Pool }
import ./schedule { Seconds, Weight }
import ./viewer { Viewer }

// A position where there are viewers, or where a chain ends. `position` is the next chunk that its
// viewers need, and `chain` has the chunks just before that, back to the previous stop at most.
type Stop {
  position: Seconds,
  chain: Chain = Chain.new(),
  playing: List<Size> = [],
  paused: List<Size> = [],
  is_stalled: Bool = false,  // Whether its playing viewers have been refused a stream this second.
  // The length and the cost of the gap that ends here, if it was chosen.
  bridged: Size = 0,
  reserved: Size = 0,
}

fn Stop.is_vacant(self) -> Bool { @playing.is_empty() and @paused.is_empty() }

// Whether a viewer behind this stop could get chunks from it, now or as its viewers play.
fn Stop.is_source(self) -> Bool { not @playing.is_empty() or @chain.size > 0 }

fn Stop.chain_start(self) -> Int { @position - @chain.size }

pub type Lane {
  pub readonly show: Size,
  pub readonly length: Seconds,
  pub readonly weight: Weight,
  stops: List<Stop>,
}
  // The stops are in order of position, no two have the same one, and their chains don't overlap.
  claim are_lined_up(@stops, @show) and rise_from(@stops, 0)

// Whether each chain really has the chunks just before its stop.
pub spec fn Lane.is_sound(self, pool: Pool) -> Bool { are_held(@stops, pool) }

// How many chunks its chains have.
pub spec fn Lane.held(self) -> Int { total_held(@stops) }

spec fn Lane.has_same_show(self, was: Lane) -> Bool {
  @show == was.show and @length == was.length and @weight == was.weight
}

// Whether a change has left this lane sound, harmed no other show's chains, and lost no slot.
pub spec fn Lane.keeps_chains(self, pool: Pool, was: Lane, old_pool: Pool) -> Bool {
  @has_same_show(was) and keep_chains(@stops, pool, was.stops, old_pool, @show)
}

pub spec fn Lane.has_same_chains(self, was: Lane) -> Bool {
  @has_same_show(was) and @held() == was.held() and every pool: Pool {
    if was.is_sound(pool) { @is_sound(pool) }
  }
}

// Whether the lanes are sound and in the order of their shows, and have every slot that's in use.
pub spec fn are_sound(lanes: [Lane], pool: Pool) -> Bool {
  (every lane in lanes { lane.is_sound(pool) })
    and (every j in 0..lanes.size {
      every i in 0..j { lanes[i].show < lanes[j].show }
    })
    and pool.slots_in_use() == lanes.sum(lane => lane.held())
}

// How many times the lane has this viewer playing at this position.
pub spec fn Lane.times_playing(self, id: Size, position: Size) -> Int {
  times_in(@stops, id, position)
}

// Whether everyone who is playing in the lane is in it just once, at their own show and position.
pub spec fn Lane.agrees_with(self, viewers: [Viewer]) -> Bool {
  agree(@stops, viewers, @show, @length)
}

pub spec fn Lane.has_same_viewers(self, was: Lane) -> Bool {
  @has_same_show(was) and same_viewers(@stops, was.stops)
}

// A stop, by the index of its lane and its index there. Any change to the stops can move it.
pub data Place { lane: Size, stop: Size }

pub fn Lane.new(show: Size, length: Seconds, weight: Weight) -> Lane {
  Lane { show, length, weight, stops: [] }
}

pub fn Lane.is_empty(self) -> Bool { @stops.is_empty() }

pub fn Lane.add(edit self, edit pool: Pool, viewer: Size, position: Seconds, is_paused: Bool) {
  require position < @length
  proved require @is_sound(pool)
  claim @keeps_chains(pool, old self, old pool)
  claim every id: Size {
    every at: Size {
      @times_playing(id, at)
        == (old self).times_playing(id, at) + Int(id == viewer and at == position and not is_paused)
    }
  }

  index = @make_stop(edit pool, position)
  edit stop = @stops[index]
  if is_paused { stop.paused.push(viewer) } else { stop.playing.push(viewer) }
}

// The chain behind the viewer stays, for those who follow.
pub fn Lane.remove(edit self, viewer: Size, position: Seconds, is_paused: Bool) {
  claim @has_same_chains(old self)
  claim every id: Size {
    every at: Size {
      @times_playing(id, at)
        == (old self).times_playing(id, at) - Int(id == viewer and at == position and not is_paused)
    }
  }

  index = @stops.partition_point(stop => stop.position < position)
  if @stops[index].position != position { panic("a viewer has a stop at their position") }
  edit viewers = if is_paused { @stops[index].paused } else { @stops[index].playing }
  viewers.swap_remove(viewers.find(viewer) else panic("a viewer is where they were added"))
}

// Returns the index of the stop at this position. If it has to add one, it splits any chain there.
fn Lane.make_stop(edit self, edit pool: Pool, position: Seconds) -> Int {
  proved require @is_sound(pool)
  claim @keeps_chains(pool, old self, old pool) and @has_same_viewers(old self)
  claim 0 <= result < @stops.size and @stops[result].position == position
  claim @reserved() == (old self).reserved()

  index = @stops.partition_point(stop => stop.position < position)
  var stop = Stop { position }
  if index < @stops.size {
    edit next = @stops[index]
    if next.position == position { return index }
    behind = position - next.chain_start()
    if behind > 0 {
      stop.chain = pool.split(edit next.chain, @show, next.position, behind)
    }
  }

  @stops.insert(index, stop)
  index
}

// Whether the chunk that this stop needs next is in memory.
fn is_fed(stops: [Stop], index: Size) -> Bool {
  index + 1 < stops.size and stops[index + 1].chain_start() == stops[index].position
}

pub fn Lane.stop_count(self) -> Size { @stops.size }

// Whether this stop's viewers need a stream this second.
pub fn Lane.needs_stream(self, index: Size) -> Bool {
  index < @stops.size and not @stops[index].playing.is_empty() and not is_fed(@stops, index)
}

pub fn Lane.playing_at(self, index: Size) -> [Size] { @stops[index].playing }

pub spec fn Lane.party(self, index: Int) -> [Size] {
  if 0 <= index < @stops.size { @stops[index].playing } else { [] }
}

pub spec fn Lane.is_stalled(self, index: Int) -> Bool {
  0 <= index < @stops.size and @stops[index].is_stalled
}

// Makes the next `play` pass over this stop.
pub fn Lane.stall(edit self, index: Size) {
  claim @has_same_chains(old self) and @has_same_viewers(old self)
  claim every at: Size {
    @is_stalled(at) == (at == index or (old self).is_stalled(at))
  }

  @stops[index].is_stalled = true
}

// How many chunks a lane delivered and fetched in a second, and how many viewers reached the end.
pub data Second { delivered: Size = 0, fetched: Size = 0, finished: Size = 0 }

// Gives each playing viewer their next chunk. Those who reach the end drop out of the lane.
pub fn Lane.play(
  edit self,
  edit pool: Pool,
  edit viewers: [Viewer],
  deliver: fn(Size, [u8]),
) -> Second {
  proved require @is_sound(pool) and @agrees_with(viewers)
  claim @keeps_chains(pool, old self, old pool) and @agrees_with(viewers)
  claim spares_other_shows(viewers, old viewers, @show) and @has_no_unused_stop()

  // Rule 4. Those who finish leave the lane, and then the plan couldn't tell whose group the last
  // chunk was in, and might keep it for the next. So that's asked first, while they're still here.
  is_group_finishing = @is_group_finishing()
  second = @advance_stops(edit pool, edit viewers, deliver)
  if is_group_finishing { @release_ending(edit pool) }
  second
}

// Moves on each stop that's playing and hasn't stalled. It releases nothing.
fn Lane.advance_stops(
  edit self,
  edit pool: Pool,
  edit viewers: [Viewer],
  deliver: fn(Size, [u8]),
) -> Second {
  proved require @is_sound(pool) and @agrees_with(viewers)
  claim @keeps_chains(pool, old self, old pool) and @agrees_with(viewers)
  claim spares_other_shows(viewers, old viewers, @show) and @has_no_unused_stop()

  var second = Second {}, index = 0
  while index < @stops.size {
    invariant 0 <= index and are_lined_up(@stops, @show) and rise_from(@stops, index)
    invariant keep_chains(@stops, pool, old @stops, old pool, @show)
    invariant agree(@stops, viewers, @show, @length)

    // So the other lanes still agree with their viewers.
    invariant spares_other_shows(viewers, old viewers, @show)

    if @stops[index].is_stalled {
      @stops[index].is_stalled = false
    } else if not @stops[index].playing.is_empty() {
      if not @stops[index].paused.is_empty() {
        leave_paused_behind(edit @stops, index)
        index += 1
      }

      proof stop_agrees(@stops, index, viewers, @show, @length)
      if advance(edit @stops, edit pool, @show, index) { second.fetched += 1 }
      edit stop = @stops[index]
      hand_out(pool.newest(stop.chain), stop.playing, edit viewers, deliver)
      second.delivered += stop.playing.size
      if stop.position == @length {
        second.finished += stop.playing.size
        stop.playing.clear()
      }
    }

    index += 1
  }

  merge_stops(edit @stops, edit pool, proof_only(@show))
  second
}

pub spec fn spares_other_shows(viewers: [Viewer], were: [Viewer], show: Size) -> Bool {
  viewers.size == were.size and every id, was in were { was.show == show or viewers[id] == was }
}

// Gives one chunk to everyone at a stop.
fn hand_out(chunk: [u8], party: [Size], edit viewers: [Viewer], deliver: fn(Size, [u8])) {
  proved require every id in party {
    id < viewers.size
      and party.count_of(id) == 1
      and viewers[id].state == :playing
      and content.is_chunk(chunk, viewers[id].show, viewers[id].position)
  }

  claim every id, was in old viewers {
    if party.count_of(id) > 0 {
      viewers[id].is_playing_at(was.show, was.position + 1)
    } else {
      viewers[id] == was
    }
  }

  for done, id in party {
    invariant every other, was in old viewers {
      if party[..done].count_of(other) > 0 {
        viewers[other].is_playing_at(was.show, was.position + 1)
      } else {
        viewers[other] == was
      }
    }

    viewers[id].receive(chunk, bytes => deliver(id, bytes))
  }
}

// The paused viewers keep this stop, and the others move on from a new one.
fn leave_paused_behind(edit stops: List<Stop>, index: Size) {
  claim same_viewers(stops, old stops)

  playing = stops[index].playing.take()
  stops.insert(index + 1, Stop { position: stops[index].position, playing })
}

// Moves a stop on by a second, with its next chunk. Returns whether that came by satellite.
fn advance(edit stops: [Stop], edit pool: Pool, show: Size, index: Size) -> Bool {
  require index < stops.size
  proved require are_lined_up(stops, show) and rise_from(stops, index) and are_held(stops, pool)
  claim are_lined_up(stops, show) and rise_from(stops, index + 1)
  claim keep_chains(stops, pool, old stops, old pool, show)
  claim stops[index].position == (old stops)[index].position + 1 and stops[index].chain.size > 0
  claim stops[index].playing == (old stops)[index].playing
  claim every id: Size {
    every at: Size {
      times_in(stops, id, at) - stops[index].times_playing(id, at)
        == times_in(old stops, id, at) - (old stops)[index].times_playing(id, at)
    }
  }

  needs_stream = not is_fed(stops, index)
  if needs_stream {
    pool.fetch(edit stops[index].chain, show, stops[index].position)
  } else {
    pool.pass(edit stops[index + 1].chain, edit stops[index].chain)
  }

  stops[index].position += 1
  needs_stream
}

// Merges stops that have met, joins chains that no viewer stands between, and drops unused stops.
fn merge_stops(edit stops: List<Stop>, edit pool: Pool, show: ProofOnly<Size>) {
  proved require are_lined_up(stops, show) and are_held(stops, pool)
  claim are_lined_up(stops, show) and rise_from(stops, 0) and are_all_used(stops)
  claim keep_chains(stops, pool, old stops, old pool, show) and same_viewers(stops, old stops)

  var kept = 0
  for index in 0..stops.size {
    // The stops before `kept` are finished, and those from there to `index` are left empty.
    invariant 0 <= kept <= index and stops.size == old stops.size
    invariant every i in 0..kept { not stops[i].is_vacant() or stops[i].chain.size > 0 }
    invariant keep_chains(stops, pool, old stops, old pool, show) and same_viewers(stops, old stops)
    invariant every i in kept..index { stops[i].chain.size == 0 and stops[i].playing.is_empty() }
    invariant every stop in stops { stop.chain.ends_at(show, stop.position) }
    invariant every j in 0..stops.size {
      every i in 0..j {
        if not (kept <= i < index) and not (kept <= j < index) {
          stops[i].position <= stops[j].chain_start()
            and (j >= kept or stops[i].position < stops[j].position)
        }
      }
    }

    if stops[index].is_vacant() and stops[index].chain.size == 0 { continue }
    if kept > 0 and can_merge(stops[kept - 1], stops[index]) {
      // The stop behind is vacant or has just moved, so nobody is paused there.
      kept -= 1
      stops.edit_two(kept, index, (edit behind, edit ahead) => {
        pool.prepend(edit behind.chain, edit ahead.chain)
        ahead.playing.append(behind.playing.take())
      })
    }

    if kept != index { stops.swap(kept, index) }
    kept += 1
  }

  stops.truncate(kept)
}

fn can_merge(behind: Stop, ahead: Stop) -> Bool {
  behind.position == ahead.position
    or (behind.is_vacant() and behind.position == ahead.chain_start())
}
