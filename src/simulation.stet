// Plays a schedule, one second at a time. In each second the events happen, the link is shared out,
// everyone who is playing and hasn't stalled gets a chunk, and then the memory is shared out again.
part simulation_link

import ./content
import ./gaps { Ranking }
import ./lane { Group, Lane, Place, are_sound }
import ./link { Request, longest_wait }
import ./outcome { Outcome, Peaks, ShowTotals, Stranded }
import ./planner { Planner, held_in }
import ./pool { Pool }
import ./rate { Rate }
import ./schedule { Event, Schedule, Seconds }
import ./slots { Sizes, StoredBytes }
import ./stalls { StalledSeconds }
import ./viewer { Viewer }

pub data Setup {
  memory: Size,              // In the schedule's units.
  streams: Streams? = none,  // How many the link carries at once, if there's a limit.
  link: Rate? = none,        // The most that it carries in any second, if there's a limit.
  ranking: Ranking = :smallest_first,
  // The most that's really stored of each chunk.
  carried_bytes: StoredBytes = content.header_bytes,
}

pub type Streams = Int where it >= 1

pub type Simulation {
  schedule: read Schedule,
  setup: Setup,
  next_event: Size = 0,
  now: Int = 0,
  viewers: List<Viewer>,
  playing_count: Size = 0,
  standstill_end: Seconds? = none,  // If everyone is stalled, and will stay so until this time.
  lanes: List<Lane> = [],  // Only the shows that are being watched, in the schedule's order.
  pool: Pool,
  requests: List<Request> = [],
  planner: Planner,
  show_totals: List<ShowTotals>,
  peaks: Peaks = Peaks {},
  stranded: Stranded? = none,
}
  // The chains have the right chunks, and every slot that's in use is in one of them.
  claim are_sound(@lanes, @pool)
  claim @peaks.held <= @peaks.reserved <= @setup.memory
  // Nobody plays in a lane at any show or position but their own.
  claim every lane in @lanes { lane.agrees_with(@viewers) }
  claim every lane in @lanes { is_declared(lane, @schedule) }

// Whether the lane has its show's length, and weighs each chunk at its show's size.
spec fn is_declared(lane: Lane, schedule: Schedule) -> Bool {
  schedule.shows.get(lane.show) is some(show)
    and lane.length == show.length
    and lane.weight * schedule.unit_bytes == show.chunk_bytes
}

// The first show that anyone starts whose chunks are too large ever to cross the link.
pub fn Setup.unplayable_show(self, schedule: Schedule) -> Size? {
  schedule.first_show_over(try @link)
}

pub fn Simulation.new(schedule: Schedule, setup: Setup) -> Simulation {
  require setup.unplayable_show(schedule) is none

  lightest = List.filled_by(schedule.shows.size, show => schedule.weight(show)).min() else 1
  sizes = Sizes.of(schedule.shows.map(show => min(show.chunk_bytes, setup.carried_bytes)))

  // Each stream receives into a slot of its own, which the plan then keeps or releases.
  // There are never more streams in use than viewers.
  slots =
    setup.memory / lightest + min(setup.streams else schedule.viewers.size, schedule.viewers.size)
  Simulation {
    schedule,
    setup,
    viewers: List.filled(schedule.viewers.size, Viewer.new()),
    pool: Pool.new(slots, sizes),
    planner: Planner.new(setup.ranking),
    show_totals: List.filled(schedule.shows.size, ShowTotals {}),
  }
}

pub fn simulate_all(schedule: Schedule, setup: Setup) -> Outcome {
  var simulation = Simulation.new(schedule, setup)
  while not simulation.is_over() {
    _ = simulation.step((_, _) => {})
  }

  simulation.outcome()
}

// The figures so far.
fn Simulation.outcome(self) -> Outcome {
  claim result.peaks.held <= result.peaks.reserved <= @setup.memory

  viewers = @viewers.map(viewer => viewer.totals())
  Outcome { shows: @show_totals, viewers, peaks: @peaks, stranded: @stranded }
}

pub fn Simulation.is_over(self) -> Bool {
  (@playing_count == 0 and @next_event == @schedule.events.size) or @stranded is not none
}

// Plays the next second in which anything happens, and returns its time. `receive` is given each
// viewer who gets a chunk, and its bytes.
pub fn Simulation.step(edit self, receive: fn(Size, [u8])) -> Int {
  require not @is_over()
  claim @keeps_to_memory() and @keeps_nothing_in_vain()

  if @playing_count == 0 { @now = @schedule.events[@next_event].time }
  if @standstill_end.take() is some(end) { @stall_everyone_until(end) }
  while @schedule.events.get(@next_event) is some(event) and event.time == @now {
    @apply(event)
    @next_event += 1
  }

  @share_link()
  is_all_stalled = @playing_count > 0 and @lanes.all(lane => lane.is_all_stalled())
  chunks_before = @pool.slots_in_use()
  @play(receive)
  @share_memory()

  // If nobody moved and no chunk was released, each second is like this one until the next change.
  if is_all_stalled and @pool.slots_in_use() == chunks_before {
    @standstill_end = @next_change()
    if @standstill_end is none { @stranded = @first_stranded() }
  }

  @now += 1
  @now - 1
}

// The time of the first event or link line after the second that's being played.
fn Simulation.next_change(self) -> Seconds? {
  (event, change) = (@schedule.events.get(@next_event)?.time, @schedule.next_link_change(@now))
  if event is some(first) and change is some(second) {
    min(first, second)
  } else {
    event else change
  }
}

// A fade may last for years, so its seconds are counted and not played.
fn Simulation.stall_everyone_until(edit self, end: Seconds) {
  for index in 0..@lanes.size {
    for stop in 0..@lanes[index].stop_count() {
      @count_stall(Place { lane: index, stop }, end - @now)
    }
  }

  @now = end
}

fn Simulation.first_stranded(self) -> Stranded {
  viewer = @viewers.find_where(each => each.state == :playing and @is_in_lane(each))
    else panic("someone is playing")
  Stranded { viewer, show: @viewers[viewer].show }
}

// Rule 2. The lanes' chains have every slot that's in use, and each counts at its show's size.
pub spec fn Simulation.keeps_to_memory(self) -> Bool {
  are_sound(@lanes, @pool) and held_in(@lanes) <= @setup.memory
}

// Rules 3 and 4.
pub spec fn Simulation.keeps_nothing_in_vain(self) -> Bool {
  every lane in @lanes {
    lane.reserves_nothing_in_vain() and lane.keeps_nothing_in_vain()
  }
}

// Leaves out the shows that nobody is watching.
pub fn Simulation.groups_by_show(self) -> Map<Size, List<Group>> {
  var groups = Map.of(@lanes, lane => (lane.show, lane.groups()))
  groups.retain((_, each) => not each.is_empty())
  groups
}

fn Simulation.apply(edit self, event: Event) {
  @leave_lane(event.viewer)
  @viewers[event.viewer].apply(event.action)
  @enter_lane(event.viewer)
}

// A viewer who has reached the end needs no chunks, unless they seek back.
fn Simulation.is_in_lane(self, viewer: Viewer) -> Bool {
  viewer.state != :away and viewer.position < @schedule.shows[viewer.show].length
}

spec fn Simulation.is_out_of_lanes(self, id: Size) -> Bool {
  every lane in @lanes {
    every position: Size { lane.times_playing(id, position) == 0 }
  }
}

fn Simulation.enter_lane(edit self, id: Size) {
  proved require @is_out_of_lanes(id)

  viewer = @viewers[id]
  if not @is_in_lane(viewer) { return }
  index = @lanes.partition_point(lane => lane.show < viewer.show)
  if @lanes.get(index)?.show != viewer.show {
    length = @schedule.shows[viewer.show].length
    @lanes.insert(index, Lane.new(viewer.show, length, @schedule.weight(viewer.show)))
  }

  @lanes[index].add(edit @pool, id, viewer.position, viewer.state == :paused)
  if viewer.state == :playing { @playing_count += 1 }
}

fn Simulation.leave_lane(edit self, id: Size) {
  claim @is_out_of_lanes(id)

  viewer = @viewers[id]
  if not @is_in_lane(viewer) { return }
  index = @lanes.partition_point(lane => lane.show < viewer.show)
  @lanes[index].remove(id, viewer.position, viewer.state == :paused)
  if viewer.state == :playing { @playing_count -= 1 }
}

fn Simulation.play(edit self, receive: fn(Size, [u8])) {
  claim every lane in @lanes { lane.has_no_unused_stop() }

  var streams = 0, load = 0
  for done, edit lane in @lanes {
    invariant every index in 0..done { @lanes[index].has_no_unused_stop() }
    invariant are_sound(@lanes, @pool)
    invariant every each in @lanes { each.agrees_with(@viewers) }
    invariant every each in @lanes { is_declared(each, @schedule) }

    edit totals = @show_totals[lane.show]
    is_group_finishing = lane.is_group_finishing()
    second = lane.play(edit @pool, edit @viewers, (id, chunk) => {
      receive(id, chunk)
      totals.delivered += 1
    })

    if is_group_finishing { lane.release_ending(edit @pool) }
    totals.fetched += second.fetched
    streams += second.fetched
    load += second.fetched * lane.weight
    @playing_count -= second.finished
  }

  if @setup.streams is some(limit) and streams > limit { panic("the link was overloaded") }
  if @link_room() is some(room) and load > room { panic("the link carried too many bytes") }
  @lanes.retain(lane => not lane.is_empty())
  @peaks.streams = max(@peaks.streams, streams)
  @peaks.load = max(@peaks.load, load)
}

fn Simulation.share_memory(edit self) {
  usage = @planner.plan(edit @lanes, edit @pool, @setup.memory)
  if @pool.slots_in_use() > usage.chunks or usage.held > usage.reserved {
    panic("a chunk was kept outside the reserved gaps")
  }

  @peaks.held = max(@peaks.held, usage.held)
  @peaks.reserved = max(@peaks.reserved, usage.reserved)
}
