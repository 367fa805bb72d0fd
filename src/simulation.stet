// Plays a schedule, one second at a time. In each second the events happen, the link is shared out,
// everyone who is playing and hasn't stalled gets a chunk, and then the memory is shared out again.
//
// Then the clock moves on. It skips the seconds in which nobody is playing, and those of a
// standstill, in which everyone is waiting out a fade. A standstill with no end stops the run.
part simulation_clock, simulation_events, simulation_link

import ./content
import ./gaps { Ranking }
import ./lane { Group, Lane, Place, are_sound }
import ./link { Request, longest_wait }
import ./outcome { Outcome, Peaks, ShowTotals, Stranded }
import ./planner { Planner, held_in }
import ./pool { Pool }
import ./rate { Rate }
import ./schedule { Event, Schedule, Seconds }
import ./slots { Sizes, StoredBytes }
import ./stalls { StallRuns, StalledSeconds }
import ./viewer { Viewer }

pub data Setup {
  memory: Size,              // In the schedule's units.
  streams: Streams? = none,  // How many the link carries at once, if there's a limit.
  link: Rate? = none,        // The most that it carries in any second, if there's a limit.
  ranking: Ranking = :smallest_first,
  // The most that's really stored of each chunk.
  stored_bytes: StoredBytes = content.header_bytes,
}

pub type Streams = Int where it >= 1

pub type Simulation {
  schedule: read Schedule,
  setup: Setup,
  next_event: Size = 0,
  now: Int,  // The second that's being played, or else the next one to play.
  viewers: List<Viewer>,
  stall_runs: List<StallRuns>,  // By viewer.
  playing_count: Size = 0,
  lanes: List<Lane> = [],  // Only the shows that are being watched, in the schedule's order.
  pool: Pool,
  requests: List<Request> = [],
  planner: Planner,
  show_totals: List<ShowTotals>,
  peaks: Peaks = Peaks {},
  stranded: Stranded? = none,
}
  // The chains have the right chunks, and every slot that's in use is in one of them.
  claim are_sound(@lanes, @pool)
  claim @peaks.held <= @peaks.reserved <= @setup.memory
  // Nobody plays in a lane at any show or position but their own.
  claim every lane in @lanes { lane.agrees_with(@viewers) }
  claim every lane in @lanes { is_declared(lane, @schedule) }

// Whether the lane has its show's length, and weighs each chunk at its show's size.
spec fn is_declared(lane: Lane, schedule: Schedule) -> Bool {
  schedule.shows.get(lane.show) is some(show)
    and lane.length == show.length
    and lane.weight * schedule.unit_bytes == show.chunk_bytes
}

// The first show that anyone starts whose chunks are too large ever to cross the link.
pub fn Setup.unplayable_show(self, schedule: Schedule) -> Size? {
  schedule.first_show_over(try @link)
}

pub fn Simulation.new(schedule: Schedule, setup: Setup) -> Simulation {
  require setup.unplayable_show(schedule) is none

  lightest = List.filled_by(schedule.shows.size, show => schedule.weight(show)).min() else 1
  sizes = Sizes.of(schedule.shows.map(show => min(show.chunk_bytes, setup.stored_bytes)))

  // Each stream receives into a slot of its own, which the plan then keeps or releases.
  // There are never more streams in use than viewers.
  slots =
    setup.memory / lightest + min(setup.streams else schedule.viewers.size, schedule.viewers.size)
  Simulation {
    schedule,
    setup,
    now: schedule.events.first()?.time else 0,
    viewers: List.filled(schedule.viewers.size, Viewer.new()),
    stall_runs: List.filled(schedule.viewers.size, StallRuns.new()),
    pool: Pool.new(slots, sizes),
    planner: Planner.new(setup.ranking),
    show_totals: List.filled(schedule.shows.size, ShowTotals {}),
  }
}

pub fn simulate_all(schedule: Schedule, setup: Setup) -> Outcome {
  var simulation = Simulation.new(schedule, setup)
  while not simulation.is_over() {
    _ = simulation.step((_, _) => {})
  }

  simulation.outcome()
}

// The figures so far.
fn Simulation.outcome(self) -> Outcome {
  claim result.peaks.held <= result.peaks.reserved <= @setup.memory

  viewers = List.filled_by(@viewers.size, id => @viewers[id].totals(@stall_runs[id]))
  Outcome { shows: @show_totals, viewers, peaks: @peaks, stranded: @stranded }
}

pub fn Simulation.is_over(self) -> Bool {
  (@playing_count == 0 and @next_event == @schedule.events.size) or @stranded is not none
}

// Plays the next second in which anything happens, and returns its time. `receive` is given each
// viewer who gets a chunk, and its bytes.
pub fn Simulation.step(edit self, receive: fn(Size, [u8])) -> Int {
  require not @is_over()
  claim @keeps_to_memory() and @keeps_nothing_in_vain()

  time = @now
  @apply_events()
  @share_link()
  has_delivered = @play(receive)
  has_released = @share_memory()
  @move_clock(has_changed: has_delivered or has_released)
  time
}

// Rule 2. The lanes' chains have every slot that's in use, and each counts at its show's size.
pub spec fn Simulation.keeps_to_memory(self) -> Bool {
  are_sound(@lanes, @pool) and held_in(@lanes) <= @setup.memory
}

// Rules 3 and 4.
pub spec fn Simulation.keeps_nothing_in_vain(self) -> Bool {
  every lane in @lanes {
    lane.reserves_nothing_in_vain() and lane.keeps_nothing_in_vain()
  }
}

// Leaves out the shows that nobody is watching.
pub fn Simulation.groups_by_show(self) -> Map<Size, List<Group>> {
  var groups = Map.of(@lanes, lane => (lane.show, lane.groups()))
  groups.retain((_, each) => not each.is_empty())
  groups
}

// Returns whether anyone got a chunk.
fn Simulation.play(edit self, receive: fn(Size, [u8])) -> Bool {
  claim every lane in @lanes { lane.has_no_unused_stop() }

  var streams = 0, load = 0, has_delivered = false
  for done, edit lane in @lanes {
    invariant every index in 0..done { @lanes[index].has_no_unused_stop() }
    invariant are_sound(@lanes, @pool)
    invariant every each in @lanes { each.agrees_with(@viewers) }
    invariant every each in @lanes { is_declared(each, @schedule) }

    edit totals = @show_totals[lane.show]
    second = lane.play(edit @pool, edit @viewers, receive)
    if second.delivered > 0 { has_delivered = true }
    totals.delivered += second.delivered
    totals.fetched += second.fetched
    streams += second.fetched
    load += second.fetched * lane.weight
    @playing_count -= second.finished
  }

  if @setup.streams is some(limit) and streams > limit { panic("the link was overloaded") }
  if @link_room() is some(room) and load > room { panic("the link carried too many bytes") }
  @lanes.retain(lane => not lane.is_empty())
  @peaks.streams = max(@peaks.streams, streams)
  @peaks.load = max(@peaks.load, load)
  has_delivered
}

// Returns whether any chunk was released.
fn Simulation.share_memory(edit self) -> Bool {
  chunks_before = @pool.slots_in_use()
  usage = @planner.plan(edit @lanes, edit @pool, @setup.memory)
  if @pool.slots_in_use() > usage.chunks or usage.held > usage.reserved {
    panic("a chunk was kept outside the reserved gaps")
  }

  @peaks.held = max(@peaks.held, usage.held)
  @peaks.reserved = max(@peaks.reserved, usage.reserved)
  usage.chunks < chunks_before
}
