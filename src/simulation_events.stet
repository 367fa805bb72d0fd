// Carries out the schedule's events, and keeps each viewer in the lane of their show.
part of simulation

fn Simulation.apply_events(edit self) {
  while @schedule.events.get(@next_event) is some(event) and event.time == @now {
    @apply(event)
    @next_event += 1
  }
}

fn Simulation.apply(edit self, event: Event) {
  @leave_lane(event.viewer)
  @viewers[event.viewer].apply(event.action)
  @enter_lane(event.viewer)
}

// A viewer who has reached the end needs no chunks, unless they seek back.
fn Simulation.is_in_lane(self, viewer: Viewer) -> Bool {
  viewer.state != :away and viewer.position < @schedule.shows[viewer.show].length
}

spec fn Simulation.is_out_of_lanes(self, id: Size) -> Bool {
  every lane in @lanes {
    every position: Size { lane.times_playing(id, position) == 0 }
  }
}

fn Simulation.enter_lane(edit self, id: Size) {
  proved require @is_out_of_lanes(id)

  viewer = @viewers[id]
  if not @is_in_lane(viewer) { return }
  index = @lanes.partition_point(lane => lane.show < viewer.show)
  if @lanes.get(index)?.show != viewer.show {
    length = @schedule.shows[viewer.show].length
    @lanes.insert(index, Lane.new(viewer.show, length, @schedule.weight(viewer.show)))
  }

  @lanes[index].add(edit @pool, id, viewer.position, viewer.state == :paused)
  if viewer.state == :playing { @playing_count += 1 }
}

fn Simulation.leave_lane(edit self, id: Size) {
  claim @is_out_of_lanes(id)

  viewer = @viewers[id]
  if not @is_in_lane(viewer) { return }
  index = @lanes.partition_point(lane => lane.show < viewer.show)
  @lanes[index].remove(id, viewer.position, viewer.state == :paused)
  if viewer.state == :playing { @playing_count -= 1 }
}
