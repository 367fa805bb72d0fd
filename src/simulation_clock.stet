// Moves the clock on, past the seconds that needn't be played.
part of simulation

// Goes to the next second in which anything can happen. `has_changed` is whether anyone got a chunk
// in this one, or any chunk was released.
fn Simulation.move_clock(edit self, has_changed: Bool) {
  if @playing_count == 0 {
    @now = @next_event_time() else (@now + 1)
  } else if has_changed {
    @now += 1
  } else {
    @skip_standstill()
  }
}

// Everyone who is playing has stalled and the memory is as it was, so each second will be like this
// one until the next change. That may be years away, so those seconds are counted and not played.
fn Simulation.skip_standstill(edit self) {
  change = @next_change()
  @now += 1
  if change is some(end) { @stall_everyone_until(end) } else { @stranded = @first_stranded() }
}

// The time of the first event or link line after this second. Nothing else can end a standstill.
fn Simulation.next_change(self) -> Seconds? {
  (event, change) = (@next_event_time(), @schedule.next_link_change(@now))
  if event is some(first) and change is some(second) {
    min(first, second)
  } else {
    event else change
  }
}

fn Simulation.next_event_time(self) -> Seconds? { @schedule.events.get(@next_event)?.time }

fn Simulation.stall_everyone_until(edit self, end: Seconds) {
  for index in 0..@lanes.size {
    for stop in 0..@lanes[index].stop_count() {
      @count_stall(Place { lane: index, stop }, end - @now)
    }
  }

  @now = end
}

// A standstill with no end strands everyone in it, and the error names the first of them.
fn Simulation.first_stranded(self) -> Stranded {
  viewer = @viewers.find_where(each => each.state == :playing and @is_in_lane(each))
    else panic("someone is playing")
  Stranded { viewer, show: @viewers[viewer].show }
}
