// Shares out the link in one second, and stalls those who go without.
part of simulation

// The units that the link carries in this second, if there's a limit.
fn Simulation.link_room(self) -> Size? {
  // Rule 5. That's as many units as both --link and this second's link line have room for.
  claim every units: Size {
    bytes = units * @schedule.unit_bytes
    (if result is some(room) { units <= room })
      == ((if @setup.link is some(bought) { bytes <= bought.bytes_per_second() })
        and (if @schedule.link_rate_at(@now) is some(faded) { bytes <= faded.bytes_per_second() }))
  }

  @schedule.in_units(
    (try rate.lesser(@setup.link, @schedule.link_rate_at(@now))).bytes_per_second()
  )
}

// Stalls the viewers who need the link, and find no stream or too little room.
fn Simulation.share_link(edit self) {
  // Rule 5. Nobody is refused a stream while it goes to a party that has waited less, unless the
  // link's rate is limited in this second and that party's chunk is smaller.
  claim every refused: Place {
    if @is_stalled(refused) and not (old self).is_stalled(refused) {
      (old self).needs_stream(refused) and every served: Place {
        if (old self).needs_stream(served) and not @is_stalled(served) {
          (old self).wait_at(served) >= (old self).wait_at(refused)
            or ((@setup.link is not none or @schedule.link_rate_at(@now) is not none)
              and (old self).weight_at(served) < (old self).weight_at(refused))
        }
      }
    }
  }

  if @setup.streams is none and @link_room() is none { return }
  demand = link.demand_of(@lanes)
  (streams, room) = (@setup.streams else demand.streams, @link_room() else demand.load)
  if demand.streams <= streams and demand.load <= room { return }

  link.gather(edit @requests, @lanes, @viewers)
  served_count = if demand.load > room {
    link.put_fitting_first(edit @requests, streams, room)
  } else {
    link.put_served_first(edit @requests, streams)
    streams
  }

  spec queue = @requests
  prove link.are_all_requests(queue, @lanes)
  prove every request in queue { request.waited == (old self).wait_at(request.place) }
  for index in served_count..@requests.size {
    invariant every place: Place {
      @is_stalled(place)
        == ((old self).is_stalled(place)
          or any k in served_count..index { queue[k].place == place })
    }

    @stall(@requests[index].place)
  }
}

spec fn Simulation.needs_stream(self, place: Place) -> Bool {
  place.lane < @lanes.size and @lanes[place.lane].needs_stream(place.stop)
}

spec fn Simulation.is_stalled(self, place: Place) -> Bool {
  place.lane < @lanes.size and @lanes[place.lane].is_stalled(place.stop)
}

spec fn Simulation.wait_at(self, place: Place) -> Int {
  if place.lane < @lanes.size {
    longest_wait(@lanes[place.lane].party(place.stop), @viewers)
  } else {
    0
  }
}

spec fn Simulation.weight_at(self, place: Place) -> Int {
  if place.lane < @lanes.size { @lanes[place.lane].weight } else { 0 }
}

fn Simulation.stall(edit self, place: Place) {
  claim every at: Place {
    @is_stalled(at) == (at == place or (old self).is_stalled(at))
  }

  @lanes[place.lane].stall(place.stop)
  @count_stall(place, 1)
}

// Counts this many seconds, starting with the one that's being played.
fn Simulation.count_stall(edit self, place: Place, seconds: StalledSeconds) {
  lane = @lanes[place.lane]
  party = lane.playing_at(place.stop)
  for id in party { @viewers[id].stall(edit @stall_runs[id], @now, seconds) }
  @show_totals[lane.show].stalled += i128(seconds) * party.size
}
