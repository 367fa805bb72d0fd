import ./pool { chunks_in }

// The bytes of every chunk in the lane's chains, in the lane's order.
pub fn held_chunks(lane: Lane, pool: Pool) -> List<List<u8>> {
  lane.stops.flat_map(stop => chunks_in(pool, stop.chain))
}

// The show and position of every chunk that has memory reserved, in the lane's order.
pub fn reserved_chunks(lane: Lane) -> List<(Int, Int)> {
  var chunks = Set<(Int, Int)>()
  for stop in lane.stops {
    count = if stop.playing.is_empty() { stop.reserved } else { stop.bridged }
    for position in stop.position - count..stop.position { chunks.add((lane.show, position)) }
  }

  expect chunks.size == lane.stops.sum(stop => stop.reserved)
  chunks.keys().sorted()
}

// The show and position of every chunk that's in a chosen gap, once for each such gap.
pub fn bridged_chunks(lane: Lane) -> List<(Int, Int)> {
  lane.stops.flat_map(stop => {
    start = stop.position - stop.bridged
    List.filled_by(stop.bridged, offset => (Int(lane.show), start + offset))
  })
}

// A lane of show 7, which keeps every chunk. It has no plan, and so no groups.
type Bench {
  lane: Lane = Lane.new(7, 20, 1),
  pool: Pool = Pool.new(100, :same(content.header_bytes)),
  viewers: List<Viewer> = List.filled(2, Viewer.new()),
}

fn Bench.add(edit self, viewer: Size, position: Seconds, is_paused: Bool = false) {
  @lane.add(edit @pool, viewer, position, is_paused)
  @viewers[viewer].apply(:start(7, position))
  if is_paused { @viewers[viewer].apply(:pause) }
}

fn Bench.positions(self) -> List<Size> { @viewers.map(viewer => viewer.position) }

// Returns how many chunks were fetched.
fn Bench.play(edit self, seconds: Size) -> Int {
  var fetched = 0, positions = @positions()
  for _ in 0..seconds {
    second = @lane.advance_stops(edit @pool, edit @viewers, (viewer, chunk) => {
      expect content.has_header(chunk, 7, positions[viewer])
      positions[viewer] += 1
    })

    fetched += second.fetched
  }

  expect positions == @positions()
  fetched
}

// Each stop's position, and the size of its chain.
fn Bench.layout(self) -> List<(Int, Int)> {
  @lane.stops.map(stop => (Int(stop.position), Int(stop.chain.size)))
}

test "a follower fetches only until they reach the leader's chain" {
  var bench = Bench {}
  bench.add(0, 5)
  bench.add(1, 0)
  expect bench.play(5) == 10
  expect bench.play(5) == 5
  expect bench.layout() == [(10, 10), (15, 5)]
  expect bench.play(99) == 5
  expect bench.positions() == [20, 20]
}

test "a viewer who lands in a chain splits it, and it's joined again when they go" {
  var bench = Bench {}
  bench.add(0, 0)
  _ = bench.play(10)
  bench.add(1, 4)
  expect bench.play(1) == 1
  expect bench.layout() == [(5, 5), (11, 6)]
  bench.lane.remove(1, 5, false)
  _ = bench.play(1)
  expect bench.layout() == [(12, 12)]
}

test "a viewer meets one who is paused, and passes them" {
  var bench = Bench {}
  bench.add(0, 3, is_paused: true)
  bench.add(1, 0)
  _ = bench.play(3)
  expect bench.layout() == [(3, 3)]
  _ = bench.play(2)
  expect bench.layout() == [(3, 3), (5, 2)]
  expect bench.positions() == [3, 5]
}
