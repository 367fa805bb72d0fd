type Few = Int where 0 <= it <= 2

test "it serves those whom a sort would" (drawn: List<(Few, Few, Few)>, pick: u8) {
  if drawn.is_empty() { return }
  var requests = List.filled_by(drawn.size, index => {
    (waited, viewer_count, stalled) = drawn[index]
    Request {
      place: Place { lane: index / 3, stop: index % 3 },
      weight: 1,
      viewer_count,
      waited,
      stalled,
    }
  })

  streams = Int(pick) % requests.size
  queue = requests.sorted_by(request => (-request.waited, -request.viewer_count, -request.stalled))
  put_served_first(edit requests, streams)
  expect queue[..streams].all(request => requests[..streams].has(request))
}

// The weights that are served, of requests that have waited longer the earlier they're listed.
fn served_weights(weights: [Weight], streams: Int, room: Size) -> List<Int> {
  var requests = List.filled_by(weights.size, lane => {
    place = Place { lane, stop: 0 }
    Request {
      place,
      weight: weights[lane],
      viewer_count: 1,
      waited: weights.size - lane,
      stalled: 0,
    }
  })

  requests.reverse()
  served = put_fitting_first(edit requests, streams, room)
  requests[..served].map(request => Int(request.weight))
}

expect served_weights([], 1, 10) == []
expect served_weights([8, 6, 2, 1], 9, 10) == [8, 2]
expect served_weights([8, 6, 2, 1], 9, 9) == [8, 1]
expect served_weights([8, 6, 1, 1], 2, 10) == [8, 1]
