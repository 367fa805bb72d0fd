type Few = Int where 0 <= it <= 2

test "it serves those whom a sort would" (drawn: List<(Few, Few, Few)>, pick: u8) {
  if drawn.is_empty() { return }
  var requests = List.filled_by(drawn.size, index => {
    (waited, viewer_count, stalled) = drawn[index]
    Request { place: Place { lane: index / 3, stop: index % 3 }, viewer_count, waited, stalled }
  })

  streams = Int(pick) % requests.size
  queue = requests.sorted_by(request => (-request.waited, -request.viewer_count, -request.stalled))
  put_served_first(edit requests, streams)
  expect queue[..streams].all(request => requests[..streams].has(request))
}
