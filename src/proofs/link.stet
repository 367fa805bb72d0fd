// The sums behind the proof that a request is only refused for lack of room or streams.
part of link

proof fn stay_crowded_out(served: [Request], next: Request, streams: Int, room: Int) {
  claim every request: Request {
    if is_crowded_out(request, served, streams, room) {
      is_crowded_out(request, served + [next], streams, room)
    }
  }
}

proof fn all_are_ahead(request: Request, served: [Request], streams: Int, room: Int) {
  require every other in served { is_as_deserving(other, request) }
  require served.size >= streams or served.sum(other => other.weight) + request.weight > room
  claim is_crowded_out(request, served, streams, room)
}
