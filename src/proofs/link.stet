// The sums behind the proof that a request is only refused for lack of room or streams.
part of link

proof fn stay_crowded_out(served: [Request], next: Request, streams: Int, room: Int) {
  claim every request: Request {
    if is_crowded_out(request, served, streams, room) {
      is_crowded_out(request, served + [next], streams, room)
    }
  }
}
