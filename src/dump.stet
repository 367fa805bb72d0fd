// Plays a schedule with real chunks, and passes on those that one viewer receives.
import io
import ./schedule { Schedule }
import ./simulation { Setup, Simulation }
import ./slots { StoredBytes }

// None of the viewer's shows may have chunks that are too large to store.
pub fn run(schedule: Schedule, setup: Setup, viewer: Size, write: fn([u8]) fails io.Error) {
  // No more of any chunk is stored than this viewer needs, so nobody else's can be too large.
  stored_bytes = StoredBytes(largest_chunk(schedule, viewer))
  var simulation = Simulation.new(schedule, Setup { ..setup, stored_bytes }), received = List<u8>()
  while not simulation.is_over() {
    _ = simulation.step((receiver, chunk) => if receiver == viewer { received.extend(chunk) })
    write(received)
    received.clear()
  }
}

fn largest_chunk(schedule: Schedule, viewer: Size) -> Int {
  schedule.shows_started_by(viewer).map(show => schedule.shows[show].chunk_bytes).max()
    else panic("every viewer starts a show")
}
