// Where a passenger is. It's counted here, apart from the lanes, so that each delivery can be
// checked against it. Only an event or a chunk moves them.
import ./content
import ./schedule { Action, Seconds }

pub type State = away | playing | paused

// Seconds stalled. A fade can last until the latest time there is, so this takes more than Seconds.
pub type Wait = Int where it >= 0

pub type Viewer {
  pub readonly state: State = :away,
  pub readonly show: Size = 0,
  pub readonly position: Seconds = 0,
  pub readonly waited: Wait = 0,  // Seconds stalled since their last chunk.
}

pub fn Viewer.new() -> Viewer { Viewer {} }

pub spec fn Viewer.is_playing_at(self, show: Int, position: Int) -> Bool {
  @state == :playing and @show == show and @position == position
}

pub fn Viewer.apply(edit self, action: Action) {
  // Only a chunk ends a wait.
  claim @waited == old @waited

  match action {
    :start(show, position) => self = Viewer { ..self, state: :playing, show, position }
    :pause => @state = :paused
    :resume => @state = :playing
    :seek(position) => @position = position
    :leave => @state = :away
  }
}

pub fn Viewer.stall(edit self, seconds: Wait) {
  claim @waited == old @waited + seconds

  @waited += seconds
}

// Shows them a chunk, through `deliver`, and moves them past it.
pub fn Viewer.receive(edit self, chunk: [u8], deliver: fn([u8])) {
  // Rule 1. Every caller has to prove that these are the very bytes that the viewer needs next.
  proved require @state == :playing and content.is_chunk(chunk, @show, @position)
  claim @is_playing_at(old @show, old @position + 1) and @waited == 0

  if not content.has_header(chunk, @show, @position) { panic("a viewer was sent the wrong chunk") }
  deliver(chunk)
  @position += 1
  @waited = 0
}
