// Where a passenger is, and what they've played and waited for. Their position is counted here,
// apart from the lanes, so that each delivery can be checked against it. Only an event or a chunk
// moves them.
import ./content
import ./outcome { ViewerTotals }
import ./schedule { Action, Seconds }
import ./stalls { StallRuns, StalledSeconds, Stalls }

pub type State = away | playing | paused

pub type Viewer {
  pub readonly state: State = :away,
  pub readonly show: Size = 0,
  pub readonly position: Seconds = 0,
  pub readonly stalls: Stalls = Stalls.new(),
  played: Size = 0,
}

pub fn Viewer.new() -> Viewer { Viewer {} }

pub spec fn Viewer.is_playing_at(self, show: Int, position: Int) -> Bool {
  @state == :playing and @show == show and @position == position
}

pub fn Viewer.apply(edit self, action: Action) {
  // Only a chunk ends a wait.
  claim @stalls.wait == old @stalls.wait

  match action {
    :start(show, position) => self = Viewer { ..self, state: :playing, show, position }
    :pause => @state = :paused
    :resume => @state = :playing
    :seek(position) => @position = position
    :leave => @state = :away
  }
}

pub fn Viewer.stall(edit self, edit runs: StallRuns, start: Int, seconds: StalledSeconds) {
  claim @stalls.wait == old @stalls.wait + seconds

  @stalls.add(edit runs, start, seconds)
}

// Shows them a chunk, through `deliver`, and moves them past it.
pub fn Viewer.receive(edit self, chunk: [u8], deliver: fn([u8])) {
  // Rule 1. Every caller has to prove that these are the very bytes that the viewer needs next.
  proved require @state == :playing and content.is_chunk(chunk, @show, @position)
  claim @is_playing_at(old @show, old @position + 1) and @stalls.wait == 0

  if not content.has_header(chunk, @show, @position) { panic("a viewer was sent the wrong chunk") }
  deliver(chunk)
  @position += 1
  @played += 1
  @stalls.end_wait()
}

pub fn Viewer.totals(self, runs: StallRuns) -> ViewerTotals {
  ViewerTotals { played: @played, stalled: @stalls.total, longest_stall: runs.longest }
}
