// A slow, plain version of the simulation. It has no chains, lanes or pool: memory is a set of
// chunks, and every second is worked out afresh.
import ./schedule { Schedule }

// A show's index, and a second of it.
pub type Chunk = (Int, Int)

pub data Person {
  show: Int = 0,
  position: Int = 0,
  is_here: Bool = false,
  is_paused: Bool = false,
  waited: Int = 0,
  stalled: Int = 0,
  stalled_in_a_row: Int = 0,
}

pub data Model {
  memory: Int,  // In bytes.
  streams: Int?,
  link: Int? = none,  // What was bought, in bytes a second.
  is_shortest_first: Bool = false,
  people: List<Person>,
  held: Set<Chunk> = Set(),
  reserved: Set<Chunk> = Set(),
  bridged: Set<Chunk> = Set(),          // Those in a chosen gap, whether or not they need memory.
  fetched: List<Chunk> = [],            // In the last second.
  deliveries: List<(Int, Chunk)> = [],  // In the last second, by viewer.
  stalls: List<Int> = [],               // Who stalled in the last second.
}

data Span { show: Int, from: Int, to: Int, has_leader: Bool }

pub fn Model.new(schedule: Schedule, memory: Int, streams: Int?) -> Model {
  Model { memory, streams, people: List.filled(schedule.viewers.size, Person {}) }
}

pub fn Model.run_second(edit self, schedule: Schedule, now: Int) {
  for event in schedule.events.filter(event => event.time == now) {
    edit person = @people[event.viewer]
    match event.action {
      :start(show, position) => person = Person {
        ..person,
        show,
        position,
        is_here: true,
        is_paused: false,
      }
      :pause => person.is_paused = true
      :resume => person.is_paused = false
      :seek(position) => person.position = position
      :leave => person.is_here = false
    }
  }

  groups = List.filled_by(schedule.shows.size, show => @groups(schedule, show))
  @play(schedule, now)
  @release_endings(schedule, groups)
  @reserved = Set()
  @bridged = Set()
  @reserve(schedule, @gaps(schedule, for_paused: false))
  @reserve(schedule, @gaps(schedule, for_paused: true))
  @held = @held.intersection(@reserved)
}

pub fn bytes_of(schedule: Schedule, chunks: [Chunk]) -> Int {
  chunks.sum(chunk => Int(schedule.shows[chunk.0].chunk_bytes))
}

pub fn Person.needs(self, schedule: Schedule) -> Chunk? {
  if @is_here and @position < schedule.shows[@show].length { (@show, @position) } else { none }
}

pub fn Model.playing(self, schedule: Schedule) -> List<Chunk> {
  @people.filter(person => not person.is_paused).filter_map(person => person.needs(schedule))
}

// The bytes that the link can carry in this second, if there's a limit.
pub fn Model.capacity(self, schedule: Schedule, now: Int) -> Int? {
  begun = schedule.link_changes.filter(change => change.time <= now)
  weather = begun.max_by(change => (change.time, change.line))?.rate?.bytes_per_second()
  limits: List<Int?> = [@link, weather]
  limits.filter_map(limit => limit).min()
}

fn Model.play(edit self, schedule: Schedule, now: Int) {
  wanted = Set.of(@playing(schedule)).difference(@held).keys()
  queue = wanted.sorted_by(chunk => {
    party = @people.filter(person => not person.is_paused and person.needs(schedule) == chunk)
    waited = party.map(person => person.waited).max() else panic("someone wants it")
    stalled = party.map(person => person.stalled).max() else panic("someone wants it")
    (-waited, -party.size, -stalled, chunk)
  })

  capacity = @capacity(schedule, now)
  @fetched = []
  for chunk in queue {
    if @streams is some(streams) and @fetched.size == streams { continue }
    if capacity is some(bytes) and bytes_of(schedule, @fetched + [chunk]) > bytes { continue }
    @fetched.push(chunk)
  }

  @held.extend(@fetched)
  @deliveries = []
  @stalls = []
  for id, edit person in @people {
    chunk = person.needs(schedule) else continue
    if person.is_paused { continue }
    if @held.has(chunk) {
      @deliveries.push((id, chunk))
      person.position += 1
      person.waited = 0
    } else {
      @stalls.push(id)
      person.waited += 1
      person.stalled += 1
    }
  }

  for id, edit person in @people {
    person.stalled_in_a_row = if @stalls.has(id) { person.stalled_in_a_row + 1 } else { 0 }
  }
}

// A show's last chunk outlasts those who played it only if someone in their group still needs it.
// `groups` has each show's, as they were just before playing.
fn Model.release_endings(edit self, schedule: Schedule, groups: [List<List<(Int, Bool)>>]) {
  for (viewer, (show, position)) in @deliveries {
    if position + 1 < schedule.shows[show].length { continue }
    group = groups[show].first_where(each => each.has((viewer, false))) else panic("they played")
    if group.all(member => @people[member.0].needs(schedule) is none) {
      @held.swap_remove((show, position))
    }
  }
}

// A gap ends at a playing viewer or at the end of a chain, and starts at the playing viewer behind,
// or for the second round at the very nearest viewer, if they're paused. The best gaps come first.
fn Model.gaps(self, schedule: Schedule, for_paused: Bool) -> List<Span> {
  playing = @playing(schedule)
  everyone = @people.filter_map(person => person.needs(schedule))
  var ranked = List<((Int, Bool), Span)>()
  for show, details in schedule.shows {
    for to in 1..=details.length {
      is_chain_end =
        @held.has((show, to - 1)) and (not @held.has((show, to)) or everyone.has((show, to)))
      if not (is_chain_end or playing.has((show, to))) { continue }
      from = nearest_behind(if for_paused { everyone } else { playing }, show, to) else continue
      if for_paused and playing.has((show, from)) { continue }
      has_two_chunks = @held.has_all(Set.of([(show, to - 1), (show, to - 2)]))
        and not everyone.has((show, to - 1))
        and not @reserved.has((show, to - 2))
      ranked.push(
        (
          (
            if @is_shortest_first { to - from } else { (to - from) * details.chunk_bytes },
            not has_two_chunks,
          ),
          Span { show, from, to, has_leader: playing.has((show, to)) },
        )
      )
    }
  }

  ranked.sorted_by(entry => entry.0).map(entry => entry.1)
}

fn nearest_behind(places: [Chunk], show: Int, position: Int) -> Int? {
  places.filter(place => place.0 == show and place.1 < position).map(place => place.1).max()
}

fn Model.reserve(edit self, schedule: Schedule, gaps: [Span]) {
  for gap in gaps {
    chunks = List.filled_by(gap.to - gap.from, offset => (gap.show, gap.from + offset))
    wanted =
      chunks.filter(chunk => not @reserved.has(chunk) and (gap.has_leader or @held.has(chunk)))
    room = (@memory - bytes_of(schedule, @reserved.keys())) / schedule.shows[gap.show].chunk_bytes
    if wanted.size > room {
      kept = wanted[..room].filter(chunk => @held.has(chunk))
      @reserved.extend(kept)
      if kept.last() is some(last) { @bridged.extend(chunks.filter(chunk => chunk <= last)) }
      return
    }

    @reserved.extend(wanted)
    @bridged.extend(chunks)
  }
}

// Two neighbors are in the same group if every chunk between them is in a chosen gap.
pub fn Model.groups(self, schedule: Schedule, show: Int) -> List<List<(Int, Bool)>> {
  viewers = List
    .filled_by(@people.size, id => id)
    .filter(id => @people[id].needs(schedule) is some(chunk) and chunk.0 == show)
    .sorted_by(id => -@people[id].position)

  var groups = List<List<(Int, Bool)>>()
  for index, id in viewers {
    position = @people[id].position
    is_joined = index > 0
      and List
        .filled_by(
          @people[viewers[index - 1]].position - position,
          offset => (show, position + offset),
        )
        .all(chunk => @bridged.has(chunk))

    if not is_joined { groups.push([]) }
    groups[groups.size - 1].push((id, @people[id].is_paused))
  }

  groups
}
