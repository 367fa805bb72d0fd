import ./lane { bridged_chunks, held_chunks, reserved_chunks }
import ./model { Chunk, Model, bytes_of }
import ./outcome { ViewerTotals }
import ./panics { panic_of }
import ./pool { Chain, stored_bytes }
import ./samples { mixed_schedule, random_schedule, short_schedule, stormy_schedule }
import ./schedule { parse }

// Two shows of 100 seconds, with events that are separated by semicolons.
fn schedule_of(events: Str) -> Schedule {
  parse("show news 100\nshow film 100\n{events.replace(";", "\n")}")
}

fn outcome_of(events: Str, memory: Size) -> Outcome {
  simulate_all(schedule_of(events), Setup { memory })
}

// How many chunks of each show crossed the link.
fn fetched(events: Str, memory: Size) -> List<Int> {
  outcome_of(events, memory).shows.map(totals => Int(totals.fetched))
}

const pair = "0 ann start news; 10 bob start news"

test "a gap is bridged if all of it fits, and holds no more than its length" {
  expect fetched(pair, 9) == [200, 0]
  expect outcome_of(pair, each(10, 1 << 56)) == Outcome {
    shows: [ShowTotals { delivered: 200, fetched: 110 }, ShowTotals {}],
    viewers: [ViewerTotals { played: 100 }, ViewerTotals { played: 100 }],
    peaks: Peaks { held: 10, reserved: 10, streams: 2, load: 2 },
  }
}

test "viewers at the same position share a stream with no memory" {
  expect fetched("0 ann start news; 0 bob start news; 10 cat start news 10", 0) == [100, 0]
}

test "the shorter gap gets the memory, whichever show it's in" {
  events = "0 a start news 20; 0 b start news; 0 c start film 10; 0 d start film"
  expect fetched(events, 19) == [180, 100]
  expect fetched(events, 30) == [100, 100]
}

test "a follower still gets the chain when the leader goes" {
  expect fetched("{pair}; 50 ann {each("leave", "pause", "seek 100")}", 10) == [110, 0]
}

test "a chain whose leader has gone takes only the memory that it fills" {
  // Ann leaves two chunks, 30 seconds ahead of bob. The film's gap of 40 fits beside them.
  news = "0 ann start news 30; 0 bob start news; 2 ann {each("leave", "pause", "seek 100")}"
  expect fetched("{news}; 2 cat start film 40; 2 dan start film", 42) == [100, 100]
}

test "a gap that loses to a shorter one keeps the part of its chain that still fits" {
  // At 40, bob keeps chunks 31 to 38 of his ten. His gap fits again as ann plays chunk 50, so he
  // only has to fetch 39 to 49.
  events = "{pair}; 40 cat start film 2; 40 dan start film; 50 cat leave; 50 dan leave"
  expect fetched(events, 10) == [121, 12]
}

test "a last chunk stays for a follower who is still in the group, and for nobody else" {
  // Ann plays the last chunk at 49, when Bob is at 94 and Cat, in a group of her own, is at 49.
  events = "0 ann start news 50; 0 bob start news 45; 0 cat start news"
  (event, first, last) = each(
    ("49 bob resume", 95, 99),
    ("49 bob pause", 94, 99),
    ("49 bob seek 98", 99, 99),
    ("49 bob leave", 94, 98),
    ("49 bob seek 100", 94, 98),
    ("49 bob seek 60", 94, 98),
    ("49 bob start film", 94, 98),
  )

  schedule = schedule_of("{events}; {event}")
  var simulation = Simulation.new(schedule, Setup { memory: 20 })
  for _ in 0..50 {
    _ = simulation.step((_, _) => {})
  }

  expect simulation.held().last() == (0, last) and simulation.held().has((0, first))
}

test "a paused follower's chain grows into the spare memory, and is cut when that runs out" {
  events = "{pair}; 30 bob pause; 50 bob resume"
  expect fetched(events, 30) == [110, 0]

  // He keeps chunks 20 to 44, and 30 seconds is too far behind to rejoin.
  expect fetched(events, 25) == [100 + 10 + 55, 0]
}

test "a paused viewer's gap gives way to a playing viewer's, even a longer one" {
  events = "{pair}; 30 ann leave; 30 bob pause; 40 cat start film 20; 40 dan start film"
  expect fetched("{events}; 200 bob resume", 30) == [110, 100]
  expect fetched("{events}; 200 bob resume", 20) == [120, 100]
}

test "a viewer who has reached the end can seek back" {
  expect fetched("0 ann start news; 500 ann seek 90", 0) == [110, 0]
}

test "idle years cost nothing, and a viewer who never resumes doesn't hold up the end" {
  expect fetched("0 ann start news; 5 ann pause; 72057594037927936 bob start film", 9) == [5, 100]
}

test "years of fade cost nothing, and their stalls are all counted" {
  end = 1 << 56
  crowd = List.filled_by(200, id => "0 v{id} start news").join(";")
  events = "link 0 1kbps; {crowd}; 0 ann start film; 0 bob start film; {end - 9} bob leave; link {end} 4Mbps"
  outcome = outcome_of(events, 9)

  // The crowd goes first when the link recovers, and then Ann takes turns with them.
  expect outcome.viewers[199..] == [
    ViewerTotals { played: 100, stalled: end + 99, longest_stall: end },
    ViewerTotals { played: 100, stalled: end + 100, longest_stall: end + 1 },
    ViewerTotals { played: 0, stalled: end - 9, longest_stall: end - 9 },
  ]

  expect outcome.totals().stalled == i128(end) * 202 + 200 * 99 + 100 - 9
}

fn stalls(events: Str, memory: Size, streams: Streams) -> List<(Int, Int)> {
  outcome = simulate_all(schedule_of(events), Setup { memory, streams })
  outcome.viewers.map(totals => (Int(totals.stalled), Int(totals.longest_stall)))
}

test "two viewers take turns on one stream" {
  expect stalls("0 ann start news; 0 bob start film", 0, 1) == [(99, 1), (100, 1)]
}

test "memory stops the stalls once the follower reaches the chain" {
  expect stalls(pair, 10, 1) == [(10, 1), (9, 1)]
  expect stalls(pair, 10, 2) == [(0, 0), (0, 0)]
}

test "a viewer who switches shows while stalled keeps their place in the queue" {
  switches = List.filled_by(60, time => "{time} cat start {["film", "news 90"][time % 2]}")
  events = "0 ann start news; 0 bob start news; {switches.join(";")}; 60 cat leave"
  outcome = simulate_all(schedule_of(events), Setup { memory: 0, streams: 1 })
  expect outcome.viewers[2] == ViewerTotals { played: 30, stalled: 30, longest_stall: 1 }
}

test "events that leave no second unstalled don't end a stall, and the shortest break does" {
  (events, stalled, longest) = each(
    ("4 ann seek 50", 10, 10),
    ("4 ann start film", 10, 10),
    ("4 ann pause; 4 ann resume", 10, 10),
    ("4 ann leave; 4 ann start news", 10, 10),
    ("4 ann pause; 5 ann resume", 9, 5),
    ("4 ann leave; 5 ann start news", 9, 5),
    ("4 ann seek 100; 5 ann seek 0", 9, 5),
  )

  expect stalls("link 0 1kbps; link 10 full; 0 ann start news; {events}", 0, 1)
    == [(stalled, longest)]
}

// Plays half a minute of `pair`, does some damage, and returns how the next second panics.
fn panic_after(setup: Setup, damage: concurrent fn(edit Simulation)) -> Text? {
  panic_of(() => {
    schedule = schedule_of(pair)
    var simulation = Simulation.new(schedule, setup)
    for _ in 0..30 {
      _ = simulation.step((_, _) => {})
    }

    damage(edit simulation)
    _ = simulation.step((_, _) => {})
  })
}

// Takes slots from the pool that no lane knows of.
fn Simulation.leak(edit self, count: Size) {
  var chain = Chain.new()
  for position in 0..count { @pool.fetch(edit chain, 1, position) }
}

test "a chunk from the wrong show or position stops the run" {
  // Ann is at 30 and bob at 20. With memory his chunk comes from a chain, and else by satellite.
  setup = Setup { memory: each(0, 10) }
  (id, position) = each((0, 30), (1, 20))
  move_to = each((1, position), (0, position - 1), (0, position + 1))
  expect panic_after(setup, (edit run) => run.viewers[id].apply(:start(0, position))) is none
  expect panic_after(setup, (edit run) => run.viewers[id].apply(:start(move_to.0, move_to.1)))
    == "a viewer was sent the wrong chunk"
}

test "one chunk more than was reserved stops the run, even with memory to spare" {
  expect panic_after(Setup { memory: 50 }, (edit simulation) => simulation.leak(1))
    == "a chunk was kept outside the reserved gaps"
}

// How a second of two 4Mbps streams panics, if it's played without sharing out the link first.
fn panic_of_two_streams(setup: Setup, link_lines: Str = "") -> Text? {
  panic_of(() => {
    schedule = schedule_of("0 ann start news; 0 bob start film; {link_lines}")
    var simulation = Simulation.new(schedule, setup)
    simulation.apply_events()
    _ = simulation.play((_, _) => {})
  })
}

fn rate_of(text: Str) -> Rate { rate.parse(text) else panic("it's a rate") }

test "more streams than the link has stop the run" {
  expect panic_of_two_streams(Setup { memory: 9, streams: 1 }) == "the link was overloaded"
}

test "more bytes than --link or a link line allows stop the run" {
  (limit, message) = each(("8000kbps", none), ("7999kbps", "the link carried too many bytes"))
  (bought, link_lines) = each((limit, ""), ("1Gbps", "link 0 {limit}; link 1 full"))
  expect panic_of_two_streams(Setup { memory: 9, link: rate_of(bought) }, link_lines) == message
}

test "a film that needs the whole link takes turns with a crowd of radio listeners" {
  listeners = List.filled_by(20, id => "0 v{id} start radio {2 * id}").join("\n")
  schedule = parse("show radio 999 1kbps\nshow film 9 1Gbps\n{listeners}\n1 ann start film")
  outcome = simulate_all(schedule, Setup { memory: 0, link: rate_of("1Gbps") })
  expect outcome.viewers[20] == ViewerTotals { played: 9, stalled: 9, longest_stall: 1 }
}

test "the pool has the memory and a slot for each stream, and not one more" {
  // There are two viewers, so they never use more than two streams.
  (setup, slots) = each(
    (Setup { memory: 10, streams: 1 }, 11),
    (Setup { memory: 10, streams: 5 }, 12),
    (Setup { memory: 10 }, 12),
    (Setup { memory: 0 }, 2),
  )

  outcomes = [slots, slots + 1].map(count => panic_of(() => {
    schedule = schedule_of(pair)
    var simulation = Simulation.new(schedule, setup)
    simulation.leak(count)
  }))

  expect outcomes == [none, "the plan never keeps more chunks than the pool has slots"]
}

// Returns the chunk that the header names, once it has checked the rest of the bytes.
fn identify(bytes: [u8], schedule: Schedule, setup: Setup) -> Chunk {
  (show, position) = (Int(bytes.load_le64(0)), Int(bytes.load_le64(8)))
  var whole = List.filled(min(schedule.shows[show].chunk_bytes, setup.stored_bytes), u8(0))
  content.fill(edit whole, show, position)
  expect bytes == whole
  (show, position)
}

fn Simulation.held(self) -> List<Chunk> {
  @lanes.flat_map(lane => held_chunks(lane, @pool)).map(bytes => identify(bytes, @schedule, @setup))
}

fn Simulation.reserved(self) -> List<Chunk> { @lanes.flat_map(reserved_chunks) }

fn Simulation.bridged(self) -> Set<Chunk> { Set.of(@lanes.flat_map(bridged_chunks)) }

fn expect_same_as_model(schedule: Schedule, setup: Setup) {
  var simulation = Simulation.new(schedule, setup)
  var model = Model.new(schedule, setup.memory * schedule.unit_bytes, setup.streams)
  model.link = setup.link?.bytes_per_second()
  model.is_shortest_first = setup.ranking == :shortest_first
  var expected = Outcome.new(schedule), now = simulation.now
  play_skipped(schedule, edit model, edit expected, 0, now)
  while not simulation.is_over() {
    var deliveries = List<(Int, Chunk)>()
    time = simulation.step(
      (viewer, bytes) => deliveries.push((viewer, identify(bytes, schedule, setup)))
    )

    expect time == now and simulation.now > now
    model.run_second(schedule, time)
    expected.count_second(schedule, model)
    expect deliveries.sorted() == model.deliveries
    expect simulation.pool.slots_in_use() == model.held.size
    expect simulation.held() == model.held.keys().sorted()
    expect simulation.reserved() == model.reserved.keys().sorted()
    expect simulation.bridged() == model.bridged
    expect_no_harm(schedule, model, time)
    expect_nothing_kept_in_vain(simulation)
    groups = simulation.groups_by_show()
    for show in 0..schedule.shows.size {
      members = groups.get(show).map(all => all.map(group => {
        group.map(member => (Int(member.viewer), member.is_paused))
      }))

      expect (members else []) == model.groups(schedule, show)
    }

    now = simulation.now
    play_skipped(schedule, edit model, edit expected, time + 1, now)
    if simulation.is_over() { expected.stranded = stranded_in(schedule, model, now) }
    expect simulation.outcome() == expected
  }

  expect schedule.events.all(event => event.time < now)
  if expected.stranded is not none { return }
  expect model.playing(schedule).is_empty()
  expect model.people.any(person => person.is_here and person.is_paused) or model.held.is_empty()
}

// The model also plays the seconds that the simulation skips, and only stalls may happen in them.
fn play_skipped(schedule: Schedule, edit model: Model, edit expected: Outcome, from: Int, to: Int) {
  for now in from..to {
    (held, bridged) = (copy model.held, copy model.bridged)
    model.run_second(schedule, now)
    expect model.deliveries.is_empty() and model.held == held
    expect model.stalls.is_empty() or model.bridged == bridged
    expected.count_second(schedule, model)
    expect_no_harm(schedule, model, now)
  }
}

// The first viewer who is still playing at the end. No amount of waiting may get anyone a chunk.
fn stranded_in(schedule: Schedule, take model: Model, end: Int) -> Stranded? {
  viewer = try model.people.find_where(
    person => not person.is_paused and person.needs(schedule) is not none
  )
  expect schedule.may_strand() and schedule.link_changes.all(change => change.time < end)
  for now in end..end + 5 {
    model.run_second(schedule, now)
    expect model.deliveries.is_empty()
  }

  Stranded { viewer, show: model.people[viewer].show }
}

fn Outcome.new(schedule: Schedule) -> Outcome {
  Outcome {
    shows: List.filled(schedule.shows.size, ShowTotals {}),
    viewers: List.filled(schedule.viewers.size, ViewerTotals {}),
  }
}

fn Outcome.count_second(edit self, schedule: Schedule, model: Model) {
  for (viewer, (show, _)) in model.deliveries {
    @shows[show].delivered += 1
    @viewers[viewer].played += 1
  }

  for viewer in model.stalls {
    @shows[model.people[viewer].show].stalled += 1
    @viewers[viewer].stalled += 1
    @viewers[viewer].longest_stall =
      max(@viewers[viewer].longest_stall, model.people[viewer].stalled_in_a_row)
  }

  for (show, _) in model.fetched { @shows[show].fetched += 1 }
  @peaks.held = max(@peaks.held, bytes_of(schedule, model.held.keys()) / schedule.unit_bytes)
  @peaks.reserved =
    max(@peaks.reserved, bytes_of(schedule, model.reserved.keys()) / schedule.unit_bytes)
  @peaks.streams = max(@peaks.streams, model.fetched.size)
  @peaks.load = max(@peaks.load, bytes_of(schedule, model.fetched) / schedule.unit_bytes)
}

// These don't depend on how gaps or streams are chosen.
fn expect_no_harm(schedule: Schedule, model: Model, now: Int) {
  expect bytes_of(schedule, model.held.keys()) <= model.memory
  load = bytes_of(schedule, model.fetched)
  capacity = model.capacity(schedule, now)
  if capacity is some(bytes) { expect load <= bytes }
  for viewer in model.stalls {
    wanted = schedule.shows[model.people[viewer].show].chunk_bytes
    expect model.fetched.size == model.streams
      or (capacity is some(bytes) and load + wanted > bytes)
  }

  // Only a fade below some show's rate can make a wait any longer.
  has_faded = schedule.link_changes.any(change => {
    change.time <= now
      and change.rate is some(faded)
      and schedule.shows.any(show => show.chunk_bytes > faded.bytes_per_second())
  })

  expect has_faded or model.people.all(person => person.waited < model.people.size)
  for (show, position) in model.held {
    expect model.people.any(person => {
      person.is_here and person.show == show and person.position <= position
    })
  }
}

// Rule 4, of the program's own memory. A viewer who is merely somewhere behind a chunk isn't reason
// enough to keep it. They have to be in its group, with chosen gaps all the way up to it.
fn expect_nothing_kept_in_vain(simulation: Simulation) {
  (reserved, bridged) = (Set.of(simulation.reserved()), simulation.bridged())
  expect bytes_of(simulation.schedule, reserved.keys())
    <= simulation.setup.memory * simulation.schedule.unit_bytes
  for (show, position) in simulation.held() {
    expect reserved.has((show, position))
    expect simulation.viewers.any(viewer => {
      viewer.state != :away
        and viewer.show == show
        and viewer.position <= position
        and every between in viewer.position..=position { bridged.has((show, between)) }
    })
  }
}

test "a chunk goes as its group's last viewer passes it, though another group is still to come" {
  schedule = schedule_of("0 ann start news 53; 0 bob start news 50; 0 cat start news")
  var simulation = Simulation.new(schedule, Setup { memory: 20 })
  for _ in 0..3 {
    _ = simulation.step((_, _) => {})
  }

  expect simulation.held() == [(0, 53), (0, 54), (0, 55)]
  _ = simulation.step((_, _) => {})
  expect simulation.held() == [(0, 54), (0, 55), (0, 56)]
}

// Rule 4, of the group that played the chunk. The next plan can't be the judge of that, since a
// chunk that's wrongly kept makes a gap for whoever is behind it.
test "a last chunk stays only if someone in the group that played it still needs it" (seed: u64) {
  schedule = short_schedule(seed)
  for memory in 1..12 {
    var simulation = Simulation.new(schedule, Setup { memory })
    while not simulation.is_over() {
      bridged = simulation.bridged()
      var played = Map<Int, Chunk>()
      _ = simulation.step((id, bytes) => played[id] = identify(bytes, schedule, Setup { memory }))
      for (show, last) in simulation.held() {
        if last + 1 < schedule.shows[show].length or not played.values().has((show, last)) {
          continue
        }

        expect any id, viewer in simulation.viewers {
          from = played.get(id)?.1 else viewer.position
          viewer.state != :away
            and viewer.show == show
            and viewer.position <= last
            and every between in from..last { bridged.has((show, between)) }
        }
      }
    }
  }
}

test "viewers who are too far apart to be a group never have a chunk kept" (
  memory: u8,
  spacings: [u8; 3],
) {
  var events = "0 first start news", time = 0
  for id, spacing in spacings {
    time += Int(memory) % 40 + 1 + Int(spacing) % 40
    events.add("; {time} v{id} start news")
  }

  expect outcome_of(events, memory % 40).peaks.held == 0
}

test "every second agrees with the plain model" (seed: u64, memory: u8, streams: u8) {
  setup = Setup { memory: memory % 64, streams: Streams.of(streams % 6), stored_bytes: 27 }
  expect_same_as_model(random_schedule(seed), setup)
}

test "every second agrees with the plain model, as short shows end" (
  seed: u64,
  memory: u8,
  streams: u8,
) {
  setup = Setup { memory: memory % 12, streams: Streams.of(streams % 6) }
  expect_same_as_model(short_schedule(seed), setup)
}

// Generated options for a schedule whose shows have 1 to 8 kbps.
data MixedOptions { memory: u16, streams: u8, link: u8?, ranking: Ranking }

fn MixedOptions.setup_for(self, schedule: Schedule) -> Setup {
  Setup {
    memory: schedule.in_units(@memory % 20_000),
    streams: Streams.of(@streams % 6),
    link: @link.map(extra => rate_of("{8 + extra % 16}kbps")),
    ranking: @ranking,
  }
}

test "every second agrees with the plain model, for a mix of rates" (
  seed: u64,
  options: MixedOptions,
) {
  schedule = mixed_schedule(seed)
  expect_same_as_model(schedule, Setup { ..options.setup_for(schedule), stored_bytes: 260 })
}

test "every second agrees with the plain model, as the link's rate changes" (
  seed: u64,
  options: MixedOptions,
) {
  schedule = stormy_schedule(seed)
  expect_same_as_model(schedule, options.setup_for(schedule))
}

test "the memory is shared out again after a release, even while everyone is stalled" {
  // At 5, the concert's gap leaves no room for the chain that Ann left. Only once that chain has
  // gone can the choosing reach the news's gap, which is at 6.
  schedule = parse("""
    show film 20 16kbps
    show concert 20 40kbps
    show news 20 2kbps
    link 2 1kbps
    link 30 full
    0 ann start film 3
    0 bob start film
    2 ann leave
    5 cat start concert 1
    5 dan start concert
    5 eve start news 4
    5 fay start news
    """)

  expect_same_as_model(schedule, Setup {
    memory: schedule.in_units(6000),
    ranking: :shortest_first,
  })
}

// Rule 2, of the bytes that are really allocated.
test "whole chunks of mixed sizes take no more than the memory" (seed: u64, memory: u16) {
  schedule = mixed_schedule(seed)
  if schedule.shows.all(show => show.chunk_bytes == schedule.unit_bytes) { return }
  bytes = Int(memory) % 20_000
  setup = Setup { memory: schedule.in_units(bytes), stored_bytes: 1000 }
  var simulation = Simulation.new(schedule, setup)
  while not simulation.is_over() {
    _ = simulation.step((_, _) => {})
    expect stored_bytes(simulation.pool) <= bytes
  }
}

// What crossed the link in a second, and the size of the chunk that each stalled viewer needed.
data LinkUse { streams: Int = 0, bytes: Int = 0, refused_bytes: List<Int> = [] }

// Rule 5, as the passengers see it. It counts from the chunks that arrive, and trusts neither the
// program's counts of stalls nor the model's. `check_second` judges whether they had to stall.
fn expect_short_stalls(schedule: Schedule, setup: Setup, check_second: fn(LinkUse)) {
  var simulation = Simulation.new(schedule, setup)
  var seen = List.filled(schedule.viewers.size, ViewerTotals {})
  var waits = List<Size>.filled(schedule.viewers.size, 0)
  var stalled_seconds = Set<(Int, Int)>()  // By viewer and time.
  while not simulation.is_over() {
    before = simulation.outcome().shows
    var served = Set<Int>(), used = LinkUse {}
    time = simulation.step((id, _) => served.add(id))
    for show, totals in simulation.outcome().shows {
      chunks = totals.fetched - before[show].fetched
      used.streams += chunks
      used.bytes += chunks * schedule.shows[show].chunk_bytes
    }

    for id, viewer in simulation.viewers {
      show = schedule.shows[viewer.show]
      if served.has(id) {
        waits[id] = 0
        seen[id].played += 1
      } else if viewer.state == :playing and viewer.position < show.length {
        used.refused_bytes.push(show.chunk_bytes)
        waits[id] += 1
        expect waits[id] < schedule.viewers.size
        seen[id].stalled += 1
        stalled_seconds.add((id, time))
        var in_a_row = 0
        while stalled_seconds.has((id, time - in_a_row)) { in_a_row += 1 }
        seen[id].longest_stall = max(seen[id].longest_stall, in_a_row)
      }
    }

    check_second(used)
  }

  expect simulation.outcome().viewers == seen
}

test "stalls are short, come only on a full link, and are all reported" (
  seed: u64,
  memory: u8,
  streams: u8,
) {
  setup = Setup { memory: memory % 16, streams: 1 + Int(streams) % 3 }
  expect_short_stalls(random_schedule(seed), setup, used => {
    expect used.refused_bytes.is_empty() or used.streams == setup.streams
  })
}

// The link is only a little faster than the heaviest show.
test "stalls are short, and come only when the link has too little room" (
  seed: u64,
  memory: u16,
  extra: u8,
) {
  schedule = mixed_schedule(seed)
  heaviest = schedule.shows.map(show => show.chunk_bytes).max() else panic("there are shows")
  kbps = heaviest.ceil_div(125) + Int(extra) % 6
  setup = Setup { memory: schedule.in_units(memory % 5000), link: rate_of("{kbps}kbps") }
  expect_short_stalls(schedule, setup, used => {
    left = kbps * 125 - used.bytes
    expect left >= 0 and used.refused_bytes.all(bytes => left < bytes)
  })
}
