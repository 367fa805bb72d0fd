// Compares what the command prints with the plain model, on random schedules.
import server/scenarios { CommandResult, run_command }
import ../main { with_tool }
import ../model { Chunk, Model, bytes_of }
import ../samples { random_schedule_text, random_weather }
import ../schedule { Schedule }

// All that happens in a run of the plain model.
data History {
  deliveries: List<(Int, Chunk)> = [],
  fetched: List<Chunk> = [],
  stalls: List<Int> = [],  // The show of each second that anyone stalled.
  peak_chunks: Int = 0,    // In memory.
  peak_streams: Int = 0,
  peak_bytes: Int = 0,  // Across the link in one second.
}

fn History.of(plan: Schedule, take model: Model) -> History {
  var history = History {}, now = 0
  while plan.events.any(event => event.time >= now) or not model.playing(plan).is_empty() {
    model.run_second(plan, now)
    history.deliveries.extend(model.deliveries)
    history.fetched.extend(model.fetched)
    history.stalls.extend(model.stalls.map(viewer => model.people[viewer].show))
    history.peak_chunks = max(history.peak_chunks, model.held.size)
    history.peak_streams = max(history.peak_streams, model.fetched.size)
    history.peak_bytes = max(history.peak_bytes, bytes_of(plan, model.fetched))
    now += 1
  }

  history
}

// The size of this many chunks of 1,000 bytes. These schedules never come to a gigabyte.
fn size_of(chunks: Int) -> Text {
  if chunks == 0 { return "0 B" }
  if chunks < 1000 { return "{chunks}.0 kB" }
  "{(chunks + 50) / 1000}.{(chunks + 50) / 100 % 10} MB"
}

fn exact_size_of(chunks: Int) -> Text {
  "{size_of(chunks)} ({(chunks * 1000).with_commas()} bytes)"
}

fn share_of(part: Int, whole: Int) -> Text {
  per_mille = if whole == 0 { 0 } else { (part * 2000 / whole + 1) / 2 }
  "{per_mille / 10}.{per_mille % 10}%"
}

fn has_row(report: Str, row: Str) -> Bool {
  report.lines().any(line => line.words().list() == row.words().list())
}

test "the report's figures are the plain model's, and add up" (
  seed: u64,
  drawn_memory: u8,
  drawn_streams: u8,
) with scenarios {
  (chunks, streams) = (Int(drawn_memory) % 32, 1 + Int(drawn_streams) % 6)
  input = random_schedule_text(seed)
  plan = schedule.parse(input, chunk_bytes: 1000)
  history = History.of(plan, Model.new(plan, chunks * 1000, streams))
  saved = history.deliveries.size - history.fetched.size
  var rows: List<Text> = [
    "Received {exact_size_of(history.deliveries.size)}",
    "By satellite {exact_size_of(history.fetched.size)}",
    "Saved {exact_size_of(saved)}, or {share_of(saved, history.deliveries.size)}",
    "Peak streams {history.peak_streams} of {streams}",
    "Peak memory {size_of(history.peak_chunks)} of {size_of(chunks)}",
  ]

  for index, show in plan.shows {
    received = history.deliveries.count(((_, chunk)) => chunk.0 == index)
    fetched = history.fetched.count(chunk => chunk.0 == index)
    rows.push(
      "{show.name} {size_of(received)} {size_of(fetched)} {size_of(received - fetched)} "
        + "{share_of(received - fetched, received)} "
        + schedule.time_text(history.stalls.count(each => each == index))
    )
  }

  other = History.of(plan, Model.new(plan, (chunks + 9) * 1000, streams))
  other_saved = other.deliveries.size - other.fetched.size
  rows.push(
    "{size_of(chunks + 9)} {size_of(other_saved)} {share_of(other_saved, other.deliveries.size)} "
      + "{if other_saved < saved { "-" } else { "+" }}{size_of((other_saved - saved).abs())} "
      + "{schedule.time_text(other.stalls.size)} {other.peak_streams}"
  )

  with_tool(() => {
    options = "--chunk 1k --memory {chunks}k --compare {chunks + 9}k --streams {streams}"
    report = run_command(options, input: input).stdout
    for row in rows { expect has_row(report, row) }
  })
}

test "with a mix of rates, the report's bytes and Mbps are the plain model's" (
  seed: u64,
  drawn_memory: u16,
  drawn_link: u8,
  is_shortest_first: Bool,
) with scenarios {
  // The shows have 1 to 8 Mbps, and the model is given the memory without any rounding.
  (memory, mbps) = (Int(drawn_memory) * 307, 8 + Int(drawn_link) % 20)
  input = random_schedule_text(seed, "Mbps")
  plan = schedule.parse(input)
  model = Model { ..Model.new(plan, memory, 6), link: mbps * 125_000, is_shortest_first }
  history = History.of(plan, model)
  received = bytes_of(plan, history.deliveries.map(delivery => delivery.1))
  fetched = bytes_of(plan, history.fetched)
  with_tool(() => {
    ranking = if is_shortest_first { "--shortest-first" } else { "" }
    options = "--memory {memory} --compare 0 --streams 6 --link {mbps}Mbps {ranking}"
    lines = run_command(options, input: input).stdout.lines().map(line => "{line}")
    for index, bytes in [received, fetched, received - fetched] {
      expect lines[index].contains("({bytes.with_commas()} bytes)")
    }

    expect lines[2].ends_with(" {share_of(received - fetched, received)}")
    expect lines[5] == "Peak link     {history.peak_bytes / 125_000}.0 Mbps of {mbps}.0 Mbps"
  })
}

test "in changing weather, each trial's stalls and peak link are the plain model's" (
  seed: u64,
  drawn_memory: u8,
  drawn_link: u8?,
) with scenarios {
  (memory, mbps) =
    (1_000_000 * (1 + Int(drawn_memory) % 20), drawn_link.map(extra => 8 + Int(extra) % 20))
  input = random_weather(seed, "Mbps") + random_schedule_text(seed, "Mbps") + "link 99 full"
  plan = schedule.parse(input)
  with_tool(() => {
    link = mbps.map(bought => "--link {bought}Mbps") else ""
    report = run_command("--memory {memory} --compare 0 {link}", input: input).stdout
    for bytes in [0, memory] {
      model = Model { ..Model.new(plan, bytes, none), link: mbps.map(bought => bought * 125_000) }
      history = History.of(plan, model)
      row = report.lines().first_where(line => if bytes == 0 {
        line.starts_with("0 B ")
      } else {
        line.contains("as given")
      }) else panic("each trial has a row")

      expect row.words().list().last_items(4).join(" ")
        == "{schedule.time_text(history.stalls.size)} {history.peak_streams} {history.peak_bytes / 125_000}.0 Mbps"
    }
  })
}

test "a dump has the chunks that the plain model gives that viewer, and nobody else's" (
  seed: u64,
  drawn_memory: u8,
  drawn_streams: u8,
) with scenarios {
  (memory, streams) = (16 * (Int(drawn_memory) % 32), 1 + Int(drawn_streams) % 6)
  input = random_schedule_text(seed)
  plan = schedule.parse(input, chunk_bytes: 16)
  history = History.of(plan, Model.new(plan, memory, streams))
  viewer = Int(seed % u64(plan.viewers.size))
  var expected = ""
  for (receiver, (show, position)) in history.deliveries {
    if receiver != viewer { continue }

    // A chunk of 16 bytes is all header, and these numbers are small enough to be one ASCII byte.
    for number in [show, position] { expected.add("{Char(u8(number))}".pad_end(8, '\0')) }
  }

  with_tool(() => {
    options = "--chunk 16 --memory {memory} --streams {streams} --dump {plan.viewers[viewer]}"
    expect run_command(options, input: input) == CommandResult { stdout: expected }
  })
}
