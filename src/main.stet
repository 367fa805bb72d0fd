// The command: it reads the options and the schedule, and prints the results.
import cli
import io
import printf
import settings
import system
import ./benefit
import ./content
import ./group_log
import ./outcome { Outcome }
import ./rate { Rate }
import ./report { Report }
import ./schedule { Schedule }
import ./simulation { Setup, Simulation, Streams, simulate_all }
import ./slots { StoredBytes, max_stored_bytes }

// Simulates passengers sharing satellite streams through a fixed amount of buffer memory.
data Options {
  file: cli.FileOrDash?,  // the viewing schedule, or else standard input
  memory: ByteCount,      // the buffer memory, such as 512M or 2GiB
  streams: Streams?,      // how many streams the link carries at once, or else no limit
  link: Rate?,            // the link's rate, such as 50Mbps, or else no limit
  // the size of one second of a show that has no rate
  chunk: ByteCount = ByteCount { bytes: schedule.usual_chunk_bytes },
  shortest_first: Bool,  // rank gaps by their length alone, not by their bytes
  // an amount of memory to try, in place of 0, 1.5, 2 and 4 times --memory
  compare: List<ByteCount>,
  viewers: Bool,  // also list each viewer's stalls
  groups: Bool,   // print the groups as they split and join, in place of the report
  dump: Text?,    // write the bytes that this viewer receives, in place of the report
}
  where chunk.bytes >= content.header_bytes, "--chunk must be at least 16 bytes",
    Int(groups) + Int(dump is not none) + Int(viewers or not compare.is_empty()) <= 1,
    "--groups and --dump replace the report, so they can't go with its options or each other"

Options is cli.Cli {
  file as "SCHEDULE",
  memory as "--memory SIZE",
  link as "--link RATE",
  chunk as "--chunk SIZE",
  compare as "--compare SIZE",
  dump as "--dump VIEWER"
}

data ByteCount { bytes: Size }

ByteCount is Shown {
  fn text(self) -> Text { "{@bytes}" }
}

ByteCount is FromText {
  misfit = "must be a size, such as 512M or 2GiB"

  fn read(text: Str) -> ByteCount? {
    ByteCount { bytes: try Size.of(try settings.SizeBase.decimal.parse_size(text)) }
  }
}

// Why a run stopped, in words for the user.
data Refusal { message: Text }

fn read_schedule(file: cli.FileOrDash?, chunk: ByteCount) -> Schedule {
  text = io.reader_or_stdin(file?.path()).read_all() catch e { fail Refusal { message: "{e}" } }
  schedule.parse(text, chunk.bytes) catch mistake {
    fail Refusal { message: "line {mistake.line}: {mistake.problem.message}" }
  }
}

fn run(options: Options) {
  plan = read_schedule(options.file, options.chunk)
  setup = Setup {
    memory: plan.in_units(options.memory.bytes),
    streams: options.streams,
    link: options.link,
    ranking: if options.shortest_first { :shortest_first } else { :smallest_first },
  }

  // A dump that's too large is refused first, since no link would make it possible.
  carried_bytes = largest_chunk(plan, options.dump)
  if setup.unplayable_show(plan) is some(show) {
    fail Refusal { message: "the show {plan.shows[show].name} has a higher rate than --link" }
  }

  // These print as they go, so a run that may have no end is tried first.
  if (options.groups or options.dump is not none) and plan.may_strand() {
    refuse_if_stranded(plan, simulate_all(plan, setup))
  }

  if options.dump is some(name) {
    viewer = plan.viewers.find(name)
      else fail Refusal { message: "the schedule has no viewer {name}" }
    dump(plan, Setup { ..setup, carried_bytes }, viewer) catch e {
      fail Refusal { message: "the output is incomplete: {e}" }
    }
  } else if options.groups {
    group_log.run(plan, setup, line => Console.print(printf.replace_control_chars(line)))
  } else {
    Console.print(report_text(options, plan, setup).trim_end())
  }
}

// Rule 5. Nobody stalls for ever, so a run in which they would is refused.
fn refuse_if_stranded(plan: Schedule, outcome: Outcome, trial: Str = "") {
  stranded = outcome.stranded else return
  last = plan.link_changes.last() else panic("only a link line can strand a viewer")
  fail Refusal {
    message: "line {last.line}: the link never recovers enough for {plan.shows[stranded.show].name}, "
      + "so {plan.viewers[stranded.viewer]} would stall for ever{trial}",
  }
}

// A dump stores no more of any chunk than this, so someone else's show can't be too large for it.
fn largest_chunk(plan: Schedule, dumped: Text?) -> StoredBytes {
  var largest: StoredBytes = 0
  for event in plan.events {
    if event.action is :start(index, _) and plan.viewers[event.viewer] == dumped {
      show = plan.shows[index]
      bytes = StoredBytes.of(show.chunk_bytes) else fail Refusal {
        message: "the show {show.name} has chunks of over {max_stored_bytes.with_commas()} bytes, "
          + "which is too large for --dump",
      }

      largest = max(largest, bytes)
    }
  }

  largest
}

fn dump(plan: Schedule, setup: Setup, viewer: Size) {
  var simulation = Simulation.new(plan, setup), received = List<u8>()
  io.with_stdout(
    write => while not simulation.is_over() {
      _ = simulation.step((receiver, chunk) => if receiver == viewer { received.extend(chunk) })
      write(received)
      received.clear()
    }
  )
}

fn report_text(options: Options, plan: Schedule, setup: Setup) -> Text {
  other_amounts = if options.compare.is_empty() {
    benefit.usual_amounts(setup.memory)
  } else {
    options.compare.map(memory => Int(plan.in_units(memory.bytes)))
  }

  comparison = benefit.compare(plan, setup, other_amounts)
  outcome = comparison.given.outcome
  has_peak_link = plan.has_rates or plan.has_link_lines() or setup.link is not none
  report = Report { schedule: plan, has_peak_link }
  refuse_if_stranded(plan, outcome)
  for trial in comparison.trials {
    refuse_if_stranded(
      plan,
      trial.outcome,
      " in the trial with {report.size(trial.memory)} of memory",
    )
  }

  var sections: List<Text> = [
    report.summary(setup, outcome),
    report.by_show(outcome),
    report.by_memory(comparison),
  ]

  if options.viewers { sections.push(report.by_viewer(outcome)) }
  sections.join("\n")
}

fn main() -> u8 {
  options = cli.read<Options>("shipstream") catch e { return cli.report(e) }
  run(options) catch refusal {
    return io.report(2, "shipstream: {system.unquoted_line(refusal.message)}")
  }

  0
}
