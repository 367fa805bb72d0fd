// The command: it reads the options and the schedule, and prints the results.
import cli
import io
import printf
import settings
import system
import ./benefit
import ./content
import ./dump
import ./group_log
import ./rate { Rate }
import ./refusal { Refusal }
import ./report
import ./schedule { Schedule }
import ./simulation { Setup, Streams }

// Simulates passengers sharing satellite streams through a fixed amount of buffer memory.
data Options {
  file: cli.FileOrDash?,  // the viewing schedule, or else standard input
  memory: ByteCount,      // the buffer memory, such as 512M or 2GiB
  streams: Streams?,      // how many streams the link carries at once, or else no limit
  link: Rate?,            // the link's rate, such as 50Mbps, or else no limit
  // the size of one second of a show that has no rate
  chunk: ByteCount = ByteCount { bytes: schedule.usual_chunk_bytes },
  shortest_first: Bool,  // rank gaps by their length alone, not by their bytes
  // an amount of memory to try, in place of 0, 1.5, 2 and 4 times --memory
  compare: List<ByteCount>,
  viewers: Bool,  // also list each viewer's stalls
  groups: Bool,   // print the groups as they split and join, in place of the report
  dump: Text?,    // write the bytes that this viewer receives, in place of the report
}
  where chunk.bytes >= content.header_bytes, "--chunk must be at least 16 bytes",
    Int(groups) + Int(dump is not none) + Int(viewers or not compare.is_empty()) <= 1,
    "--groups and --dump replace the report, so they can't go with its options or each other"

Options is cli.Cli {
  file as "SCHEDULE",
  memory as "--memory SIZE",
  link as "--link RATE",
  chunk as "--chunk SIZE",
  compare as "--compare SIZE",
  dump as "--dump VIEWER"
}

data ByteCount { bytes: Size }

ByteCount is Shown {
  fn text(self) -> Text { "{@bytes}" }
}

ByteCount is FromText {
  misfit = "must be a size, such as 512M or 2GiB"

  fn read(text: Str) -> ByteCount? {
    ByteCount { bytes: try Size.of(try settings.SizeBase.decimal.parse_size(text)) }
  }
}

fn read_schedule(file: cli.FileOrDash?, chunk: ByteCount) -> Schedule {
  text = io.reader_or_stdin(file?.path()).read_all() catch e { fail Refusal { message: "{e}" } }
  schedule.parse(text, chunk.bytes) catch mistake {
    fail Refusal { message: "line {mistake.line}: {mistake.problem.message}" }
  }
}

fn run(options: Options) {
  plan = read_schedule(options.file, options.chunk)
  setup = Setup {
    memory: plan.in_units(options.memory.bytes),
    streams: options.streams,
    link: options.link,
    ranking: if options.shortest_first { :shortest_first } else { :smallest_first },
  }

  // Each of these makes all of its checks before it prints anything, in the order in NOTES.md.
  if options.dump is some(name) {
    print_dump(plan, setup, name)
  } else if options.groups {
    print_groups(plan, setup)
  } else {
    print_report(plan, setup, options)
  }
}

fn print_dump(plan: Schedule, setup: Setup, name: Str) {
  // A dump that's too large is refused first, since no link would make it possible.
  found = plan.viewers.find(name)
  if found is some(viewer) { refusal.check_chunks_fit_dump(plan, viewer) }
  refusal.check_shows_fit_link(plan, setup)
  refusal.check_run_ends(plan, setup)
  viewer = found else fail Refusal { message: "the schedule has no viewer {name}" }

  io.with_stdout(write => dump.run(plan, setup, viewer, write)) catch e {
    fail Refusal { message: "the output is incomplete: {e}" }
  }
}

fn print_groups(plan: Schedule, setup: Setup) {
  refusal.check_shows_fit_link(plan, setup)
  refusal.check_run_ends(plan, setup)

  group_log.run(plan, setup, line => Console.print(printf.replace_control_chars(line)))
}

fn print_report(plan: Schedule, setup: Setup, options: Options) {
  refusal.check_shows_fit_link(plan, setup)
  comparison = benefit.compare(plan, setup, other_amounts(plan, setup, options))
  refusal.check_trials_end(plan, comparison)

  Console.print(report.text(plan, setup, comparison, lists_viewers: options.viewers).trim_end())
}

// The amounts of memory that the report tries as well as the given one, in units.
fn other_amounts(plan: Schedule, setup: Setup, options: Options) -> List<Int> {
  if options.compare.is_empty() { return benefit.usual_amounts(setup.memory) }
  options.compare.map(memory => Int(plan.in_units(memory.bytes)))
}

fn main() -> u8 {
  options = cli.read<Options>("shipstream") catch e { return cli.report(e) }
  run(options) catch e {
    return io.report(2, "shipstream: {system.unquoted_line(e.message)}")
  }

  0
}
