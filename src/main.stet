// The command: it reads the options and the schedule, and prints the results.
import cli
import io
import system
import ./schedule { Schedule }

// Simulates passengers sharing satellite streams through a fixed amount of buffer memory.
data Options {
  file: cli.FileOrDash?,  // the viewing schedule, or else standard input
}

Options is cli.Cli { file as "SCHEDULE" }

// Why a run stopped, in words for the user.
data Refusal { message: Text }

fn read_schedule(file: cli.FileOrDash?) -> Schedule {
  text = io.reader_or_stdin(file?.path()).read_all() catch e { fail Refusal { message: "{e}" } }
  schedule.parse(text) catch mistake {
    fail Refusal { message: "line {mistake.line}: {mistake.problem.message}" }
  }
}

fn run(options: Options) {
  plan = read_schedule(options.file)
  Console.print("{plan.viewers.size.with_noun("viewer", "viewers")}")
}

fn main() -> u8 {
  options = cli.read<Options>("shipstream") catch e { return cli.report(e) }
  run(options) catch refusal {
    return io.report(2, "shipstream: {system.unquoted_line(refusal.message)}")
  }

  0
}
