// Runs the real main on a simulated machine. The tests here are of how it reads a schedule, and
// those of everything else are in command/, with a file for each subject.
import server/scenarios { run_command, write_file }
import ./command/figures { cell, report_of, saved_report, summary }

pub const pair = """
  show news 100
  0 ann start news
  10 bob start news
  """

// The machine has one file, which is called "pair".
pub fn with_tool(scene: fn()) {
  scenarios.run(main, autostart: false, files: [("pair", pair)], scene)
}

test "the schedule comes from a file or from standard input, and may be empty" with scenarios {
  with_tool(() => {
    expect run_command("--memory 5M {each("", "-")}", input: pair)
      == run_command("pair --memory 5M")
    expect run_command("--memory 0", input: "").stdout.starts_with("Received      0 B (0 bytes)\n")
  })
}

test "a viewer or a show named link doesn't make a link line" with scenarios {
  events = """
    show link 5
    0 link start link
    """

  with_tool(() => {
    report = report_of("--memory 0", events)
    expect cell(report, "link", "Received") == "2.5 MB"
    expect summary(report, "Peak link") is none
    expect report == saved_report("named_link")
  })
}

test "a comment ends at a bare CR" with scenarios {
  input = "# my ship\rshow film 10\r0 ann start film\r"
  with_tool(() => {
    report = report_of("--memory 0", input)
    expect cell(report, "film", "Received") == "5.0 MB"
    expect report == saved_report("bare_cr")
  })
}

test "a comment can start inside a word, and --link is shown rounded up" with scenarios {
  with_tool(() => {
    write_file("ship/day.txt", "show talk 20 1Mbps#live\n0 ann start talk#2\n0 bob start talk 10\n")
    report = report_of("ship/day.txt --memory 1MiB --link 1.544Mbps --compare 0 --viewers", "")
    expect cell(report, "ann", "Watched") == "0:00:20"
    expect summary(report, "Peak link") == "1.0 Mbps of 1.6 Mbps"
    expect report == saved_report("comments_in_words")
  })
}
