// Who stalls on a link that's too small, and how their stalls are counted.
import server/scenarios { run_command }
import ../main { pair, with_tool }
import ./figures { cell, report_of, saved_report, summary }

test "stalls are reported in all and for each viewer" with scenarios {
  with_tool(() => {
    output = run_command("pair --memory 5M --streams 1 --viewers").stdout
    expect output.contains("Stalls        2 of 2 viewers, 0:00:19 in all, longest 0:00:01\n")
    expect output.contains("Peak streams  1 of 1\n")
    expect output.ends_with("""
      Viewer  Watched  Stalled  Longest stall
      ann     0:01:40  0:00:10        0:00:01
      bob     0:01:40  0:00:09        0:00:01

      """)
  })
}

test "radio passes a show that's waiting for room on the link" with scenarios {
  events = """
    show film 4 8Mbps
    show match 4 6Mbps
    show radio 6 2Mbps
    0 ann start film
    0 bob start match
    0 cat start radio
    """

  with_tool(() => {
    report = report_of("--memory 0 --link 10Mbps --viewers", events)
    expect summary(report, "Stalls") == "2 of 3 viewers, 0:00:07 in all, longest 0:00:01"
    expect cell(report, "cat", "Stalled") == "0:00:00"
    expect report == saved_report("radio_passes")
  })
}

test "both limits hold at once, and a show that nobody starts may exceed the link" with scenarios {
  events = """
    show film 3 8Mbps
    show news 3 1Mbps
    show radio 3 1Mbps
    show concert 3 25Mbps
    0 ann start film
    0 bob start news
    0 cat start radio
    """

  with_tool(() => {
    report = report_of("--memory 0 --link 0.01Gbps --streams 2 --viewers", events)
    expect summary(report, "Peak streams") == "2 of 2"
    expect summary(report, "Peak link") == "9.0 Mbps of 10.0 Mbps"
    expect cell(report, "concert", "Received") == "0 B"
    expect report == saved_report("both_limits")
  })
}

test "the link also limits shows that have no rate" with scenarios {
  with_tool(() => {
    expect run_command("pair --memory 5M --link 7901kbps").stdout
      .contains("Peak streams  1 with no limit\nPeak link     4.0 Mbps of 8.0 Mbps\n")
    expect run_command("pair --memory 5M --groups --link 4Mbps")
      == run_command("pair --memory 5M --groups --streams 1")

    // As with one stream, Ann has had 15 seconds when she leaves.
    events = "{pair}\n20 ann leave"
    dumped = run_command("--memory 0 --chunk 125 --dump ann --link 1kbps", input: events)
    expect dumped == run_command("--memory 0 --chunk 125 --dump ann --streams 1", input: events)
    expect dumped != run_command("--memory 0 --chunk 125 --dump ann", input: events)
  })
}

test "stalls on different days aren't reported as one" with scenarios {
  events = """
    show film 1:00:00 8Mbps
    link 0 2Mbps
    link 10:00 full
    link 24:00:00 2Mbps
    link 24:10:00 full
    0 ann start film
    9:00 ann leave
    24:00:00 ann start film
    """

  with_tool(() => {
    report = report_of("--memory 0 --viewers", events)
    expect cell(report, "ann", "Stalled") == "0:19:00"
    expect cell(report, "ann", "Longest stall") == "0:10:00"
    expect report == saved_report("stalls_on_two_days")
  })
}

test "a pause ends a stall, and a seek doesn't" with scenarios {
  events = """
    show film 3 8Mbps
    show news 4 8Mbps
    link 0 2Mbps
    link 10 8Mbps
    0 ann start film
    4 ann pause
    8 ann resume
    5 bob start news
    7 bob seek 1
    """

  with_tool(() => {
    report = report_of("--memory 0 --viewers", events)

    // Ann's longest is the four seconds before her pause. Bob's runs from 5 to 11, past his seek.
    expect cell(report, "ann", "Longest stall") == "0:00:04"
    expect cell(report, "bob", "Longest stall") == "0:00:06"
    expect report == saved_report("pause_and_seek")
  })
}
