// What link lines do to the viewers. A fade that never ends is tested in refusals.tests.
import server/scenarios { run_command }
import ../main { pair, with_tool }
import ./figures { cell, report_of, saved_report, summary }

test "a film waits for the link to recover while the radio goes on" with scenarios {
  events = """
    show film 20 8Mbps
    show radio 20 128kbps
    0 ann start film
    0 bob start radio
    link 5 2Mbps
    link 12 full
    """

  with_tool(() => {
    report = report_of("--memory 0 --viewers", events)
    expect cell(report, "ann", "Stalled") == "0:00:07"
    expect cell(report, "bob", "Stalled") == "0:00:00"
    expect report == saved_report("film_waits")
  })
}

test "chunks that are in memory still play in a fade" with scenarios {
  events = """
    show film 30 8Mbps
    0 ann start film
    4 bob start film
    link 10 1Mbps
    link 16 full
    """

  with_tool(() => {
    report = report_of("--memory 4M --compare 0 --viewers", events)

    // The fade lasts six seconds, and Bob has four chunks to play.
    expect cell(report, "ann", "Stalled") == "0:00:06"
    expect cell(report, "bob", "Stalled") == "0:00:02"
    expect report == saved_report("fade_from_memory")
  })
}

test "each second carries the lesser of --link and the line's rate" with scenarios {
  events = """
    show a 10
    show b 10
    show c 10
    link 0 1Gbps
    link 3 4Mbps
    link 6 full
    0 ann start a
    0 bob start b
    0 cy start c
    """

  with_tool(() => {
    report = report_of("--memory 0 --link 8Mbps --viewers", events)

    // Two chunks cross in most seconds, and only one in each of the three at 4Mbps.
    expect summary(report, "Peak link") == "8.0 Mbps of 8.0 Mbps"
    expect cell(report, "ann", "Longest stall") == "0:00:02"
    expect report == saved_report("lesser_rate")
  })
}

test "link lines can be in any order, and take effect while nobody is watching" with scenarios {
  events = """
    link 1:00:04 8Mbps
    link 30:00 1kbps
    show a 6
    show b 6
    link 30:00 4Mbps  # this one holds
    0 ann start a
    1:00:00 ann start a
    1:00:00 bob start b
    """

  with_tool(() => {
    report = report_of("--memory 0 --viewers", events)

    // They take turns for the four seconds at 4Mbps.
    expect summary(report, "Stalls") == "2 of 2 viewers, 0:00:04 in all, longest 0:00:01"
    expect report == saved_report("link_lines_out_of_order")
  })
}

test "--streams applies as well as the link lines" with scenarios {
  events = """
    show film 6 8Mbps
    show radio 6 128kbps
    0 ann start film
    0 bob start radio
    link 2 1Mbps
    link 5 50Mbps
    """

  with_tool(() => {
    report = report_of("--memory 0 --streams 1 --viewers", events)

    // Bob's radio always fits, so he stalls only for want of a stream.
    expect cell(report, "bob", "Stalled") == "0:00:03"
    expect cell(report, "ann", "Longest stall") == "0:00:04"
    expect report == saved_report("streams_in_a_fade")
  })
}

test "a line that limits nothing still gets the peak link" with scenarios {
  with_tool(() => {
    report = run_command("--memory 0", input: "{pair}\nlink {each("0 full", "999 1kbps")}").stdout
    expect report.contains("Stalls        none\n")
    expect report.contains("Peak link     8.0 Mbps as scheduled\n")
    expect report.contains("Peak streams  Peak link\n")
  })
}

test "a fade can last until the latest time that a schedule can name" with scenarios {
  crowd = List.filled_by(200, id => "0 v{id} start news").join("\n")
  events = "show news 100\n{crowd}\nlink 0 1kbps\nlink 72057594037927936 full"
  with_tool(() => {
    expect run_command("--memory 0", input: events).stdout
      .contains("200 of 200 viewers, 4003199668773774:13:20 in all, longest 20015998343868:52:16\n")
  })
}
