// The report's layout, and the amounts of memory that it tries.
import server/scenarios { CommandResult, run_command }
import ../main { with_tool }
import ./figures { cell, report_of, saved_report, summary }

test "the report says what was saved, in all, for each show and with other memory" with scenarios {
  with_tool(() => {
    expect run_command("pair --memory 5M") == CommandResult {
      stdout: """
        Received      100.0 MB (100,000,000 bytes)
        By satellite  55.0 MB (55,000,000 bytes)
        Saved         45.0 MB (45,000,000 bytes), or 45.0%
        Stalls        none
        Peak streams  2 with no limit
        Peak memory   5.0 MB of 5.0 MB

        Show  Received  By satellite    Saved  Share  Stalled
        news  100.0 MB       55.0 MB  45.0 MB  45.0%  0:00:00

        Memory     Saved  Share    Change  Stalled  Peak streams
        0 B          0 B   0.0%  -45.0 MB  0:00:00             2
        5.0 MB   45.0 MB  45.0%  as given  0:00:00             2
        7.5 MB   45.0 MB  45.0%      +0 B  0:00:00             2
        10.0 MB  45.0 MB  45.0%      +0 B  0:00:00             2
        20.0 MB  45.0 MB  45.0%      +0 B  0:00:00             2
        Every gap fits in 5.0 MB (5,000,000 bytes), so more adds nothing.

        """,
    }
  })
}

test "a mixed catalogue is reported in bytes and Mbps" with scenarios {
  events = """
    show film 60 8Mbps
    show news 40
    show radio 50 128kbps
    0 ann start film
    5 bob start film
    0 cat start news
    3 dan start news
    0 eve start radio
    20 fay start radio
    """

  with_tool(() => {
    report = report_of("--memory 5051999", events)
    expect cell(report, "film", "Received") == "120.0 MB"
    expect cell(report, "news", "Received") == "40.0 MB"
    expect cell(report, "radio", "Received") == "1.6 MB"
    expect summary(report, "Peak link") == "24.2 Mbps with no limit"
    expect report == saved_report("mixed_catalogue")
  })
}

test "the user can choose the amounts of memory to compare" with scenarios {
  with_tool(() => {
    expect run_command("pair --memory 1M --compare 6M --compare 2M").stdout.contains("""
      Memory    Saved  Share    Change  Stalled  Peak streams
      1.0 MB      0 B   0.0%  as given  0:00:00             2
      2.0 MB      0 B   0.0%      +0 B  0:00:00             2
      5.0 MB  45.0 MB  45.0%  +45.0 MB  0:00:00             2
      6.0 MB  45.0 MB  45.0%  +45.0 MB  0:00:00             2
      """)
  })
}

test "the most memory can be multiplied, even when the unit is one byte" with scenarios {
  with_tool(() => {
    input = "show radio 9 1kbps\nshow news 9"
    report = run_command("--memory {1 << 55} --chunk 16", input: input).stdout
    for size in ["36.0", "54.0", "72.1", "144.1"] { expect report.contains("\n{size} PB ") }
  })
}
