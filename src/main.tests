// These tests run the real main on a simulated machine.
import server/scenarios { CommandResult, run_command }

pub const pair = """
  show news 100
  0 ann start news
  10 bob start news
  """

pub fn with_tool(scene: fn()) {
  scenarios.run(main, autostart: false, files: [("pair", pair)], scene)
}

test "the report says what was saved, in all, for each show and with other memory" with scenarios {
  with_tool(() => {
    expect run_command("pair --memory 5M") == CommandResult {
      stdout: """
        Received      100.0 MB (100,000,000 bytes)
        By satellite  55.0 MB (55,000,000 bytes)
        Saved         45.0 MB (45,000,000 bytes), or 45.0%
        Stalls        none
        Peak streams  2 with no limit
        Peak memory   5.0 MB of 5.0 MB

        Show  Received  By satellite    Saved  Share  Stalled
        news  100.0 MB       55.0 MB  45.0 MB  45.0%  0:00:00

        Memory     Saved  Share    Change  Stalled  Peak streams
        0 B          0 B   0.0%  -45.0 MB  0:00:00             2
        5.0 MB   45.0 MB  45.0%  as given  0:00:00             2
        7.5 MB   45.0 MB  45.0%      +0 B  0:00:00             2
        10.0 MB  45.0 MB  45.0%      +0 B  0:00:00             2
        20.0 MB  45.0 MB  45.0%      +0 B  0:00:00             2
        Every gap fits in 5.0 MB (5,000,000 bytes), so more adds nothing.

        """,
    }
  })
}

test "the user can choose the amounts of memory to compare" with scenarios {
  with_tool(() => {
    expect run_command("pair --memory 1M --compare 6M --compare 2M").stdout.contains("""
      Memory    Saved  Share    Change  Stalled  Peak streams
      1.0 MB      0 B   0.0%  as given  0:00:00             2
      2.0 MB      0 B   0.0%      +0 B  0:00:00             2
      5.0 MB  45.0 MB  45.0%  +45.0 MB  0:00:00             2
      6.0 MB  45.0 MB  45.0%  +45.0 MB  0:00:00             2
      """)
  })
}

test "the schedule comes from a file or from standard input, and may be empty" with scenarios {
  with_tool(() => {
    expect run_command("--memory 5M {each("", "-")}", input: pair)
      == run_command("pair --memory 5M")
    expect run_command("--memory 0", input: "").stdout.starts_with("Received      0 B (0 bytes)\n")
  })
}

test "the most memory can be multiplied, even when the unit is one byte" with scenarios {
  with_tool(() => {
    input = "show radio 9 1kbps\nshow news 9"
    report = run_command("--memory {1 << 55} --chunk 16", input: input).stdout
    for size in ["36.0", "54.0", "72.1", "144.1"] { expect report.contains("\n{size} PB ") }
  })
}

test "a mixed catalogue is reported in bytes and Mbps" with scenarios {
  events = """
    show film 60 8Mbps
    show news 40
    show radio 50 128kbps
    0 ann start film
    5 bob start film
    0 cat start news
    3 dan start news
    0 eve start radio
    20 fay start radio
    """

  with_tool(() => {
    expect run_command("--memory 5051999", input: events) == CommandResult {
      stdout: """
        Received      161.6 MB (161,600,000 bytes)
        By satellite  142.6 MB (142,620,000 bytes)
        Saved         19.0 MB (18,980,000 bytes), or 11.7%
        Stalls        none
        Peak streams  5 with no limit
        Peak link     24.2 Mbps with no limit
        Peak memory   1.8 MB of 5.0 MB

        Show   Received  By satellite     Saved  Share  Stalled
        film   120.0 MB      120.0 MB       0 B   0.0%  0:00:00
        news    40.0 MB       21.5 MB   18.5 MB  46.3%  0:00:00
        radio    1.6 MB        1.1 MB  480.0 kB  30.0%  0:00:00

        Memory     Saved  Share    Change  Stalled  Peak streams  Peak link
        0 B          0 B   0.0%  -19.0 MB  0:00:00             6  24.3 Mbps
        5.0 MB   19.0 MB  11.7%  as given  0:00:00             5  24.2 Mbps
        6.8 MB   74.0 MB  45.8%  +55.0 MB  0:00:00             5  24.2 Mbps
        7.6 MB   74.0 MB  45.8%  +55.0 MB  0:00:00             5  24.2 Mbps
        10.1 MB  74.0 MB  45.8%  +55.0 MB  0:00:00             5  24.2 Mbps
        20.2 MB  74.0 MB  45.8%  +55.0 MB  0:00:00             5  24.2 Mbps
        Every gap fits in 6.8 MB (6,820,000 bytes), so more adds nothing.

        """,
    }
  })
}

test "a viewer or a show named link doesn't make a link line" with scenarios {
  events = """
    show link 5
    0 link start link
    """

  with_tool(() => {
    expect run_command("--memory 0", input: events) == CommandResult {
      stdout: """
        Received      2.5 MB (2,500,000 bytes)
        By satellite  2.5 MB (2,500,000 bytes)
        Saved         0 B (0 bytes), or 0.0%
        Stalls        none
        Peak streams  1 with no limit
        Peak memory   0 B of 0 B

        Show  Received  By satellite  Saved  Share  Stalled
        link    2.5 MB        2.5 MB    0 B   0.0%  0:00:00

        Memory  Saved  Share    Change  Stalled  Peak streams
        0 B       0 B   0.0%  as given  0:00:00             1
        Every gap fits in 0 B (0 bytes), so more adds nothing.

        """,
    }
  })
}

test "a comment ends at a bare CR" with scenarios {
  input = "# my ship\rshow film 10\r0 ann start film\r"
  with_tool(() => {
    expect run_command("--memory 0", input: input) == CommandResult {
      stdout: """
        Received      5.0 MB (5,000,000 bytes)
        By satellite  5.0 MB (5,000,000 bytes)
        Saved         0 B (0 bytes), or 0.0%
        Stalls        none
        Peak streams  1 with no limit
        Peak memory   0 B of 0 B

        Show  Received  By satellite  Saved  Share  Stalled
        film    5.0 MB        5.0 MB    0 B   0.0%  0:00:00

        Memory  Saved  Share    Change  Stalled  Peak streams
        0 B       0 B   0.0%  as given  0:00:00             1
        Every gap fits in 0 B (0 bytes), so more adds nothing.

        """,
    }
  })
}
