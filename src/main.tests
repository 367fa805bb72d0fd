// These tests run the real main on a simulated machine.
import server/scenarios { CommandResult, run_command }

pub const pair = """
  show news 100
  0 ann start news
  10 bob start news
  """

pub fn with_tool(scene: fn()) {
  scenarios.run(main, autostart: false, files: [("pair", pair)], scene)
}

test "the report says what was saved, in all, for each show and with other memory" with scenarios {
  with_tool(() => {
    expect run_command("pair --memory 5M") == CommandResult {
      stdout: """
        Received      100.0 MB (100,000,000 bytes)
        By satellite  55.0 MB (55,000,000 bytes)
        Saved         45.0 MB (45,000,000 bytes), or 45.0%
        Stalls        none
        Peak streams  2 with no limit
        Peak memory   5.0 MB of 5.0 MB

        Show  Received  By satellite    Saved  Share  Stalled
        news  100.0 MB       55.0 MB  45.0 MB  45.0%  0:00:00

        Memory     Saved  Share    Change  Stalled  Peak streams
        0 B          0 B   0.0%  -45.0 MB  0:00:00             2
        5.0 MB   45.0 MB  45.0%  as given  0:00:00             2
        7.5 MB   45.0 MB  45.0%      +0 B  0:00:00             2
        10.0 MB  45.0 MB  45.0%      +0 B  0:00:00             2
        20.0 MB  45.0 MB  45.0%      +0 B  0:00:00             2
        Every gap fits in 5.0 MB (5,000,000 bytes), so more adds nothing.

        """,
    }
  })
}

test "the user can choose the amounts of memory to compare" with scenarios {
  with_tool(() => {
    expect run_command("pair --memory 1M --compare 6M --compare 2M").stdout.contains("""
      Memory    Saved  Share    Change  Stalled  Peak streams
      1.0 MB      0 B   0.0%  as given  0:00:00             2
      2.0 MB      0 B   0.0%      +0 B  0:00:00             2
      5.0 MB  45.0 MB  45.0%  +45.0 MB  0:00:00             2
      6.0 MB  45.0 MB  45.0%  +45.0 MB  0:00:00             2
      """)
  })
}

test "memory is counted in whole chunks" with scenarios {
  with_tool(() => {
    expect run_command("pair --chunk 1KiB --memory 10240").stdout
      .contains("(92,160 bytes), or 45.0%")
    expect run_command("pair --chunk 1KiB --memory 10239").stdout.contains("(0 bytes), or 0.0%")
  })
}

test "the schedule comes from a file or from standard input, and may be empty" with scenarios {
  with_tool(() => {
    expect run_command("--memory 5M {each("", "-")}", input: pair)
      == run_command("pair --memory 5M")
    expect run_command("--memory 0", input: "").stdout.starts_with("Received      0 B (0 bytes)\n")
  })
}

test "the most memory can be multiplied, even when the unit is one byte" with scenarios {
  with_tool(() => {
    input = "show radio 9 1kbps\nshow news 9"
    report = run_command("--memory {1 << 55} --chunk 16", input: input).stdout
    for size in ["36.0", "54.0", "72.1", "144.1"] { expect report.contains("\n{size} PB ") }
  })
}

// The film's gap is 4 seconds and 4 MB, and the news's is 10 seconds and 2 MB.
const two_gaps = """
  show film 30 8Mbps
  show news 30 1.6Mbps
  0 ann start film
  0 bob start film 4
  0 cat start news
  0 dan start news 10
  """

test "the smallest gap goes first, or the shortest, and choosing stops at a misfit" with scenarios {
  (options, film, news) = each(
    ("--memory 4M", "[bob] [ann]", "[dan cat]"),
    ("--memory 4M --shortest-first", "[bob ann]", "[dan] [cat]"),
    ("--memory 3M --shortest-first", "[bob] [ann]", "[dan] [cat]"),
  )

  with_tool(() => {
    expect run_command("{options} --groups", input: two_gaps).stdout
      .starts_with("0:00:00  film  {film}\n0:00:00  news  {news}\n")
  })
}

test "a long gap in a light show beats a short one in a film" with scenarios {
  with_tool(() => {
    expect run_command("--memory 4M --compare 0", input: two_gaps) == CommandResult {
      stdout: """
        Received      66.0 MB (66,000,000 bytes)
        By satellite  62.0 MB (62,000,000 bytes)
        Saved         4.0 MB (4,000,000 bytes), or 6.1%
        Stalls        none
        Peak streams  4 with no limit
        Peak link     19.2 Mbps with no limit
        Peak memory   2.0 MB of 4.0 MB

        Show  Received  By satellite   Saved  Share  Stalled
        film   56.0 MB       56.0 MB     0 B   0.0%  0:00:00
        news   10.0 MB        6.0 MB  4.0 MB  40.0%  0:00:00

        Memory    Saved  Share    Change  Stalled  Peak streams  Peak link
        0 B         0 B   0.0%   -4.0 MB  0:00:00             4  19.2 Mbps
        4.0 MB   4.0 MB   6.1%  as given  0:00:00             4  19.2 Mbps
        6.0 MB  30.0 MB  45.5%  +26.0 MB  0:00:00             4  19.2 Mbps
        Every gap fits in 6.0 MB (6,000,000 bytes), so more adds nothing.

        """,
    }
  })
}

test "--shortest-first saves more when only one of those gaps fits" with scenarios {
  with_tool(() => {
    expect run_command("--memory 4M --compare 0 --shortest-first", input: two_gaps)
      == CommandResult {
        stdout: """
          Received      66.0 MB (66,000,000 bytes)
          By satellite  40.0 MB (40,000,000 bytes)
          Saved         26.0 MB (26,000,000 bytes), or 39.4%
          Stalls        none
          Peak streams  4 with no limit
          Peak link     19.2 Mbps with no limit
          Peak memory   4.0 MB of 4.0 MB

          Show  Received  By satellite    Saved  Share  Stalled
          film   56.0 MB       30.0 MB  26.0 MB  46.4%  0:00:00
          news   10.0 MB       10.0 MB      0 B   0.0%  0:00:00

          Memory    Saved  Share    Change  Stalled  Peak streams  Peak link
          0 B         0 B   0.0%  -26.0 MB  0:00:00             4  19.2 Mbps
          4.0 MB  26.0 MB  39.4%  as given  0:00:00             4  19.2 Mbps
          6.0 MB  30.0 MB  45.5%   +4.0 MB  0:00:00             4  19.2 Mbps
          Every gap fits in 6.0 MB (6,000,000 bytes), so more adds nothing.

          """,
      }
  })
}

test "a mixed catalogue is reported in bytes and Mbps" with scenarios {
  events = """
    show film 60 8Mbps
    show news 40
    show radio 50 128kbps
    0 ann start film
    5 bob start film
    0 cat start news
    3 dan start news
    0 eve start radio
    20 fay start radio
    """

  with_tool(() => {
    expect run_command("--memory 5051999", input: events) == CommandResult {
      stdout: """
        Received      161.6 MB (161,600,000 bytes)
        By satellite  142.6 MB (142,620,000 bytes)
        Saved         19.0 MB (18,980,000 bytes), or 11.7%
        Stalls        none
        Peak streams  5 with no limit
        Peak link     24.2 Mbps with no limit
        Peak memory   1.8 MB of 5.0 MB

        Show   Received  By satellite     Saved  Share  Stalled
        film   120.0 MB      120.0 MB       0 B   0.0%  0:00:00
        news    40.0 MB       21.5 MB   18.5 MB  46.3%  0:00:00
        radio    1.6 MB        1.1 MB  480.0 kB  30.0%  0:00:00

        Memory     Saved  Share    Change  Stalled  Peak streams  Peak link
        0 B          0 B   0.0%  -19.0 MB  0:00:00             6  24.3 Mbps
        5.0 MB   19.0 MB  11.7%  as given  0:00:00             5  24.2 Mbps
        6.8 MB   74.0 MB  45.8%  +55.0 MB  0:00:00             5  24.2 Mbps
        7.6 MB   74.0 MB  45.8%  +55.0 MB  0:00:00             5  24.2 Mbps
        10.1 MB  74.0 MB  45.8%  +55.0 MB  0:00:00             5  24.2 Mbps
        20.2 MB  74.0 MB  45.8%  +55.0 MB  0:00:00             5  24.2 Mbps
        Every gap fits in 6.8 MB (6,820,000 bytes), so more adds nothing.

        """,
    }
  })
}

test "a film's gap that loses to radio keeps whole chunks of its chain" with scenarios {
  events = """
    show film 20 8Mbps
    show radio 10 800kbps
    0 ann start film
    4 bob start film
    10 cat start radio
    12 dan start radio
    """

  with_tool(() => {
    expect run_command("--memory 4M --compare 4200k", input: events) == CommandResult {
      stdout: """
        Received      42.0 MB (42,000,000 bytes)
        By satellite  33.2 MB (33,200,000 bytes)
        Saved         8.8 MB (8,800,000 bytes), or 21.0%
        Stalls        none
        Peak streams  3 with no limit
        Peak link     16.8 Mbps with no limit
        Peak memory   4.0 MB of 4.0 MB

        Show   Received  By satellite     Saved  Share  Stalled
        film    40.0 MB       32.0 MB    8.0 MB  20.0%  0:00:00
        radio    2.0 MB        1.2 MB  800.0 kB  40.0%  0:00:00

        Memory    Saved  Share    Change  Stalled  Peak streams  Peak link
        4.0 MB   8.8 MB  21.0%  as given  0:00:00             3  16.8 Mbps
        4.2 MB  16.8 MB  40.0%   +8.0 MB  0:00:00             3  16.0 Mbps
        Every gap fits in 4.2 MB (4,200,000 bytes), so more adds nothing.

        """,
    }
  })
}

test "a viewer or a show named link doesn't make a link line" with scenarios {
  events = """
    show link 5
    0 link start link
    """

  with_tool(() => {
    expect run_command("--memory 0", input: events) == CommandResult {
      stdout: """
        Received      2.5 MB (2,500,000 bytes)
        By satellite  2.5 MB (2,500,000 bytes)
        Saved         0 B (0 bytes), or 0.0%
        Stalls        none
        Peak streams  1 with no limit
        Peak memory   0 B of 0 B

        Show  Received  By satellite  Saved  Share  Stalled
        link    2.5 MB        2.5 MB    0 B   0.0%  0:00:00

        Memory  Saved  Share    Change  Stalled  Peak streams
        0 B       0 B   0.0%  as given  0:00:00             1
        Every gap fits in 0 B (0 bytes), so more adds nothing.

        """,
    }
  })
}

const film_and_news = """
  show film 1:00:00
  show news 2:00:00
  0 ann start film
  1:00 bob start film
  11:00 cat start film
  0 dan start news
  10:00 eve start news
  """

test "a last chunk that's played from memory isn't kept for another group" with scenarios {
  with_tool(() => {
    expect run_command("--memory 300M --compare 0", input: film_and_news) == CommandResult {
      stdout: """
        Received      12.6 GB (12,600,000,000 bytes)
        By satellite  9.1 GB (9,059,500,000 bytes)
        Saved         3.5 GB (3,540,500,000 bytes), or 28.1%
        Stalls        none
        Peak streams  4 with no limit
        Peak memory   300.0 MB of 300.0 MB

        Show  Received  By satellite   Saved  Share  Stalled
        film    5.4 GB        3.6 GB  1.8 GB  32.8%  0:00:00
        news    7.2 GB        5.4 GB  1.8 GB  24.6%  0:00:00

        Memory     Saved  Share    Change  Stalled  Peak streams
        0 B          0 B   0.0%   -3.5 GB  0:00:00             5
        300.0 MB  3.5 GB  28.1%  as given  0:00:00             4
        630.0 MB  6.6 GB  52.1%   +3.0 GB  0:00:00             4
        Every gap fits in 630.0 MB (630,000,000 bytes), so more adds nothing.

        """,
    }
  })
}

test "a group's memory goes to the next gap as its last viewer finishes" with scenarios {
  with_tool(() => {
    expect run_command("--memory 300M --groups", input: film_and_news).stdout.lines() == [
      "0:00:00  film  [ann]",
      "0:00:00  news  [dan]",
      "0:01:00  film  [ann bob]",
      "0:10:00  news  [dan] [eve]",
      "0:11:00  film  [ann bob] [cat]",
      "0:59:59  film  [bob] [cat]",
      "1:00:59  film  [cat]",
      "1:00:59  news  [dan eve]",
      "1:10:59  film  nobody",
      "1:59:59  news  [eve]",
      "2:09:59  news  nobody",
    ]
  })
}

test "a comment ends at a bare CR" with scenarios {
  input = "# my ship\rshow film 10\r0 ann start film\r"
  with_tool(() => {
    expect run_command("--memory 0", input: input) == CommandResult {
      stdout: """
        Received      5.0 MB (5,000,000 bytes)
        By satellite  5.0 MB (5,000,000 bytes)
        Saved         0 B (0 bytes), or 0.0%
        Stalls        none
        Peak streams  1 with no limit
        Peak memory   0 B of 0 B

        Show  Received  By satellite  Saved  Share  Stalled
        film    5.0 MB        5.0 MB    0 B   0.0%  0:00:00

        Memory  Saved  Share    Change  Stalled  Peak streams
        0 B       0 B   0.0%  as given  0:00:00             1
        Every gap fits in 0 B (0 bytes), so more adds nothing.

        """,
    }
  })
}
