// The runs that are refused, in the order in which NOTES.md gives the errors.
import server/scenarios { CommandResult, run_command }
import ../main { pair, with_tool }
import ./figures { report_of, saved_report, summary }

fn refused(message: Str) -> CommandResult {
  CommandResult { exit_code: 2, stderr: "shipstream: {message}\n" }
}

test "a wrong option is refused by name" with scenarios {
  with_tool(() => {
    (arguments, name) = each(
      ("", "--memory"),
      ("--memory lots", "--memory"),
      ("--memory 100P", "--memory"),
      ("--memory 1M --streams 0", "--streams"),
      ("--memory 1M --link 10", "--link"),
      ("--memory 1M --link 4000.5kbps", "--link"),
      ("--memory 1M --chunk 15", "--chunk"),
      ("--memory 1M --groups --dump ann", "--groups"),
      ("--memory 1M --groups --viewers", "--groups"),
      ("--memory 1M --dump ann --compare 2M", "--dump"),
      ("--memory 1M --dump zoe", "no viewer zoe"),
    )

    result = run_command("pair {arguments}")
    expect result.exit_code == 2 and result.stdout == "" and result.stderr.lines()[0].contains(name)
  })
}

test "a schedule that can't be read is refused" with scenarios {
  with_tool(() => {
    expect run_command("x --memory 0") == refused("\"x\": no such file or folder")
    expect run_command("--memory 0", input: "\n0 ann pause")
      == refused("line 2: the viewer isn't watching a show at this time")
  })
}

test "an event is judged at its time, and not where its line is" with scenarios {
  events = "show film 20\n0 ann start film\n9 ann seek 3\n5 ann leave\n"
  with_tool(() => {
    expect run_command("--memory 1M", input: events)
      == refused("line 3: the viewer isn't watching a show at this time")
  })
}

test "a rate that isn't whole kbps is refused with its line" with scenarios {
  events = "show film 10 1.5Mbps\nshow radio 10 1.5kbps\n0 ann start film\n"
  with_tool(() => {
    expect run_command("--memory 1G", input: events) == refused(
      "line 2: expected a whole number of kbps from 1kbps to 1000Gbps, such as 128kbps or 1.5Mbps"
    )
  })
}

test "a malformed link line is refused with its line" with scenarios {
  (line, message) = each(
    (
      "link 5 0Mbps",
      "expected a whole number of kbps from 1kbps to 1000Gbps, such as 128kbps or 1.5Mbps",
    ),
    ("link 5", "expected link TIME RATE or link TIME full"),
  )

  with_tool(() => {
    expect run_command("--memory 0", input: "show film 20\n0 ann start film\n{line}\nlink 8 full\n")
      == refused("line 3: {message}")
  })
}

test "LF, CRLF and a bare CR each count as one line in an error" with scenarios {
  input = "# my ship\rshow film 10\r\n\r0 ann start film # first\n5 ann start nothing\r"
  with_tool(() => {
    expect run_command("--memory 0", input: input)
      == refused("line 5: no show with this name is declared above")
  })
}

test "shows whose gaps could outgrow the trial with unlimited memory are refused" with scenarios {
  events = """
    show news 72057594037927936
    show film 72057594037927936
    0 ann start news 72057594037927930
    0 bob start news
    0 cat start film 72057594037927930
    0 dan start film
    9 bob leave
    9 dan leave
    """

  with_tool(() => {
    expect run_command("--memory 0", input: events)
      == refused("line 2: the shows last more than two billion years in all")
  })
}

fn too_large_to_dump(show: Str) -> CommandResult {
  refused("the show {show} has chunks of over 1,000,000,000 bytes, which is too large for --dump")
}

test "a dump of a huge chunk is refused" with scenarios {
  input = "show film 10\n0 ann start film\n"
  with_tool(() => {
    expect run_command("--memory 0 --chunk 1000T --dump ann", input: input)
      == too_large_to_dump("film")
  })
}

// Ann starts the opera before the concert, though its line comes later, and never plays it.
const huge_shows = """
  show concert 9 1000Gbps
  show opera 9 8000001kbps
  show radio 9 1kbps
  0 bob start concert
  0 ann start radio
  6 ann start concert
  3 ann start opera 9
  0 cat start radio
  """

test "a dump's refusal names the first show over the limit that its viewer starts" with scenarios {
  (options, weather) = each(("", ""), ("--link 1Gbps", ""), ("", "link 5 1kbps"))
  with_tool(() => {
    expect run_command("--memory 0 --dump ann {options}", input: "{huge_shows}\n{weather}")
      == too_large_to_dump("opera")
  })
}

test "the dump's limit isn't on other viewers' shows, the report or the groups" with scenarios {
  with_tool(() => {
    result = run_command("--memory 0 {each("--dump cat", "--groups", "")}", input: huge_shows)
    expect result.exit_code == 0 and result.stdout != ""
  })
}

test "starting a show that exceeds the link is refused before any output" with scenarios {
  events = "show news 10 2Mbps\nshow concert 10 25Mbps\n0 ann start news\n5 bob start concert\n"
  with_tool(() => {
    expect run_command(
      "--memory 1G --link 10Mbps {each("", "--groups", "--dump ann")}",
      input: events,
    ) == refused("the show concert has a higher rate than --link")
  })
}

test "a show that exceeds --link is refused, whatever the link lines allow" with scenarios {
  with_tool(() => {
    expect run_command("--memory 0 --link 3Mbps", input: "{pair}\nlink 0 {each("1Gbps", "full")}")
      == refused("the show news has a higher rate than --link")
  })
}

test "a show that has no rate is refused if --chunk exceeds the link" with scenarios {
  with_tool(() => {
    expect run_command("pair --memory 5M --link 3999kbps")
      == refused("the show news has a higher rate than --link")
  })
}

const lasting_fade = """
  show radio 60 128kbps
  show film 20 8Mbps
  link 5 2Mbps
  link 2 full
  0 bob start radio
  0 ann start film
  """

test "a run in which someone would stall for ever is refused before any output" with scenarios {
  options = each("", "--groups", "--dump ann", "--dump bob", "--link 9Mbps --streams 1")
  with_tool(() => {
    expect run_command("--memory 1G {options}", input: lasting_fade)
      == refused("line 3: the link never recovers enough for film, so ann would stall for ever")
  })
}

test "a fade that never ends is allowed if nobody is left waiting" with scenarios {
  (line, stalls) = each(
    ("90 ann leave", "1 of 2 viewers, 0:01:25 in all, longest 0:01:25"),
    ("90 ann pause", "1 of 2 viewers, 0:01:25 in all, longest 0:01:25"),
    ("90 ann start radio", "1 of 2 viewers, 0:01:25 in all, longest 0:01:25"),
    ("link 90 8Mbps", "1 of 2 viewers, 0:01:25 in all, longest 0:01:25"),
    ("0 ann seek 15", "none"),
  )

  with_tool(() => {
    input = "{lasting_fade}\n{line}"
    expect run_command("--memory 0", input: input).stdout.contains("Stalls        {stalls}\n")
    expect run_command("--memory 0 --groups", input: input).exit_code == 0
  })
}

test "a viewer can finish from memory in such a fade, but not in a trial with none" with scenarios {
  events = "show film 10 8Mbps\n0 ann start film\n4 bob start film\nlink 10 1Mbps"
  with_tool(() => {
    expect run_command("--memory 4M --compare 8M", input: events).stdout
      .contains("Stalls        none\n")
    expect run_command("--memory 4M --groups", input: events).stdout
      .ends_with("0:00:13  film  nobody\n")
    expect run_command("--memory 4M", input: events) == refused(
      "line 4: the link never recovers enough for film, so bob would stall for ever "
        + "in the trial with 0 B of memory"
    )
  })
}

test "comparing just the given memory gets round a trial's refusal" with scenarios {
  events = "show film 1:00 8Mbps\n0 ann start film\n5 bob start film\nlink 1:00 2Mbps\n"
  with_tool(() => {
    expect run_command("--memory 5M", input: events) == refused(
      "line 4: the link never recovers enough for film, so bob would stall for ever "
        + "in the trial with 0 B of memory"
    )

    report = report_of("--memory 5M --compare 5M", events)
    expect summary(report, "Stalls") == "none"
    expect report == saved_report("fade_outlasted")
  })
}

test "of several errors, only the first in NOTES.md's order is given" with scenarios {
  events = "show opera 9 9Gbps\n0 ann start opera\nlink 2 1kbps\n"
  (options, last_line, expected) = each(
    (
      "--dump ann --link 1Gbps",
      "link 5",
      refused("line 4: expected link TIME RATE or link TIME full"),
    ),
    ("--dump ann --link 1Gbps", "", too_large_to_dump("opera")),
    ("--dump zoe --link 1Gbps", "", refused("the show opera has a higher rate than --link")),
    (
      "--dump zoe",
      "",
      refused("line 3: the link never recovers enough for opera, so ann would stall for ever"),
    ),
    ("--dump zoe", "link 5 full", refused("the schedule has no viewer zoe")),
  )

  with_tool(() => {
    expect run_command("--memory 0 {options}", input: events + last_line) == expected
  })
}
