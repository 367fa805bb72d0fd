// Which gaps get the memory, and when it's released.
import server/scenarios { run_command }
import ../main { with_tool }
import ./figures { cell, report_of, saved_report, summary }

test "memory is counted in whole chunks" with scenarios {
  with_tool(() => {
    expect run_command("pair --chunk 1KiB --memory 10240").stdout
      .contains("(92,160 bytes), or 45.0%")
    expect run_command("pair --chunk 1KiB --memory 10239").stdout.contains("(0 bytes), or 0.0%")
  })
}

// The film's gap is 4 seconds and 4 MB, and the news's is 10 seconds and 2 MB.
const two_gaps = """
  show film 30 8Mbps
  show news 30 1.6Mbps
  0 ann start film
  0 bob start film 4
  0 cat start news
  0 dan start news 10
  """

test "the smallest gap goes first, or the shortest, and choosing stops at a misfit" with scenarios {
  (options, film, news) = each(
    ("--memory 4M", "[bob] [ann]", "[dan cat]"),
    ("--memory 4M --shortest-first", "[bob ann]", "[dan] [cat]"),
    ("--memory 3M --shortest-first", "[bob] [ann]", "[dan] [cat]"),
  )

  with_tool(() => {
    expect run_command("{options} --groups", input: two_gaps).stdout
      .starts_with("0:00:00  film  {film}\n0:00:00  news  {news}\n")
  })
}

test "a long gap in a light show beats a short one in a film" with scenarios {
  with_tool(() => {
    report = report_of("--memory 4M --compare 0", two_gaps)
    expect cell(report, "film", "Saved") == "0 B"
    expect cell(report, "news", "Saved") == "4.0 MB"
    expect report == saved_report("smallest_first")
  })
}

test "--shortest-first saves more when only one of those gaps fits" with scenarios {
  with_tool(() => {
    report = report_of("--memory 4M --compare 0 --shortest-first", two_gaps)
    expect cell(report, "film", "Saved") == "26.0 MB"
    expect cell(report, "news", "Saved") == "0 B"
    expect report == saved_report("shortest_first")
  })
}

test "a film's gap that loses to radio keeps whole chunks of its chain" with scenarios {
  events = """
    show film 20 8Mbps
    show radio 10 800kbps
    0 ann start film
    4 bob start film
    10 cat start radio
    12 dan start radio
    """

  with_tool(() => {
    report = report_of("--memory 4M --compare 4200k", events)

    // With all of his chain, Bob would save 16 chunks of the film.
    expect cell(report, "film", "Saved") == "8.0 MB"
    expect summary(report, "Peak memory") == "4.0 MB of 4.0 MB"
    expect report == saved_report("part_of_a_chain")
  })
}

const film_and_news = """
  show film 1:00:00
  show news 2:00:00
  0 ann start film
  1:00 bob start film
  11:00 cat start film
  0 dan start news
  10:00 eve start news
  """

test "a last chunk that's played from memory isn't kept for another group" with scenarios {
  with_tool(() => {
    report = report_of("--memory 300M --compare 0", film_and_news)

    // If it were kept for Cat, Eve's gap wouldn't fit for another ten minutes.
    expect summary(report, "Saved") == "3.5 GB (3,540,500,000 bytes), or 28.1%"
    expect report == saved_report("last_chunk")
  })
}

test "a group's memory goes to the next gap as its last viewer finishes" with scenarios {
  with_tool(() => {
    expect run_command("--memory 300M --groups", input: film_and_news).stdout.lines() == [
      "0:00:00  film  [ann]",
      "0:00:00  news  [dan]",
      "0:01:00  film  [ann bob]",
      "0:10:00  news  [dan] [eve]",
      "0:11:00  film  [ann bob] [cat]",
      "0:59:59  film  [bob] [cat]",
      "1:00:59  film  [cat]",
      "1:00:59  news  [dan eve]",
      "1:10:59  film  nobody",
      "1:59:59  news  [eve]",
      "2:09:59  news  nobody",
    ]
  })
}

test "the last chunk isn't kept for a follower who seeks far back as it's played" with scenarios {
  events = "show film 40\n0 ann start film\n3 bob start film\n39 bob seek 10\n"
  with_tool(() => {
    report = report_of("--memory 2M --compare 0", events)

    // Bob has had 33 chunks from memory, and later gets the three that were kept before the last.
    expect cell(report, "film", "Saved") == "18.0 MB"
    expect report == saved_report("seek_back")
  })
}
