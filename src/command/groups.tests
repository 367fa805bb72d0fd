// What --groups prints.
import server/scenarios { CommandResult, run_command }
import ../main { with_tool }

test "groups split and join as people pause, seek and leave" with scenarios {
  events = """
    show news 10:00
    0:00 ann start news
    0:10 bob start news
    0:20 cat start news
    1:00 cat pause
    1:30 cat resume
    2:00 cat seek 1:55
    3:00 ann leave
    """

  with_tool(() => {
    expect run_command("--memory 15M --groups", input: events).stdout.lines() == [
      "0:00:00  news  [ann]",
      "0:00:10  news  [ann bob]",
      "0:00:20  news  [ann bob cat]",
      "0:01:00  news  [ann bob cat(paused)]",
      "0:01:10  news  [ann bob] [cat(paused)]",
      "0:01:30  news  [ann bob] [cat]",
      "0:02:00  news  [ann cat bob]",
      "0:03:00  news  [cat bob]",
      "0:10:04  news  [bob]",
      "0:10:09  news  nobody",
    ]
  })
}

test "stalls on a full link delay the groups" with scenarios {
  with_tool(() => {
    // Ann stalls for 10 seconds and bob for 9, so they finish that much later than 1:39 and 1:49.
    expect run_command("pair --memory 5M --groups --streams 1").stdout.lines() == [
      "0:00:00  news  [ann]",
      "0:00:10  news  [ann bob]",
      "0:01:49  news  [bob]",
      "0:01:58  news  nobody",
    ]
  })
}

test "a fade delays the groups" with scenarios {
  events = "show film 20 8Mbps\n0 ann start film\n6 bob start film\nlink 4 1Mbps\nlink 8 full\n"
  with_tool(() => {
    expect run_command("--memory 0 --groups", input: events) == CommandResult {
      stdout: """
        0:00:00  film  [ann]
        0:00:06  film  [ann] [bob]
        0:00:23  film  [bob]
        0:00:27  film  nobody

        """,
    }
  })
}

test "groups are followed past the latest time that a schedule can name" with scenarios {
  events = "show news 100\n72057594037927936 ann start news"
  with_tool(() => {
    expect run_command("--memory 0 --groups", input: events) == CommandResult {
      stdout: "20015998343868:52:16  news  [ann]\n20015998343868:53:55  news  nobody\n",
    }
  })
}

test "a viewer who switches shows changes groups, and can seek back from the end" with scenarios {
  events = """
    show news 2:00
    show film 30
    0 ann start news
    5 bob start news
    12 cat start news
    20 cat pause
    40 cat resume
    50 cat seek 48
    1:00 ann start film
    1:10 bob leave
    1:40 ann seek 25
    """

  with_tool(() => {
    expect run_command("--memory 10M --groups", input: events) == CommandResult {
      stdout: """
        0:00:00  news  [ann]
        0:00:05  news  [ann bob]
        0:00:12  news  [ann bob cat]
        0:00:20  news  [ann bob cat(paused)]
        0:00:28  news  [ann bob] [cat(paused)]
        0:00:40  news  [ann bob] [cat]
        0:00:50  news  [ann cat bob]
        0:01:00  news  [cat bob]
        0:01:00  film  [ann]
        0:01:10  news  [cat]
        0:01:29  film  nobody
        0:01:40  film  [ann]
        0:01:44  film  nobody
        0:02:01  news  nobody

        """,
    }
  })
}
