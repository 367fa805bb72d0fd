// These tests run the real main on a simulated machine.
import server/scenarios { CommandResult, run_command }

const pair = """
  show news 100
  0 ann start news
  10 bob start news
  """

fn with_tool(scene: fn()) {
  scenarios.run(main, autostart: false, files: [("pair", pair)], scene)
}

fn refused(message: Str) -> CommandResult {
  CommandResult { exit_code: 2, stderr: "shipstream: {message}\n" }
}

test "the schedule comes from a file or from standard input" with scenarios {
  with_tool(() => {
    expect run_command("pair") == CommandResult { stdout: "2 viewers\n" }
    expect run_command(each("", "-"), input: pair) == run_command("pair")
  })
}

test "a schedule that can't be read is refused" with scenarios {
  with_tool(() => {
    expect run_command("x") == refused("\"x\": no such file or folder")
    expect run_command("", input: "\n0 ann pause")
      == refused("line 2: the viewer isn't watching a show at this time")
  })
}
