// What --dump writes. Its limit is tested in refusals.tests.
import server/scenarios { CommandResult, run_command }
import ../content
import ../main { pair, with_tool }

test "a dump has each show's chunks as --chunk of that size would give them" with scenarios {
  // Nobody could store a chunk of the concert, and Ann doesn't need one.
  mixed = """
    show radio 9 1kbps
    show film 9 8kbps
    show news 9
    show concert 9 1000Gbps
    0 ann start radio
    2 ann start film
    5 ann start news 8
    0 bob start film
    0 cat start concert
    """

  var expected = List<u8>()
  for (show, from, to, size) in [(0, 0, 2, 125), (1, 0, 3, 1000), (2, 8, 9, 21)] {
    for position in from..to {
      var chunk = List.filled(size, u8(0))
      content.fill(edit chunk, show, position)
      expected.append(chunk)
    }
  }

  with_tool(() => {
    result = run_command("--memory {each("0", "2k")} --chunk 21 --dump ann", input: mixed)

    // The output is read as text here. test/bytes.py checks the bytes that aren't.
    expect result == CommandResult { stdout: expected.utf8_lossy() }
  })
}

test "a viewer who stalls has received less when they leave" with scenarios {
  events = "{pair}\n20 ann leave"
  (streams, seconds) = each((2, 20), (1, 15))
  with_tool(() => {
    output = run_command("--memory 0 --chunk 16 --dump ann --streams {streams}", input: events)
    expect output.stdout.size == 16 * seconds
  })
}

test "a viewer who leaves in a fade has received what was fetched before it" with scenarios {
  events = "show film 20 2kbps\n0 ann start film\n2 bob start film\n9 ann leave\n9 bob leave\n"
  with_tool(() => {
    // Bob plays from memory until he reaches Ann, so they both get the first five chunks.
    options = "--memory 500 --dump {each("ann", "bob")}"
    expect run_command(options, input: "{events}link 5 1kbps")
      == run_command(options, input: events.replace("film 20", "film 5"))
  })
}

test "a dump follows its viewer through a seek and a change of show" with scenarios {
  events = """
    show news 9
    show film 9
    0 ann start film
    1 bob start film
    3 bob seek 7
    4 bob start news 8
    """

  var expected = List<u8>()
  for (show, position) in [(1, 0), (1, 1), (1, 7), (0, 8)] {
    expected.put_le64(u64(show))
    expected.put_le64(u64(position))
  }

  with_tool(() => {
    expect run_command("--memory 32 --chunk 16 --dump bob", input: events)
      == CommandResult { stdout: expected.utf8_lossy() }
  })
}
