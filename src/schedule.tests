const sample = """
  # Lines needn't be in order of time.
  show news 30:00
  1:00 ann start news  # from the top
  1:01:00 ann leave
  0 bob start news 5:00
  60 bob pause
  70 bob seek 30:00
  80 bob resume
  link 1:15 2Mbps
  link 90 full
  """

test "events are sorted by time, and ties keep the order of their lines" {
  schedule = parse(sample)
  expect schedule.shows == [Show { name: "news", length: 1800, chunk_bytes: 500_000 }]
  expect schedule.viewers == ["ann", "bob"]
  expect schedule.events == [
    Event { time: 0, viewer: 1, action: :start(0, 300), line: 5 },
    Event { time: 60, viewer: 0, action: :start(0, 0), line: 3 },
    Event { time: 60, viewer: 1, action: :pause, line: 6 },
    Event { time: 70, viewer: 1, action: :seek(1800), line: 7 },
    Event { time: 80, viewer: 1, action: :resume, line: 8 },
    Event { time: 3660, viewer: 0, action: :leave, line: 4 },
  ]
}

test "a file that was saved on Windows reads the same" {
  expect parse(concat([byte_order_mark, sample.replace("\n", "\r\n")])) == parse(sample)
}

table LineEnd | bytes: Str {
  lf          | "\n"
  crlf        | "\r\n"
  cr          | "\r"
}

// Events and link lines keep their line numbers, so those are compared too.
test "any mix of line ends reads as LFs do" (endings: List<(LineEnd, LineEnd?)>) {
  var mixed = "", plain = ""
  for index, line in sample.lines() {
    (end, blank_end) = endings.get(index) else (:cr, none)
    mixed.add("{line}{end.bytes}")
    plain.add("{line}\n")

    // A blank line can't end in LF after a CR, since the two would be one CRLF.
    if blank_end is some(other) and (end, other) != (:cr, :lf) {
      mixed.add(other.bytes)
      plain.add("\n")
    }
  }

  expect parse(mixed) == parse(plain)
}

fn mistake_in(text: [u8]) -> Mistake? {
  _ = parse(text) catch mistake { return mistake }
  none
}

test "each mistake is reported with its line" {
  cases: List<(Str, Problem)> = [
    ("show film", :bad_show),
    ("show film 0", :empty_show),
    ("show news 5", :repeated_show),
    ("show film soon", :bad_time),
    ("show film 5 1.5kbps", :bad_rate),
    ("show film 5 8 Mbps", :bad_show),
    ("show film 576461 1000Gbps", :too_large),
    ("link", :bad_link),
    ("link 5", :bad_link),
    ("link 5 2 Mbps", :bad_link),
    ("link 5 full now", :bad_link),
    ("link soon full", :bad_time),
    ("link 2Mbps 5", :bad_time),
    ("link 5 0Mbps", :bad_rate),
    ("link 5 Full", :bad_rate),
    ("5 ann", :bad_event),
    ("5 ann dance", :bad_event),
    ("5 ann pause now", :bad_event),
    ("5 ann start film", :unknown_show),
    ("5 ann start news 11", :past_the_end),
    ("5 ann seek 11", :past_the_end),
    ("5 bob pause", :not_watching),
    ("0 ann pause", :not_watching),
    ("9 ann resume", :not_watching),
  ]

  for (line, problem) in cases {
    text = "show news 10\n1 ann start news\n8 ann leave\n{line}"
    expect mistake_in(text) == Mistake { line: 4, problem }
  }

  expect parse([0xff]) fails Mistake { line: 1, problem: :not_utf8 }
}

test "a show's chunks are a second of its rate, and the unit divides them all" {
  mixed = parse("show film 60 8Mbps\nshow news 40\nshow radio 50 128kbps")
  expect mixed.shows.map(show => show.chunk_bytes) == [1_000_000, 500_000, 16_000]
  expect mixed.has_rates and mixed.unit_bytes == 4000 and mixed.weight(2) == 4

  // The size for shows with no rate only matters if there's such a show, or no show at all.
  expect parse("show film 60 8Mbps", 1001).unit_bytes == 1_000_000
  expect parse("show film 60 8Mbps\nshow news 40", 1001).unit_bytes == 1
  plain = parse(each("", "show news 40"), 1001)
  expect not plain.has_rates and plain.unit_bytes == 1001
}

test "a link line holds until the next by time, and the later of two at one time holds" {
  schedule = parse("link 9 full\nlink 5 1kbps\nlink 1:00 3kbps\nlink 5 2kbps\nlink 2 4kbps")
  bytes = [0, 1, 2, 4, 5, 8, 9, 59, 60, 1 << 57].map(time => {
    schedule.link_rate_at(time)?.bytes_per_second()
  })

  expect bytes == [none, none, 500, 500, 250, 250, none, none, 375, 375]
  expect not schedule.has_rates and schedule.unit_bytes == usual_chunk_bytes
}

test "a viewer and a show can be named link" {
  schedule = parse("show link 5\n0 link start link")
  expect schedule.viewers == ["link"] and schedule.shows[0].name == "link"
  expect schedule.link_changes.is_empty()
}

test "with any rate, all the shows can come to 2^56 bytes and no more" {
  text = each("show a 1 1kbps\nshow b 1", "show b 1\nshow a 1 1kbps")
  expect parse(text, (1 << 56) - 125).shows.size == 2
  expect parse(text, (1 << 56) - 124) fails Mistake { line: 2, problem: :too_large }
  expect parse("show a 9\nshow b 9", 1 << 56).shows.size == 2
}

test "what isn't a time is refused" {
  text = each("", "-1", "+1", "1.5", "1:5", "1:60", ":30", "1:00:00:00", "72057594037927936:00")
  expect parse_time(text) is none
}

expect parse_time("90:00") == 5400
expect time_text(93784) == "26:03:04"

test "a time reads back as it was written" (time: Seconds) {
  expect parse_time(time_text(time)) == time
}

test "a damaged schedule is read or refused, and never crashes" (position: u16, new_byte: u8?) {
  var input = copy sample.bytes
  index = Int(position) % input.size
  if new_byte is some(byte) { input[index] = byte } else { input.truncate(index) }
  if mistake_in(input) is some(mistake) {
    expect 1 <= mistake.line <= input.count(byte => byte is '\n' | '\r') + 1
  }
}
