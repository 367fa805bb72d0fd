import ./schedule { parse }

// Two shows of 100 seconds, with events that are separated by semicolons.
fn schedule_of(events: Str) -> Schedule {
  parse("show news 100\nshow film 100\n{events.replace(";", "\n")}")
}

fn outcome_of(events: Str, memory: Size) -> Outcome {
  simulate_all(schedule_of(events), Setup { memory })
}

// How many chunks of each show crossed the link.
fn fetched(events: Str, memory: Size) -> List<Int> {
  outcome_of(events, memory).shows.map(totals => Int(totals.fetched))
}

const pair = "0 ann start news; 10 bob start news"

test "a gap is bridged if all of it fits, and holds no more than its length" {
  expect fetched(pair, 9) == [200, 0]
  expect outcome_of(pair, each(10, 1 << 56)) == Outcome {
    shows: [ShowTotals { delivered: 200, fetched: 110 }, ShowTotals {}],
    peak_held: 10,
    peak_reserved: 10,
    peak_streams: 2,
  }
}

test "viewers at the same position share a stream with no memory" {
  expect fetched("0 ann start news; 0 bob start news; 10 cat start news 10", 0) == [100, 0]
}

test "the shorter gap gets the memory, whichever show it's in" {
  events = "0 a start news 20; 0 b start news; 0 c start film 10; 0 d start film"
  expect fetched(events, 19) == [180, 100]
  expect fetched(events, 30) == [100, 100]
}

test "a follower still gets the chain when the leader goes" {
  expect fetched("{pair}; 50 ann {each("leave", "pause", "seek 100")}", 10) == [110, 0]
}

test "a viewer who has reached the end can seek back" {
  expect fetched("0 ann start news; 500 ann seek 90", 0) == [110, 0]
}

test "idle years cost nothing, and a viewer who never resumes doesn't hold up the end" {
  expect fetched("0 ann start news; 5 ann pause; 72057594037927936 bob start film", 9) == [5, 100]
}
