// Turns the outcome of a simulation into text.
import unicode
import ./benefit { Comparison }
import ./schedule { Schedule, time_text }
import ./simulation { Outcome, Setup, ShowTotals }

pub data Report { schedule: read Schedule, chunk_bytes: Size }

pub fn Report.summary(self, setup: Setup, outcome: Outcome) -> Text {
  totals = outcome.totals()
  stalled_viewers = outcome.viewers.count(viewer => viewer.stalled > 0)
  longest = outcome.viewers.map(viewer => viewer.longest_stall).max()
  stalls = if longest is some(seconds) and seconds > 0 {
    "{stalled_viewers.with_commas()} of {outcome.viewers.size.with_commas()} viewers, "
      + "{time_text(totals.stalled)} in all, longest {time_text(seconds)}"
  } else {
    "none"
  }

  limit = if setup.streams is some(streams) {
    "of {streams.with_commas()}"
  } else {
    "with no limit"
  }

  unicode.format_table(
    [
      ["Received", @exact_size(totals.delivered)],
      ["By satellite", @exact_size(totals.fetched)],
      ["Saved", "{@exact_size(totals.saved())}, or {share_saved(totals)}"],
      ["Stalls", stalls],
      ["Peak streams", "{outcome.peak_streams.with_commas()} {limit}"],
      ["Peak memory", "{@size(outcome.peak_held)} of {@size(setup.memory)}"],
    ],
    [],
  )
}

pub fn Report.by_show(self, outcome: Outcome) -> Text {
  var rows: List<List<Text>> = [["Show", "Received", "By satellite", "Saved", "Share", "Stalled"]]
  for index, totals in outcome.shows {
    rows.push([
      @schedule.shows[index].name,
      @size(totals.delivered),
      @size(totals.fetched),
      @size(totals.saved()),
      share_saved(totals),
      time_text(totals.stalled),
    ])
  }

  figures(rows)
}

pub fn Report.by_memory(self, comparison: Comparison) -> Text {
  var rows: List<List<Text>> = [["Memory", "Saved", "Share", "Change", "Stalled", "Peak streams"]]
  saved_now = comparison.given.outcome.totals().saved()
  for trial in comparison.trials {
    totals = trial.outcome.totals()
    change = totals.saved() - saved_now
    is_given = trial.memory == comparison.given.memory
    rows.push([
      @size(trial.memory),
      @size(totals.saved()),
      share_saved(totals),
      if is_given {
        "as given"
      } else {
        "{if change < 0 { "-" } else { "+" }}{@size(change.abs())}"
      },
      time_text(totals.stalled),
      trial.outcome.peak_streams.with_commas(),
    ])
  }

  "{figures(rows)}Every gap fits in {@exact_size(comparison.enough)}, so more adds nothing.\n"
}

pub fn Report.by_viewer(self, outcome: Outcome) -> Text {
  var rows: List<List<Text>> = [["Viewer", "Watched", "Stalled", "Longest stall"]]
  for index, totals in outcome.viewers {
    rows.push([
      @schedule.viewers[index],
      time_text(totals.played),
      time_text(totals.stalled),
      time_text(totals.longest_stall),
    ])
  }

  figures(rows)
}

// A table whose first column has labels, and whose others have numbers.
fn figures(rows: [List<Text>]) -> Text {
  alignments = List.filled_by(rows[0].size, column => {
    if column == 0 { unicode.Align.left } else { unicode.Align.right }
  })

  unicode.format_table(rows, alignments)
}

fn share_saved(totals: ShowTotals) -> Text {
  if totals.delivered == 0 { return "0.0%" }
  "{tenths(i128(totals.saved()) * 100, totals.delivered)}%"
}

fn Report.size(self, chunks: Size) -> Text { size_text(i128(chunks) * @chunk_bytes) }

fn Report.exact_size(self, chunks: Size) -> Text {
  "{@size(chunks)} ({(i128(chunks) * @chunk_bytes).text().with_commas()} bytes)"
}

// A count of chunks times their size may not fit in the Int that printf.format_size takes.
fn size_text(bytes: i128) -> Text {
  if bytes < 1000 { return "{bytes} B" }
  var unit: i128 = 1000
  for name in ["kB", "MB", "GB", "TB", "PB"] {
    if bytes * 100 < unit * 99_995 { return "{tenths(bytes, unit)} {name}" }
    unit *= 1000
  }

  "{tenths(bytes, unit)} EB"
}

// A quotient, rounded to one decimal place.
fn tenths(amount: i128, unit: i128) -> Text {
  rounded = (amount * 20 + unit) / (unit * 2)
  "{rounded / 10}.{rounded % 10}"
}

expect size_text(999) == "999 B" and size_text(1000) == "1.0 kB" and size_text(1250) == "1.3 kB"
expect size_text(999_949) == "999.9 kB" and size_text(999_950) == "1.0 MB"
expect size_text(i128(1 << 56) * (1 << 56)) == "5192296858534827.6 EB"
