// Turns the outcome of a simulation into text.
import unicode
import ./benefit { Comparison }
import ./outcome { Outcome, ShowTotals }
import ./rate { mbps_text }
import ./schedule { Schedule, time_text }
import ./simulation { Setup }

pub fn text(schedule: Schedule, setup: Setup, comparison: Comparison, lists_viewers: Bool) -> Text {
  has_peak_link = schedule.has_rates or schedule.has_link_lines() or setup.link is not none
  report = Report { schedule, has_peak_link }
  outcome = comparison.given.outcome
  var sections: List<Text> = [
    report.summary(setup, outcome),
    report.by_show(outcome),
    report.by_memory(comparison),
  ]

  if lists_viewers { sections.push(report.by_viewer(outcome)) }
  sections.join("\n")
}

data Report { schedule: read Schedule, has_peak_link: Bool }

// The bytes that viewers received, and those that crossed the link.
data Traffic { delivered: i128 = 0, fetched: i128 = 0 }

// With no sharing, every byte that's delivered would have crossed the link.
fn Traffic.saved(self) -> i128 { @delivered - @fetched }

fn Report.show_traffic(self, show: Size, totals: ShowTotals) -> Traffic {
  chunk_bytes = i128(@schedule.shows[show].chunk_bytes)
  Traffic { delivered: chunk_bytes * totals.delivered, fetched: chunk_bytes * totals.fetched }
}

fn Report.traffic(self, outcome: Outcome) -> Traffic {
  var all = Traffic {}
  for show, totals in outcome.shows {
    part = @show_traffic(show, totals)
    all.delivered += part.delivered
    all.fetched += part.fetched
  }

  all
}

fn Report.summary(self, setup: Setup, outcome: Outcome) -> Text {
  (totals, traffic) = (outcome.totals(), @traffic(outcome))
  stalled_viewers = outcome.viewers.count(viewer => viewer.stalled > 0)
  longest = outcome.viewers.map(viewer => viewer.longest_stall).max()
  stalls = if longest is some(seconds) and seconds > 0 {
    "{stalled_viewers.with_commas()} of {outcome.viewers.size.with_commas()} viewers, "
      + "{time_text(totals.stalled)} in all, longest {time_text(seconds)}"
  } else {
    "none"
  }

  limit = if setup.streams is some(streams) {
    "of {streams.with_commas()}"
  } else {
    "with no limit"
  }

  var rows: List<List<Text>> = [
    ["Received", exact_size(traffic.delivered)],
    ["By satellite", exact_size(traffic.fetched)],
    ["Saved", "{exact_size(traffic.saved())}, or {traffic.share_saved()}"],
    ["Stalls", stalls],
    ["Peak streams", "{outcome.peaks.streams.with_commas()} {limit}"],
  ]

  if @has_peak_link {
    link_limit = match setup.link {
      some(rate) => "of {mbps_text(rate.bytes_per_second())}"
      none => if @schedule.has_link_lines() { "as scheduled" } else { "with no limit" }
    }

    rows.push(["Peak link", "{@peak_link(outcome)} {link_limit}"])
  }

  rows.push(["Peak memory", "{@size(outcome.peaks.held)} of {@size(setup.memory)}"])
  unicode.format_table(rows, [])
}

fn Report.by_show(self, outcome: Outcome) -> Text {
  var rows: List<List<Text>> = [["Show", "Received", "By satellite", "Saved", "Share", "Stalled"]]
  for index, totals in outcome.shows {
    traffic = @show_traffic(index, totals)
    rows.push([
      @schedule.shows[index].name,
      size_text(traffic.delivered),
      size_text(traffic.fetched),
      size_text(traffic.saved()),
      traffic.share_saved(),
      time_text(totals.stalled),
    ])
  }

  figures(rows)
}

fn Report.by_memory(self, comparison: Comparison) -> Text {
  var rows: List<List<Text>> = [["Memory", "Saved", "Share", "Change", "Stalled", "Peak streams"]]
  if @has_peak_link { rows[0].push("Peak link") }
  saved_now = @traffic(comparison.given.outcome).saved()
  for trial in comparison.trials {
    (totals, traffic) = (trial.outcome.totals(), @traffic(trial.outcome))
    change = traffic.saved() - saved_now
    is_given = trial.memory == comparison.given.memory
    var row: List<Text> = [
      @size(trial.memory),
      size_text(traffic.saved()),
      traffic.share_saved(),
      if is_given {
        "as given"
      } else {
        "{if change < 0 { "-" } else { "+" }}{size_text(change.abs())}"
      },
      time_text(totals.stalled),
      trial.outcome.peaks.streams.with_commas(),
    ]

    if @has_peak_link { row.push(@peak_link(trial.outcome)) }
    rows.push(row)
  }

  enough = exact_size(@schedule.in_bytes(comparison.enough))
  "{figures(rows)}Every gap fits in {enough}, so more adds nothing.\n"
}

fn Report.by_viewer(self, outcome: Outcome) -> Text {
  var rows: List<List<Text>> = [["Viewer", "Watched", "Stalled", "Longest stall"]]
  for index, totals in outcome.viewers {
    rows.push([
      @schedule.viewers[index],
      time_text(totals.played),
      time_text(totals.stalled),
      time_text(totals.longest_stall),
    ])
  }

  figures(rows)
}

// A table whose first column has labels, and whose others have numbers.
fn figures(rows: [List<Text>]) -> Text {
  alignments = List.filled_by(rows[0].size, column => {
    if column == 0 { unicode.Align.left } else { unicode.Align.right }
  })

  unicode.format_table(rows, alignments)
}

fn Traffic.share_saved(self) -> Text {
  if @delivered == 0 { return "0.0%" }
  "{tenths(@saved() * 100, @delivered)}%"
}

fn Report.size(self, units: Int) -> Text { size_text(@schedule.in_bytes(units)) }

fn Report.peak_link(self, outcome: Outcome) -> Text {
  mbps_text(@schedule.in_bytes(outcome.peaks.load))
}

fn exact_size(bytes: i128) -> Text { "{size_text(bytes)} ({bytes.text().with_commas()} bytes)" }

// A count of chunks times their size may not fit in the Int that printf.format_size takes.
pub fn size_text(bytes: i128) -> Text {
  if bytes < 1000 { return "{bytes} B" }
  var unit: i128 = 1000
  for name in ["kB", "MB", "GB", "TB", "PB"] {
    if bytes * 100 < unit * 99_995 { return "{tenths(bytes, unit)} {name}" }
    unit *= 1000
  }

  "{tenths(bytes, unit)} EB"
}

// A quotient, rounded to one decimal place.
fn tenths(amount: i128, unit: i128) -> Text {
  rounded = (amount * 20 + unit) / (unit * 2)
  "{rounded / 10}.{rounded % 10}"
}

expect size_text(999) == "999 B" and size_text(1000) == "1.0 kB" and size_text(1250) == "1.3 kB"
expect size_text(999_949) == "999.9 kB" and size_text(999_950) == "1.0 MB"
expect size_text(i128(1 << 56) * (1 << 56)) == "5192296858534827.6 EB"
