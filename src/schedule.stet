// The viewing schedule, and the reader for its text.
import ./rate

const byte_order_mark: [u8] = [0xef, 0xbb, 0xbf]

pub type Seconds = Size

// The shows have at most this many chunks in all, and if any has a rate, at most this many bytes.
// Either way, that many units of memory hold every gap.
pub const max_total: Size = 1 << 56

pub const usual_chunk_bytes = 500_000

// Memory is counted in units, and this is how many of them one of a show's chunks takes.
pub type Weight = Int where 1 <= it <= 1 << 56

pub type ChunkBytes = Int where 1 <= it <= 1 << 56

pub data Show { name: Text, length: Seconds, chunk_bytes: ChunkBytes }

// A show or a viewer is named by its index in the schedule's lists.
pub type Action =
  | start(show: Size, position: Seconds)
  | pause
  | resume
  | seek(position: Seconds)
  | leave

pub data Event { time: Seconds, viewer: Size, action: Action, line: Size }

// A `link` line. It has no rate if the link is full.
pub data LinkChange { time: Seconds, rate: rate.Rate?, line: Size }

pub spec fn LinkChange.overrides(self, other: LinkChange) -> Bool {
  @time > other.time or (@time == other.time and @line > other.line)
}

// The events are in order of time. Each one but a start is for a viewer who has started a show and
// not left it, and no position is past the end of its show.
pub type Schedule {
  pub readonly shows: List<Show>,
  pub readonly viewers: List<Text>,
  pub readonly events: List<Event>,
  pub readonly link_changes: List<LinkChange>,
  pub readonly has_rates: Bool,
  pub readonly unit_bytes: Size,  // The largest size that divides every show's chunk.
}
  claim @unit_bytes > 0 and every show in @shows { show.chunk_bytes % @unit_bytes == 0 }
  claim every j in 0..@link_changes.size {
    every i in 0..j { not @link_changes[i].overrides(@link_changes[j]) }
  }

// Bytes that are too few for another whole unit go unused.
pub fn Schedule.in_units(self, bytes: Size) -> Size { bytes / @unit_bytes }

pub fn Schedule.in_bytes(self, units: Int) -> i128 { i128(units) * @unit_bytes }

pub fn Schedule.weight(self, show: Size) -> Weight {
  claim result * @unit_bytes == @shows[show].chunk_bytes

  @in_units(@shows[show].chunk_bytes)
}

pub fn Schedule.has_link_lines(self) -> Bool { not @link_changes.is_empty() }

// The link lines that have come into force by this time are the first so many.
fn Schedule.link_changes_by(self, time: Int) -> Int {
  @link_changes.partition_point(change => change.time <= time)
}

// What the link lines let the link carry in this second, if they limit it.
pub fn Schedule.link_rate_at(self, time: Int) -> rate.Rate? {
  // The link is full before the first line. After that, the latest line that has begun holds.
  claim if every change in @link_changes { change.time > time } {
    result is none
  } else {
    any holding in @link_changes {
      holding.time <= time
        and result == holding.rate
        and every other in @link_changes { other.time > time or not other.overrides(holding) }
    }
  }

  try @link_changes[..@link_changes_by(time)].last()?.rate
}

// The first time after this one that has a link line.
pub fn Schedule.next_link_change(self, time: Int) -> Seconds? {
  claim if result is some(next) {
    next > time and any change in @link_changes { change.time == next }
  }

  claim every change in @link_changes {
    change.time <= time or (result is some(next) and next <= change.time)
  }

  @link_changes.get(@link_changes_by(time))?.time
}

// In order of time, and once for each start.
pub fn Schedule.shows_started_by(self, viewer: Size) -> List<Size> {
  @events.filter_map(event => {
    if event.viewer == viewer and event.action is :start(show, _) { show } else { none }
  })
}

// The first show that anyone starts whose chunks are too large to cross a link with this rate.
pub fn Schedule.first_show_over(self, limit: rate.Rate) -> Size? {
  for event in @events {
    if event.action is :start(show, _) and @shows[show].chunk_bytes > limit.bytes_per_second() {
      return show
    }
  }

  none
}

// Whether the last link line is too slow for a show that's started. If not, every stall ends.
pub fn Schedule.may_strand(self) -> Bool {
  @link_changes.last()?.rate is some(last) and @first_show_over(last) is not none
}

pub table Problem | message: Str {
  not_utf8        | "the line isn't UTF-8"
  bad_show        | "expected show NAME LENGTH [RATE]"
  bad_link        | "expected link TIME RATE or link TIME full"
  bad_event       | "expected TIME VIEWER, then start SHOW [POSITION], pause, resume, seek POSITION or leave"
  bad_time        | "expected a time such as 90, 1:30 or 1:01:30"
  bad_rate        | "expected a whole number of kbps from 1kbps to 1000Gbps, such as 128kbps or 1.5Mbps"
  empty_show      | "a show must last at least a second"
  too_long        | "the shows last more than two billion years in all"
  too_large       | "the shows come to more than 2^56 bytes in all"
  repeated_show   | "there is already a show with this name"
  unknown_show    | "no show with this name is declared above"
  not_watching    | "the viewer isn't watching a show at this time"
  past_the_end    | "the position is past the end of the show"
}

pub data Mistake { line: Size, problem: Problem }

// `chunk_bytes` is for the shows that have no rate.
pub fn parse(text: [u8], chunk_bytes: ChunkBytes = usual_chunk_bytes) -> Schedule {
  var draft = Draft { chunk_bytes }
  for before_lf in (text.strip_prefix(byte_order_mark) else text).split('\n') {
    // A bare CR ends a line too, but a CRLF ends only one.
    for bytes in (before_lf.strip_suffix("\r") else before_lf).split('\r') {
      draft.line += 1
      draft.add_line(bytes) catch problem { fail Mistake { line: draft.line, problem } }
    }
  }

  draft.events.sort_by_int(event => event.time)
  draft.link_changes.sort_by(change => (change.time, change.line))
  unit_bytes = common_size(draft.shows) else chunk_bytes
  schedule = Schedule {
    shows: draft.shows,
    viewers: draft.viewers.keys(),
    events: draft.events,
    link_changes: draft.link_changes,
    has_rates: draft.has_rates,
    unit_bytes,
  }

  schedule.check_sessions()
  schedule
}

// The largest size that divides every show's chunk, if there are any shows.
fn common_size(shows: [Show]) -> Size? {
  claim match result {
    some(size) => size > 0 and every show in shows { show.chunk_bytes % size == 0 }
    none => shows.is_empty()
  }

  var size: Size = try shows.first()?.chunk_bytes
  for show in shows { size = size.gcd(show.chunk_bytes) }

  size
}

// Reads S, M:SS or H:MM:SS. The first number can be as large as it likes.
fn parse_time(text: Str) -> Seconds? {
  parts = text.split(':').list()
  if parts.size > 3 { return none }
  var total: Seconds = 0
  for index, part in parts {
    number = try Seconds.of(try part.parse_digits(10))
    if index > 0 and (part.size != 2 or number >= 60) { return none }
    total = try Seconds.of(total * 60 + number)
  }

  total
}

// This takes more than Seconds, since a show can go on past the latest time, and stalls add up.
pub fn time_text(time: i128) -> Text {
  require time >= 0

  "{time / 3600}:{Int(time / 60 % 60).zero_pad(2)}:{Int(time % 60).zero_pad(2)}"
}

// A schedule that has been read as far as `line`. The maps give each name's index.
type Draft {
  chunk_bytes: ChunkBytes,
  line: Size = 0,
  shows: List<Show> = [],
  total_length: Seconds = 0,
  total_bytes: i128 = 0,
  has_rates: Bool = false,
  show_indexes: Map<Text, Size> = Map(),
  viewers: Map<Text, Size> = Map(),
  events: List<Event> = [],
  link_changes: List<LinkChange> = [],
}

fn Draft.add_line(edit self, bytes: [u8]) {
  (before_comment, _) = bytes.cut('#')
  text = before_comment.utf8() else fail Problem.not_utf8
  words = text.words().list()
  match words {
    [] => {}
    ["show", name, length] => @add_show(name, time_in(length), none)
    ["show", name, length, word] => @add_show(name, time_in(length), rate_in(word))
    ["show", ..] => fail Problem.bad_show
    ["link", time, "full"] => @add_link_change(time_in(time), none)
    ["link", time, word] => @add_link_change(time_in(time), rate_in(word))
    ["link", ..] => fail Problem.bad_link
    [time, name, _, ..] => @add_event(time_in(time), name, @action_in(words[2..]))
    else => fail Problem.bad_event
  }
}

fn time_in(word: Str) -> Seconds { parse_time(word) else fail Problem.bad_time }

fn rate_in(word: Str) -> rate.Rate { rate.parse(word) else fail Problem.bad_rate }

fn Draft.action_in(self, words: [Str]) -> Action {
  match words {
    ["start", show] => :start(@show_index(show), 0)
    ["start", show, position] => :start(@show_index(show), time_in(position))
    ["pause"] => :pause
    ["resume"] => :resume
    ["seek", position] => :seek(time_in(position))
    ["leave"] => :leave
    else => fail Problem.bad_event
  }
}

fn Draft.show_index(self, name: Str) -> Size {
  @show_indexes.get(name) else fail Problem.unknown_show
}

fn Draft.add_show(edit self, name: Str, length: Seconds, own_rate: rate.Rate?) {
  if length == 0 { fail Problem.empty_show }
  if @show_indexes.has(name) { fail Problem.repeated_show }
  if length > max_total - @total_length { fail Problem.too_long }
  @total_length += length
  chunk_bytes = own_rate?.bytes_per_second() else @chunk_bytes
  @total_bytes += i128(length) * chunk_bytes
  if own_rate is not none { @has_rates = true }
  if @has_rates and @total_bytes > max_total { fail Problem.too_large }
  @show_indexes[name] = @shows.size
  @shows.push(Show { name, length, chunk_bytes })
}

fn Draft.add_event(edit self, time: Seconds, name: Str, action: Action) {
  next_index = @viewers.size
  viewer = @viewers.get_or_insert(name, next_index)
  @events.push(Event { time, viewer, action, line: @line })
}

fn Draft.add_link_change(edit self, time: Seconds, new_rate: rate.Rate?) {
  @link_changes.push(LinkChange { time, rate: new_rate, line: @line })
}

// Follows each viewer through the events, to find one that makes no sense at its time.
fn Schedule.check_sessions(self) {
  var show_lengths = List<Seconds?>.filled(@viewers.size, none)
  for event in @events {
    if event.action is :start(show, _) { show_lengths[event.viewer] = @shows[show].length }
    length = show_lengths[event.viewer]
      else fail Mistake { line: event.line, problem: :not_watching }

    match event.action {
      :start(_, position) | :seek(position) => if position > length {
        fail Mistake { line: event.line, problem: :past_the_end }
      }
      :leave => show_lengths[event.viewer] = none
      :pause | :resume => {}
    }
  }
}
