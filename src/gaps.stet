// Decides which gaps deserve the memory.
part proofs/gaps

// The stretch of a show between a viewer and a source of chunks ahead of them. Bridging it to a
// playing viewer saves one stream, for `length` chunks of memory. A chain with no leader takes only
// its own chunks, and saves a stream for that many of the next `length` seconds, which is the same
// rate. `cost` is the memory that it needs on top of the same viewer's shorter gaps. A gap is new
// if it holds at most one chunk so far.
pub data Gap { length: Size, cost: Size, is_new: Bool }

// Lower ranks go first. A new gap loses a tie, so that it can't evict a chain that's just as good.
fn Gap.rank(self) -> Int { 2 * @length + Int(@is_new) }

const last_rank = (1 << 57) + 1

// The gaps are taken in order of rank, and then of index, until one doesn't fit. That's the one at
// `refused`, if there is one. `spare` is the room that the ones before it leave.
pub type Choice { rank: Int, pub readonly refused: Size?, pub readonly spare: Size }

pub fn Choice.has(self, index: Int, gap: Gap) -> Bool {
  refused = @refused else return true
  gap.rank() < @rank or (gap.rank() == @rank and index < refused)
}

// No gap is chosen in place of a shorter one.
pub proof fn shorter_goes_first(choice: Choice, i: Int, chosen: Gap, j: Int, other: Gap) {
  claim if choice.has(i, chosen) and other.length < chosen.length { choice.has(j, other) }
}

// Remembers where the last choice ended, since the next is nearly always close to it. That takes
// the place of a sort, and has no effect on what's chosen.
pub type Chooser { guess: Int = 0 } where 0 <= guess <= last_rank

pub fn Chooser.new() -> Chooser { Chooser {} }

pub fn Chooser.choose(edit self, gaps: [Gap], room: Size) -> Choice {
  claim never panics
  claim terminates

  // The chosen gaps fit, and what they leave is spare.
  claim chosen_cost(result, gaps) + result.spare == room

  // If any gap is left out, the next one in line is too large for the spare room.
  claim match result.refused {
    none => every i, gap in gaps { result.has(i, gap) }
    some(at) => at < gaps.size
      and gaps[at].cost > result.spare
      and every i, gap in gaps { result.has(i, gap) == is_ahead_in_line(gaps, i, at) }
  }

  if room_left(gaps, last_rank + 1, room) is some(all_fit) {
    return Choice { rank: 0, refused: none, spare: all_fit }
  }

  var (rank, spare) = find_cutoff(gaps, room, @guess)
  for index, gap in gaps {
    invariant spare == room - cost_ahead(gaps, gaps.size, rank, index)

    proof one_more_tie(gaps, gaps.size, rank, index)
    if gap.rank() != rank { continue }
    if gap.cost > spare {
      @guess = rank
      return Choice { rank, refused: index, spare }
    }

    spare -= gap.cost
  }

  panic("the gaps at the cutoff don't all fit")
}

// The order that NOTES.md gives, in words that don't depend on `rank`.
pub spec fn is_ahead_in_line(gaps: [Gap], i: Int, j: Int) -> Bool {
  require 0 <= i < gaps.size, 0 <= j < gaps.size

  if gaps[i].length != gaps[j].length { return gaps[i].length < gaps[j].length }
  if gaps[i].is_new != gaps[j].is_new { return gaps[j].is_new }
  i < j
}

pub spec fn chosen_cost(choice: Choice, gaps: [Gap]) -> Int {
  range_list(0, gaps.size).sum(i => if choice.has(i, gaps[i]) { gaps[i].cost } else { 0 })
}

// Returns the highest rank such that all the gaps below it fit, and the room that they leave. It
// moves out from `guess` in growing steps, and then halves the range that's left.
fn find_cutoff(gaps: [Gap], room: Size, guess: Int) -> (Int, Size) {
  require 0 <= guess <= last_rank
  proved require cost_ahead(gaps, gaps.size, last_rank + 1, 0) > room
  claim 0 <= result.0 <= last_rank
  claim result.1 == room - cost_ahead(gaps, gaps.size, result.0, 0)
  claim cost_ahead(gaps, gaps.size, result.0 + 1, 0) > room

  var low = 0, high = last_rank + 1, spare = room, probe = guess, step = 1
  while high - low > 1 {
    // The gaps below `low` fit, and those below `high` don't.
    invariant spare == room - cost_ahead(gaps, gaps.size, low, 0)
      and cost_ahead(gaps, gaps.size, high, 0) > room
    decreases high - low

    if not low < probe < high { probe = low + (high - low) / 2 }
    if room_left(gaps, probe, room) is some(left) {
      (low, spare) = (probe, left)
      probe += step
    } else {
      high = probe
      probe -= step
    }

    step = min(step * 2, high - low)
  }

  (low, spare)
}

// Returns the room that's left after every gap below `rank`, or none if they don't fit.
fn room_left(gaps: [Gap], rank: Int, room: Size) -> Size? {
  claim match result {
    some(left) => left == room - cost_ahead(gaps, gaps.size, rank, 0)
    none => cost_ahead(gaps, gaps.size, rank, 0) > room
  }

  var left: Int = room
  for gap in gaps {
    left -= gap.cost * Int(gap.rank() < rank)
    if left < 0 { return none }
  }

  left
}
