// Decides which gaps deserve the memory.
part proofs/gaps

import ./schedule { Weight }

// The stretch of a show between a viewer and a source of chunks ahead of them. Bridging it to a
// playing viewer saves one stream, for `length` chunks of memory. A chain with no leader takes only
// its own chunks, and saves a stream for that many of the next `length` seconds, which is the same
// rate. `cost` is the chunks that it needs on top of the same viewer's shorter gaps. A gap is new
// if it holds at most one chunk so far.
pub data Gap { length: Size, cost: Size, is_new: Bool }

// A gap as it competes with those of other shows. `measure` is what it's ranked by, and `units` is
// the memory that its cost takes.
pub data Bid { gap: Gap, measure: Size, units: Size }

// Gaps are ranked by their whole length times their show's chunk size, or by their length alone.
pub type Ranking = smallest_first | shortest_first

pub fn Gap.bid(self, weight: Weight, ranking: Ranking) -> Bid {
  claim result.gap == self and result.is_priced(weight, ranking)

  measure = if ranking == :shortest_first { @length } else { @length * weight }
  Bid { gap: self, measure, units: @cost * weight }
}

pub spec fn Bid.is_priced(self, weight: Weight, ranking: Ranking) -> Bool {
  @units == @gap.cost * weight and match ranking {
    :smallest_first => @measure == @gap.length * weight
    :shortest_first => @measure == @gap.length
  }
}

// Lower ranks go first. A new gap loses a tie, so that it can't evict a chain that's just as good.
fn Bid.rank(self) -> Int { 2 * @measure + Int(@gap.is_new) }

const last_rank = (1 << 57) + 1

// The gaps are taken in order of rank, and then of index, until one doesn't fit. That's the one at
// `refused`, if there is one. `spare` is the room that the ones before it leave.
pub type Choice { rank: Int, pub readonly refused: Size?, pub readonly spare: Size }

pub fn Choice.has(self, index: Int, bid: Bid) -> Bool {
  refused = @refused else return true
  bid.rank() < @rank or (bid.rank() == @rank and index < refused)
}

// No gap is chosen in place of one that measures less.
pub proof fn smaller_goes_first(choice: Choice, i: Int, chosen: Bid, j: Int, other: Bid) {
  claim if choice.has(i, chosen) and other.measure < chosen.measure { choice.has(j, other) }
}

// Remembers where the last choice ended, since the next is nearly always close to it. That takes
// the place of a sort, and has no effect on what's chosen.
pub type Chooser { guess: Int = 0 } where 0 <= guess <= last_rank

pub fn Chooser.new() -> Chooser { Chooser {} }

pub fn Chooser.choose(edit self, bids: [Bid], room: Size) -> Choice {
  claim never panics
  claim terminates

  // The chosen gaps fit, and what they leave is spare.
  claim chosen_cost(result, bids) + result.spare == room

  // If any gap is left out, the next one in line is too large for the spare room.
  claim match result.refused {
    none => every i, bid in bids { result.has(i, bid) }
    some(at) => at < bids.size
      and bids[at].units > result.spare
      and every i, bid in bids { result.has(i, bid) == is_ahead_in_line(bids, i, at) }
  }

  if room_left(bids, last_rank + 1, room) is some(all_fit) {
    return Choice { rank: 0, refused: none, spare: all_fit }
  }

  var (rank, spare) = find_cutoff(bids, room, @guess)
  for index, bid in bids {
    invariant spare == room - cost_ahead(bids, bids.size, rank, index)

    proof one_more_tie(bids, bids.size, rank, index)
    if bid.rank() != rank { continue }
    if bid.units > spare {
      @guess = rank
      return Choice { rank, refused: index, spare }
    }

    spare -= bid.units
  }

  panic("the gaps at the cutoff don't all fit")
}

// The order that NOTES.md gives, in words that don't depend on `rank`.
pub spec fn is_ahead_in_line(bids: [Bid], i: Int, j: Int) -> Bool {
  require 0 <= i < bids.size, 0 <= j < bids.size

  if bids[i].measure != bids[j].measure { return bids[i].measure < bids[j].measure }
  if bids[i].gap.is_new != bids[j].gap.is_new { return bids[j].gap.is_new }
  i < j
}

pub spec fn chosen_cost(choice: Choice, bids: [Bid]) -> Int {
  range_list(0, bids.size).sum(i => if choice.has(i, bids[i]) { bids[i].units } else { 0 })
}

// Returns the highest rank such that all the gaps below it fit, and the room that they leave. It
// moves out from `guess` in growing steps, and then halves the range that's left.
fn find_cutoff(bids: [Bid], room: Size, guess: Int) -> (Int, Size) {
  require 0 <= guess <= last_rank
  proved require cost_ahead(bids, bids.size, last_rank + 1, 0) > room
  claim 0 <= result.0 <= last_rank
  claim result.1 == room - cost_ahead(bids, bids.size, result.0, 0)
  claim cost_ahead(bids, bids.size, result.0 + 1, 0) > room

  var low = 0, high = last_rank + 1, spare = room, probe = guess, step = 1
  while high - low > 1 {
    // The gaps below `low` fit, and those below `high` don't.
    invariant spare == room - cost_ahead(bids, bids.size, low, 0)
      and cost_ahead(bids, bids.size, high, 0) > room
    decreases high - low

    if not low < probe < high { probe = low + (high - low) / 2 }
    if room_left(bids, probe, room) is some(left) {
      (low, spare) = (probe, left)
      probe += step
    } else {
      high = probe
      probe -= step
    }

    step = min(step * 2, high - low)
  }

  (low, spare)
}

// Returns the room that's left after every gap below `rank`, or none if they don't fit.
fn room_left(bids: [Bid], rank: Int, room: Size) -> Size? {
  claim match result {
    some(left) => left == room - cost_ahead(bids, bids.size, rank, 0)
    none => cost_ahead(bids, bids.size, rank, 0) > room
  }

  var left: Int = room
  for bid in bids {
    left -= bid.units * Int(bid.rank() < rank)
    if left < 0 { return none }
  }

  left
}
