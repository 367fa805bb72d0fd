// The fixed memory: a pool of slots, each of which holds one chunk. Slots are linked into
// chains, so a chunk changes hands, and whole chains are joined or released, without moving a byte.
part proofs/pool

import ./content
import ./slots { Sizes, Slots }

// A run of slots, oldest chunk first. It can't be copied, so a slot is never in two chains.
// `first` and `last` mean nothing while it's empty, and nor does the link out of `last`.
pub unique type Chain {
  first: u32 = 0,
  last: u32 = 0,
  pub readonly size: Size = 0,
  slots: ProofOnly<List<u32>> = proof_only([]),
  // It stands for the seconds of this show that come just before `end`. These two exist only for
  // the proofs, since really storing them made a day's cruise at least 9% slower. So code that
  // needs them, to find a chain's landmarks, is given them by the lane, which has to prove that
  // they match.
  pub readonly show: ProofOnly<Size> = proof_only(0),
  pub readonly end: ProofOnly<Int> = proof_only(0),
}
  claim @slots.size == @size
  claim @size == 0 or (@slots[0] == @first and @slots[@size - 1] == @last)
  claim every j in 0..@slots.size {
    every i in 0..j { @slots[i] != @slots[j] }
  }

pub fn Chain.new() -> Chain { Chain {} }

pub spec fn Chain.start(self) -> Int { @end - @size }

pub spec fn Chain.ends_at(self, show: Int, end: Int) -> Bool {
  @size == 0 or (@show == show and @end == end)
}

// Whether the two chains stand for different chunks.
pub spec fn Chain.is_apart_from(self, other: Chain) -> Bool {
  @size == 0
    or other.size == 0
    or @show != other.show
    or @end <= other.start()
    or other.end <= @start()
}

// A chunk whose position is a multiple of this is a landmark, and its slot can be looked up. So a
// chain of any length is cut after a short walk, and few chunks pay for the bookkeeping.
const landmark_spacing = 256

fn landmark_at_or_before(position: Int) -> Int { position - position % landmark_spacing }

// Slots are made when they're first needed, so a huge capacity costs nothing until it's used.
pub type Pool {
  capacity: Int,
  links: List<u32>,
  bytes: Slots,
  free: Chain,
  landmarks: Map<(Size, Int), u32> = Map(),  // The slots of those in use, by show and position.
}
  claim is_linked(@links, @free.slots)
  claim @bytes.count == @links.size
  claim @links.size <= max(@capacity, 0)

// Whether following the chain's links gives every byte of the chunks that it stands for, in order,
// in slots that aren't free, and its landmarks are all known.
pub spec fn Pool.holds(self, chain: Chain) -> Bool {
  opaque
  is_linked(@links, chain.slots)
    and are_disjoint(chain.slots, @free.slots)
    and every i, slot in chain.slots {
      position = chain.start() + i
      @bytes.has(slot, chain.show, position)
        and (position % landmark_spacing != 0 or @landmarks.get((chain.show, position)) == slot)
    }
}

// Whether every chain that's apart from these two is as sound as it was.
pub spec fn Pool.spares_others(self, before: Pool, one: Chain, two: Chain) -> Bool {
  every other: Chain {
    if before.holds(other) and other.is_apart_from(one) and other.is_apart_from(two) {
      @holds(other)
    }
  }
}

// No slot is in two chains that stand for different chunks.
pub proof fn share_no_slot(pool: Pool, one: Chain, other: Chain) {
  about pool.holds(one), pool.holds(other)
  claim if pool.holds(one) and pool.holds(other) and one.is_apart_from(other) {
    are_disjoint(one.slots, other.slots)
  }
}

pub proof fn holds_empty(pool: Pool, chain: Chain) {
  about pool.holds(chain)
  claim if chain.size == 0 { pool.holds(chain) }
}

pub fn Pool.new(capacity: Int, take sizes: Sizes) -> Pool {
  claim result.slots_in_use() == 0

  Pool { capacity, links: [], bytes: Slots.new(sizes), free: Chain.new() }
}

pub fn Pool.slots_in_use(self) -> Int { @links.size - @free.size }

// Returns the bytes of the chunk that was added to the chain last.
pub fn Pool.newest(self, chain: Chain) -> [u8] {
  require chain.size > 0
  proved require @holds(chain)
  claim @bytes.sizes.of_show(chain.show) == result.size
  claim chain.end >= 1
    and chain.end - 1 <= 1 << 56
    and content.is_chunk(result, chain.show, chain.end - 1)

  @bytes.get(chain.last)
}

// Receives a chunk from the satellite, into a new slot at the end of the chain.
pub fn Pool.fetch(edit self, edit chain: Chain, show: Size, position: Size) {
  proved require @holds(chain) and chain.ends_at(show, position)
  claim @holds(chain) and chain.size == old chain.size + 1 and chain.ends_at(show, position + 1)
  claim @spares_others(old self, old chain, chain)
  claim @slots_in_use() == (old self).slots_in_use() + 1

  if @free.size == 0 { @add_slot() }
  @bytes.fill(@free.first, show, position)
  if position % landmark_spacing == 0 { @landmarks[(show, position)] = @free.first }
  move_first(edit @links, edit @free, edit chain)
  chain.show = proof_only(show)
  chain.end = proof_only(position + 1)
}

// Moves the oldest chunk of one chain to the end of another.
pub fn Pool.pass(edit self, edit from: Chain, edit to: Chain) {
  require from.size > 0
  proved require @holds(from) and @holds(to) and to.ends_at(from.show, from.start())
  claim @holds(from)
    and from.size == old from.size - 1
    and from.ends_at(old from.show, old from.end)
  claim @holds(to)
    and to.size == old to.size + 1
    and to.ends_at(old from.show, (old from).start() + 1)
  claim @spares_others(old self, old from, old to)
  claim @slots_in_use() == (old self).slots_in_use()

  move_first(edit @links, edit from, edit to)
  to.show = from.show
  to.end = proof_only(from.start())

  // The next chunk is wanted a simulated second from now, and has probably left the CPU's cache.
  @links.prefetch(from.first)
  @bytes.prefetch(from.first)
}

// Moves all of `older` to the start of `chain`.
pub fn Pool.prepend(edit self, edit older: Chain, edit chain: Chain) {
  proved require @holds(older) and @holds(chain)
  proved require chain.size == 0 or older.ends_at(chain.show, chain.start())
  claim older.size == 0
  claim @holds(chain) and chain.size == old older.size + old chain.size
  claim if old chain.size > 0 {
    chain.ends_at(old chain.show, old chain.end)
  } else {
    chain.ends_at(old older.show, old older.end)
  }

  claim @spares_others(old self, old older, old chain)
  claim @slots_in_use() == (old self).slots_in_use()

  if chain.size == 0 {
    chain.show = older.show
    chain.end = older.end
  }

  splice(edit @links, edit older, edit chain)
}

// Empties the chain. Its slots are the first to be reused, while they're still in the CPU's cache.
// `show` and `end` are the chain's own, which it doesn't store.
pub fn Pool.release(edit self, edit chain: Chain, show: Size, end: Size) {
  proved require @holds(chain) and chain.ends_at(show, end)
  claim chain.size == 0
  claim @spares_others(old self, old chain, old chain)
  claim @slots_in_use() == (old self).slots_in_use() - old chain.size

  if chain.size == 0 { return }

  // Most chains that are released have one chunk and no landmark, and this spares them the search.
  start = end - chain.size
  if landmark_at_or_before(end - 1) >= start { forget_landmarks(edit @landmarks, show, start, end) }

  if @bytes.sizes is :by_show(_) { empty_slots(edit @bytes, @links, chain) }
  splice(edit @links, edit chain, edit @free)
}

// Removes the chain's `count` oldest chunks, and returns them. `show` and `end` are the chain's
// own, which it doesn't store.
pub fn Pool.split(self, edit chain: Chain, show: Size, end: Size, count: Int) -> Chain {
  require 0 <= count <= chain.size
  proved require @holds(chain) and chain.ends_at(show, end)
  claim @holds(chain)
    and chain.size == old chain.size - count
    and chain.ends_at(old chain.show, old chain.end)
  claim @holds(result)
    and result.size == count
    and result.ends_at(old chain.show, (old chain).start() + count)

  if count == 0 { return Chain.new() }
  older = Chain {
    first: chain.first,
    last: @slot_at(chain, show, end - chain.size, count - 1),
    size: count,
    slots: proof_only(chain.slots[..count]),
    show: chain.show,
    end: proof_only(chain.start() + count),
  }

  chain.first = @links[older.last]
  chain.size -= count
  chain.slots = proof_only(chain.slots[count..])
  older
}

// Walks to a chunk from the landmark before it, or from the chain's start if that's nearer.
fn Pool.slot_at(self, chain: Chain, show: Size, start: Size, index: Size) -> u32 {
  proved require @holds(chain) and chain.ends_at(show, start + chain.size) and index < chain.size
  claim result == chain.slots[index]

  from = max(index - (start + index) % landmark_spacing, 0)
  var slot = chain.first
  if from > 0 {
    slot = @landmarks.get((show, start + from)) else panic("a chain's landmarks are known")
  }

  // A chain can be cut anywhere and in every second, so its length mustn't matter.
  prove index - from < landmark_spacing
  for at in from..index {
    invariant slot == chain.slots[at]

    slot = @links[slot]
  }

  slot
}

fn Pool.add_slot(edit self) {
  require @free.size == 0
  claim @free.size == 1 and @slots_in_use() == (old self).slots_in_use()
  claim every chain: Chain {
    if (old self).holds(chain) { @holds(chain) }
  }

  if @links.size >= @capacity {
    panic("the plan never keeps more chunks than the pool has slots")
  }

  slot = u32(@links.size)
  @links.push(slot)
  @bytes.add()
  @free = Chain { first: slot, last: slot, size: 1, slots: proof_only([slot]) }
}

fn forget_landmarks(edit landmarks: Map<(Size, Int), u32>, show: Size, start: Size, end: Size) {
  claim every key: (Size, Int) {
    (key.0 == show and start <= key.1 < end) or landmarks.get(key) == (old landmarks).get(key)
  }

  for position in start.round_up(landmark_spacing)..end by landmark_spacing {
    landmarks.swap_remove((show, position))
  }
}

// With mixed sizes, a free slot's bytes are given back, since the next chunk may need another size.
fn empty_slots(edit bytes: Slots, links: [u32], chain: Chain) {
  require bytes.sizes is :by_show(_)
  proved require is_linked(links, chain.slots)
  claim bytes.count == old bytes.count and bytes.sizes == old bytes.sizes
  claim every other: u32 {
    chain.slots.has(other) or bytes.in_slot(other) == (old bytes).in_slot(other)
  }

  var slot = chain.first
  for done in 0..chain.size {
    invariant done == chain.size or slot == chain.slots[done]

    bytes.empty(slot)
    slot = links[slot]
  }
}

fn move_first(edit links: [u32], edit from: Chain, edit to: Chain) {
  proved require from.size > 0 and are_disjoint(from.slots, to.slots)
  proved require is_linked(links, from.slots) and is_linked(links, to.slots)
  claim from.slots == (old from.slots)[1..] and to.slots == old to.slots + [old from.first]
  claim is_linked(links, from.slots) and is_linked(links, to.slots)
  claim every slot in 0..links.size {
    links[slot] == (old links)[slot] or (old to.size > 0 and slot == old to.last)
  }

  slot = from.first
  from.first = links[slot]
  from.size -= 1
  from.slots = proof_only(from.slots[1..])
  if to.size == 0 { to.first = slot } else { links[to.last] = slot }
  to.last = slot
  to.size += 1
  to.slots = proof_only(to.slots + [slot])
}

fn splice(edit links: [u32], edit older: Chain, edit chain: Chain) {
  proved require are_disjoint(older.slots, chain.slots)
  proved require is_linked(links, older.slots) and is_linked(links, chain.slots)
  claim older.size == 0 and chain.slots == old older.slots + old chain.slots
  claim is_linked(links, chain.slots)
  claim every slot in 0..links.size {
    links[slot] == (old links)[slot] or (old older.size > 0 and slot == old older.last)
  }

  if older.size == 0 { return }
  if chain.size == 0 { chain.last = older.last } else { links[older.last] = chain.first }
  chain.first = older.first
  chain.size += older.size
  chain.slots = proof_only(older.slots + chain.slots)
  older.size = 0
  older.slots = proof_only([])
}
