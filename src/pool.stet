// The fixed memory: a pool of equal slots, each of which holds one chunk. Slots are linked into
// chains, so a chunk changes hands, and whole chains are joined or released, without moving a byte.

// A run of slots, oldest chunk first. It can't be copied, so a slot is never in two chains.
// `first` and `last` mean nothing while it's empty, and nor does the link out of `last`.
pub unique type Chain { first: u32, last: u32, pub readonly size: Size }

pub fn Chain.new() -> Chain { Chain { first: 0, last: 0, size: 0 } }

// Slots are made when they're first needed, so a huge capacity costs nothing until it's used.
pub type Pool { slot_bytes: Size, capacity: Int, links: List<u32>, bytes: List<u8>, free: Chain }

pub fn Pool.new(capacity: Int, slot_bytes: Size) -> Pool {
  Pool { slot_bytes, capacity, links: [], bytes: [], free: Chain.new() }
}

pub fn Pool.slots_in_use(self) -> Int { @links.size - @free.size }

// Returns the bytes of the chunk that was added to the chain last.
pub fn Pool.newest(self, chain: Chain) -> edit [u8] {
  require chain.size > 0

  start = Int(chain.last) * @slot_bytes
  @bytes[start..start + @slot_bytes]
}

// Adds a slot to the end of the chain. The caller fills it through `newest`.
pub fn Pool.extend(edit self, edit chain: Chain) {
  if @free.size == 0 { @add_slot() }
  move_first(edit @links, edit @free, edit chain)
}

// Moves the oldest chunk of one chain to the end of another.
pub fn Pool.pass(edit self, edit from: Chain, edit to: Chain) {
  require from.size > 0

  move_first(edit @links, edit from, edit to)

  // The next chunk is wanted a simulated second from now, and has probably left the CPU's cache.
  @links.prefetch(from.first)
  @bytes.prefetch(Int(from.first) * @slot_bytes)
}

// Moves all of `older` to the start of `chain`.
pub fn Pool.prepend(edit self, edit older: Chain, edit chain: Chain) {
  splice(edit @links, edit older, edit chain)
}

// Empties the chain. Its slots are the first to be reused, while they're still in the CPU's cache.
pub fn Pool.release(edit self, edit chain: Chain) { splice(edit @links, edit chain, edit @free) }

// Removes the chain's `count` oldest chunks, and returns them. It takes one step for each.
pub fn Pool.split(self, edit chain: Chain, count: Int) -> Chain {
  require 0 <= count <= chain.size

  var older = Chain { first: chain.first, last: chain.first, size: count }
  for _ in 0..count {
    older.last = chain.first
    chain.first = @links[chain.first]
  }

  chain.size -= count
  older
}

fn Pool.add_slot(edit self) {
  if @links.size == @capacity {
    panic("the plan never keeps more chunks than the pool has slots")
  }

  slot = u32(@links.size)
  @links.push(slot)
  @bytes.grow_by(@slot_bytes, 0)
  @free = Chain { first: slot, last: slot, size: 1 }
}

fn move_first(edit links: [u32], edit from: Chain, edit to: Chain) {
  slot = from.first
  from.first = links[slot]
  from.size -= 1
  if to.size == 0 { to.first = slot } else { links[to.last] = slot }
  to.last = slot
  to.size += 1
}

fn splice(edit links: [u32], edit older: Chain, edit chain: Chain) {
  if older.size == 0 { return }
  if chain.size == 0 { chain.last = older.last } else { links[older.last] = chain.first }
  chain.first = older.first
  chain.size += older.size
  older.size = 0
}
