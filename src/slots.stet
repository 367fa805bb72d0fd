// The bytes in the pool's slots. Chunks that are all one size lie side by side. With mixed sizes,
// each is allocated by itself, so that a second of radio doesn't take the room of a second of film.
import ./content

// A show's chunk can be far larger than this, but a slot is real memory.
pub const max_stored_bytes = 1_000_000_000

pub type StoredBytes = Int where 0 <= it <= max_stored_bytes

// How many bytes are stored of each chunk.
pub type Sizes = same(StoredBytes) | by_show(List<StoredBytes>)

pub fn Sizes.of(take by_show: List<StoredBytes>) -> Sizes {
  first = by_show.first() else content.header_bytes
  if by_show.all(size => size == first) { :same(first) } else { :by_show(by_show) }
}

pub spec fn Sizes.of_show(self, show: Size) -> Size? {
  match self {
    :same(size) => size
    :by_show(sizes) => sizes.get(show)
  }
}

pub type Slots {
  pub readonly sizes: Sizes,
  pub readonly count: Size = 0,
  side_by_side: List<u8> = [],
  separate: List<List<u8>> = [],
}
  claim match @sizes {
    :same(size) => @side_by_side.size == @count * size
    :by_show(_) => @separate.size == @count
  }

pub fn Slots.new(take sizes: Sizes) -> Slots { Slots { sizes } }

// A slot's bytes, or no bytes if there's no such slot.
pub spec fn Slots.in_slot(self, slot: u32) -> [u8] {
  opaque
  match @sizes {
    :same(size) => {
      start = slot * size
      if start + size <= @side_by_side.size { @side_by_side[start..start + size] } else { [] }
    }
    :by_show(_) => if slot < @separate.size { @separate[slot] } else { [] }
  }
}

// Whether the slot has that second of the show, at the show's size.
pub spec fn Slots.has(self, slot: u32, show: Size, position: Int) -> Bool {
  0 <= position <= 1 << 56
    and content.is_chunk(@in_slot(slot), show, position)
    and @sizes.of_show(show) == @in_slot(slot).size
}

pub spec fn Slots.differs_only_at(self, was: Slots, slot: Int) -> Bool {
  @sizes == was.sizes
    and every other: u32 { other == slot or @in_slot(other) == was.in_slot(other) }
}

pub fn Slots.get(self, slot: u32) -> [u8] {
  claim result == @in_slot(slot)

  match @sizes {
    :same(size) => @side_by_side[Int(slot) * size..Int(slot) * size + size]
    :by_show(_) => @separate[slot]
  }
}

pub fn Slots.prefetch(self, slot: u32) {
  if @sizes is :same(size) { @side_by_side.prefetch(Int(slot) * size) }
}

pub fn Slots.add(edit self) {
  claim @count == old @count + 1 and @differs_only_at(old self, old @count)

  match @sizes {
    :same(size) => @side_by_side.grow_by(size, 0)
    :by_show(_) => @separate.push([])
  }

  @count += 1
}

pub fn Slots.fill(edit self, slot: u32, show: Size, position: Size) {
  claim @has(slot, show, position)
  claim @count == old @count and @differs_only_at(old self, slot)

  match @sizes {
    :same(size) => {
      start = Int(slot) * size
      content.fill(edit @side_by_side[start..start + size], show, position)
    }
    :by_show(sizes) => {
      @separate[slot] = List.filled(sizes[show], u8(0))
      content.fill(edit @separate[slot], show, position)
    }
  }
}

// Frees a chunk that was allocated by itself.
pub fn Slots.empty(edit self, slot: u32) {
  require @sizes is :by_show(_)
  claim @count == old @count and @differs_only_at(old self, slot)

  @separate[slot] = []
}
