// The terms behind the proof that chains keep their chunks.
part of pool

// Whether each slot exists, and links to the next.
spec fn is_linked(links: [u32], slots: [u32]) -> Bool {
  every i, slot in slots {
    slot < links.size and (i + 1 == slots.size or links[slot] == slots[i + 1])
  }
}

spec fn are_disjoint(some_slots: [u32], other_slots: [u32]) -> Bool {
  every slot in some_slots {
    every other in other_slots { slot != other }
  }
}

// A slot's bytes, or no bytes if there's no such slot.
spec fn in_slot(bytes: [u8], slot_bytes: Size, slot: u32) -> [u8] {
  opaque
  start = slot * slot_bytes
  if start + slot_bytes <= bytes.size { bytes[start..start + slot_bytes] } else { [] }
}

spec fn slot_has(bytes: [u8], slot_bytes: Size, slot: u32, show: Size, position: Int) -> Bool {
  0 <= position <= 1 << 56 and content.is_chunk(in_slot(bytes, slot_bytes, slot), show, position)
}
