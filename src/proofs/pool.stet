// The terms behind the proof that chains keep their chunks.
part of pool

// Whether each slot exists, and links to the next.
spec fn is_linked(links: [u32], slots: [u32]) -> Bool {
  every i, slot in slots {
    slot < links.size and (i + 1 == slots.size or links[slot] == slots[i + 1])
  }
}

spec fn are_disjoint(some_slots: [u32], other_slots: [u32]) -> Bool {
  every slot in some_slots {
    every other in other_slots { slot != other }
  }
}
