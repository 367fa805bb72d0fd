// How many bytes the slots really take.
pub fn bytes_in(slots: Slots) -> Int {
  slots.side_by_side.size + slots.separate.sum(chunk => chunk.size)
}

expect Sizes.of([20, 20]) == :same(20) and Sizes.of([20, 30]) == :by_show([20, 30])
expect Sizes.of([]) == :same(content.header_bytes)
