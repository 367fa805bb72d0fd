import ./slots { bytes_in }

// Each step acts on one of two chains, and on the other if it needs a second.
type Move = fetch | pass | prepend | release | split(u8)
data Step { is_swapped: Bool, move: Move }

// The bytes of each chunk in a chain, found by following its links.
pub fn chunks_in(pool: Pool, chain: Chain) -> List<List<u8>> {
  var chunks = List<List<u8>>(), slot = chain.first
  for _ in 0..chain.size {
    chunks.push(copy pool.bytes.get(slot))
    slot = pool.links[slot]
  }

  chunks
}

// How many bytes the pool's slots really take, free or not.
pub fn stored_bytes(pool: Pool) -> Int { bytes_in(pool.bytes) }

fn Pool.labels(self, chain: Chain) -> List<u64> {
  chunks_in(self, chain).map(chunk => chunk.load_le64(0))
}

// The pool never reads a chunk, so this labels each one by its show, and joins them in any order.
test "chains behave like lists, and released slots are reused" (steps: List<Step>) {
  var pool = Pool.new(3 * steps.size, :same(content.header_bytes))
  var one = Chain.new()
  var other = Chain.new()
  var one_model = List<u64>(), other_model = List<u64>(), peak = 0
  for label, step in steps {
    if step.is_swapped {
      swap(edit one, edit other)
      swap(edit one_model, edit other_model)
    }

    match step.move {
      :fetch => for part in 0..3 {
        pool.fetch(edit one, label * 3 + part, 0)
        expect content.has_header(pool.newest(one), label * 3 + part, 0)
        one_model.push(u64(label * 3 + part))
      }
      :pass => if one.size > 0 {
        pool.pass(edit one, edit other)
        other_model.push(one_model.remove(0))
      }
      :prepend => {
        pool.prepend(edit one, edit other)
        other_model = one_model.take() + other_model
      }
      :release => {
        pool.release(edit one)
        one_model.clear()
      }
      :split(pick) => {
        count = Int(pick) % (one.size + 1)
        pool.release(edit other)
        other = pool.split(edit one, count)
        other_model = copy one_model[..count]
        one_model.remove_range(0, count)
      }
    }

    peak = max(peak, one_model.size + other_model.size)
    expect pool.labels(one) == one_model and pool.labels(other) == other_model
    expect pool.slots_in_use() == one_model.size + other_model.size
    expect pool.links.size == peak
  }
}

type ShowIndex = Int where 0 <= it <= 2

// Each step fetches a show's next chunk, or releases its chain.
test "chunks of mixed sizes are whole, and take only their own bytes" (
  steps: List<(ShowIndex, Bool)>,
) {
  sizes: List<Size> = [16, 125, 1001]
  var pool = Pool.new(steps.size, Sizes.of(sizes)), chains = List.filled_by(3, _ => Chain.new())
  var expected = List.filled(3, List<List<u8>>())
  for (show, is_fetch) in steps {
    if is_fetch {
      var chunk = List.filled(sizes[show], u8(0))
      content.fill(edit chunk, show, expected[show].size)
      pool.fetch(edit chains[show], show, expected[show].size)
      expect pool.newest(chains[show]) == chunk
      expected[show].push(chunk)
    } else {
      pool.release(edit chains[show])
      expected[show].clear()
    }

    expect chains.map(chain => chunks_in(pool, chain)) == expected
    expect stored_bytes(pool) == expected.sum(chunks => chunks.sum(chunk => chunk.size))
  }
}
