import ./slots { StoredBytes, bytes_in }

// Each step acts on two chains, the older of which ends where the newer starts.
type Step = fetch(u8) | pass(u8) | prepend | release_older | release_newer | split(u16)

// The bytes of each chunk in a chain, found by following its links.
pub fn chunks_in(pool: Pool, chain: Chain) -> List<List<u8>> {
  var chunks = List<List<u8>>(), slot = chain.first
  for _ in 0..chain.size {
    chunks.push(copy pool.bytes.get(slot))
    slot = pool.links[slot]
  }

  chunks
}

// How many bytes the pool's slots really take, free or not.
pub fn stored_bytes(pool: Pool) -> Int { bytes_in(pool.bytes) }

fn Pool.positions(self, chain: Chain) -> List<Int> {
  chunks_in(self, chain).map(chunk => Int(chunk.load_le64(8)))
}

fn run_of(start: Int, end: Int) -> List<Int> { List.filled_by(end - start, index => start + index) }

// A few steps make a chain with several landmarks, and those that are released get fetched again.
test "chains behave like lists, and released slots are reused" (first: u8, steps: List<Step>) {
  var pool = Pool.new(3 * 255 * steps.size, :same(content.header_bytes))
  var older = Chain.new()
  var newer = Chain.new()
  var start = Int(first), middle = start, end = start, peak = 0
  for step in steps {
    match step {
      :fetch(count) => for _ in 0..3 * Int(count) {
        pool.fetch(edit newer, 7, end)
        expect content.has_header(pool.newest(newer), 7, end)
        end += 1
      }
      :pass(count) => for _ in 0..min(Int(count), newer.size) {
        pool.pass(edit newer, edit older)
        middle += 1
      }
      :prepend => {
        pool.prepend(edit older, edit newer)
        middle = start
      }
      :release_older => {
        pool.release(edit older, 7, middle)
        start = middle
      }
      :release_newer => {
        pool.release(edit newer, 7, end)
        end = middle
      }
      :split(pick) => {
        count = Int(pick) % (newer.size + 1)
        pool.release(edit older, 7, middle)
        older = pool.split(edit newer, 7, end, count)
        (start, middle) = (middle, middle + count)
      }
    }

    peak = max(peak, end - start)
    expect pool.positions(older) == run_of(start, middle)
    expect pool.positions(newer) == run_of(middle, end)
    expect pool.slots_in_use() == end - start
    expect pool.links.size == peak

    // No landmark outlasts its chunk.
    expect pool.landmarks.size == run_of(start, end).count(at => at % landmark_spacing == 0)
  }
}

type ShowIndex = Int where 0 <= it <= 2

// Each step fetches a show's next chunk, or releases its chain.
test "chunks of mixed sizes are whole, and take only their own bytes" (
  steps: List<(ShowIndex, Bool)>,
) {
  sizes: List<StoredBytes> = [16, 125, 1001]
  var pool = Pool.new(steps.size, Sizes.of(sizes)), chains = List.filled_by(3, _ => Chain.new())
  var expected = List.filled(3, List<List<u8>>())
  for (show, is_fetch) in steps {
    if is_fetch {
      var chunk = List.filled(sizes[show], u8(0))
      content.fill(edit chunk, show, expected[show].size)
      pool.fetch(edit chains[show], show, expected[show].size)
      expect pool.newest(chains[show]) == chunk
      expected[show].push(chunk)
    } else {
      pool.release(edit chains[show], show, expected[show].size)
      expected[show].clear()
    }

    expect chains.map(chain => chunks_in(pool, chain)) == expected
    expect stored_bytes(pool) == expected.sum(chunks => chunks.sum(chunk => chunk.size))
  }
}
