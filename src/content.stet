// The bytes of the shows. They're made up, but no two chunks are alike, so a chunk that reaches the
// wrong viewer, or the right one at the wrong time, is noticed.
//
// A chunk is one second of a show. It begins with a header, which is the show's index and the
// second, as little-endian 64-bit numbers. The rest is noise that's seeded by the header.
import splitmix

pub const header_bytes = 16

// Fills `chunk` with the start of that second of the show, which may be as little as its header.
pub fn fill(edit chunk: [u8], show: Size, position: Size) {
  require chunk.size >= header_bytes

  chunk.store_le64(0, u64(show))
  chunk.store_le64(8, u64(position))
  for at in header_bytes..chunk.size by 8 {
    word = noise(show, position, at)
    if chunk.size - at >= 8 {
      chunk.store_le64(at, word)
    } else {
      chunk[at..].copy_from(word.le_bytes()[..chunk.size - at])
    }
  }
}

pub fn has_header(chunk: [u8], show: Size, position: Size) -> Bool {
  require chunk.size >= header_bytes

  chunk.load_le64(0) == u64(show) and chunk.load_le64(8) == u64(position)
}

fn noise(show: Size, position: Size, at: Size) -> u64 {
  splitmix.mix(splitmix.mix(splitmix.mix(u64(show)) ^ u64(position)) ^ u64(at))
}

test "a shorter chunk is the start of a longer one, and its header names it" {
  var long = [u8(0); 40], short = List.filled(each(header_bytes..40), u8(0))
  fill(edit long, 3, 258)
  fill(edit short, 3, 258)
  expect long.starts_with(short)
  expect short.starts_with([3, 0, 0, 0, 0, 0, 0, 0, 2, 1, 0, 0, 0, 0, 0, 0])
  expect has_header(short, 3, 258) and not has_header(short, 2, 258) and not has_header(short, 3, 2)
}
