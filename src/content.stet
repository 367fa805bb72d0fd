// The bytes of the shows. They're made up, but no two chunks are alike, so a chunk that reaches the
// wrong viewer, or the right one at the wrong time, is noticed.
//
// A chunk is one second of a show. It begins with a header, which is the show's index and the
// second, as little-endian 64-bit numbers. The rest is noise that's seeded by the header.
import splitmix

pub const header_bytes = 16

// Whether every one of these bytes is right for that second of the show.
pub spec fn is_chunk(chunk: [u8], show: Size, position: Size) -> Bool {
  opaque
  chunk.size >= header_bytes
    and has_header(chunk, show, position)
    and every at in header_bytes..chunk.size { chunk[at] == noise_byte(show, position, at) }
}

spec fn noise_byte(show: Size, position: Size, at: Size) -> u8 {
  noise(show, position, at - at % 8).le_bytes()[at % 8]
}

// Bytes that are right for one second of one show are wrong for every other.
pub proof fn no_two_are_alike(
  chunk: [u8],
  show: Size,
  position: Size,
  other_show: Size,
  other_position: Size,
) {
  require is_chunk(chunk, show, position), is_chunk(chunk, other_show, other_position)
  claim show == other_show and position == other_position
}

// Fills `chunk` with the start of that second of the show, which may be as little as its header.
pub fn fill(edit chunk: [u8], show: Size, position: Size) {
  require chunk.size >= header_bytes
  claim never panics
  claim is_chunk(chunk, show, position)

  chunk.store_le64(0, u64(show))
  chunk.store_le64(8, u64(position))
  for at in header_bytes..chunk.size by 8 {
    invariant has_header(chunk, show, position)
    invariant every done in header_bytes..min(at, chunk.size) {
      chunk[done] == noise_byte(show, position, done)
    }

    word = noise(show, position, at)
    put_word(edit chunk, at, word)
    prove every done in at..min(at + 8, chunk.size) {
      done - done % 8 == at and done % 8 == done - at
    }
  }
}

// Writes as much of the word as fits.
fn put_word(edit chunk: [u8], at: Size, word: u64) {
  require at < chunk.size
  claim every i in 0..at { chunk[i] == (old chunk)[i] }
  claim every i in at..min(at + 8, chunk.size) { chunk[i] == word.le_bytes()[i - at] }

  if chunk.size - at >= 8 {
    chunk.store_le64(at, word)
  } else {
    chunk[at..].copy_from(word.le_bytes()[..chunk.size - at])
  }
}

pub fn has_header(chunk: [u8], show: Size, position: Size) -> Bool {
  require chunk.size >= header_bytes

  chunk.load_le64(0) == u64(show) and chunk.load_le64(8) == u64(position)
}

fn noise(show: Size, position: Size, at: Size) -> u64 {
  splitmix.mix(splitmix.mix(splitmix.mix(u64(show)) ^ u64(position)) ^ u64(at))
}

test "a shorter chunk is the start of a longer one, and its header names it" {
  var long = [u8(0); 40], short = List.filled(each(header_bytes..40), u8(0))
  fill(edit long, 3, 258)
  fill(edit short, 3, 258)
  expect long.starts_with(short)
  expect short.starts_with([3, 0, 0, 0, 0, 0, 0, 0, 2, 1, 0, 0, 0, 0, 0, 0])
  expect has_header(short, 3, 258) and not has_header(short, 2, 258) and not has_header(short, 3, 2)
}
