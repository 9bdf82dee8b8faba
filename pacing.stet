// Decides whether a loop runs all at once, or in pieces on several threads.
//
// Each pace is a type, so a call that's promised not to allocate contains no code for threads.

import parallel

// A piece's size is in floats, and is even so that no pair is cut.
pub type PieceSize = Size where it > 0 and it % 2 == 0

pub trait Pace {
  const may_use_threads: Bool
  piece_size(self) -> PieceSize { 1 << 15 }
}

pub data AtOnce {}
pub data Threaded {}

pub AtOnce is Pace { may_use_threads = false }
pub Threaded is Pace { may_use_threads = true }

// With three pieces or fewer, waking the threads takes longer than they save.
pub inline fn Pace.uses_threads(self, line_size: Size) -> Bool {
  Self.may_use_threads and line_size > 3 * @piece_size()
}

// Calls `fill_piece` with each piece of the line, and the index at which that begins.
pub inline fn Pace.fill<T>(self, edit line: [T], fill_piece: pure fn(Int, edit [T])) {
  if Self.may_use_threads {
    if @uses_threads(line.size) { return line.parallel_chunks(@piece_size(), fill_piece) }
  }

  fill_piece(0, edit line)
}

// Whether `is_right` holds for each piece of the line, and the index at which that begins.
pub inline fn Pace.all<T>(self, line: [T], is_right: pure fn(Int, [T]) -> Bool) -> Bool {
  if Self.may_use_threads {
    if @uses_threads(line.size) {
      size = @piece_size()
      verdicts = parallel.filled_by(
        line.size.ceil_div(size),
        k => is_right(k * size, line.chunk_up_to(k, size)),
      )
      return not verdicts.has(false)
    }
  }

  is_right(0, line)
}
