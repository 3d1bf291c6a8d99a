// Scans a file in chunks, on all cores.
//
// Whether a line starts at an offset depends only on the byte there and the byte before it. So each
// chunk is read along with the byte before it, and needs nothing else from its neighbors. That's
// also how a CR LF stays one ending when a chunk ends between the two.

import cores
import io
import ./fast
import ./plain { starts_between }

part proofs/chunks

pub type ChunkSize = Size where it >= 1

// A chunk of this size is still in its core's cache when it's scanned.
pub const default_size = 256 << 10

// A batch is the chunks that are scanned side by side. Their offsets are all in memory at once.
const batch_bytes = 16 << 20
const max_batch_chunks = 64

// Passes `visit` the offsets at which lines start in the first `size` bytes of `log`, in order and
// a chunk at a time. Fails with `changed` if the log is shorter than that. The result exists only
// in proofs, and is all that `visit` was given.
pub fn scan<E>(
  log: io.File,
  size: Size,
  chunk_size: ChunkSize,
  lone_cr: Bool,
  visit: fn([Int]) fails E | io.Error,
) -> ProofOnly<List<Int>> fails E | io.Error {
  // If the log holds `text` throughout, these are its bytewise offsets, whatever the chunk size.
  claim every text: List<u8> {
    if succeeds and io.holds(log.name, text) { result == starts_between(text, 0, size, lone_cr) }
  }

  batch_size = chunk_size * (batch_bytes / chunk_size).clamp(1, max_batch_chunks)
  var from: Size = 0
  spec var visited: List<Int> = []
  while from < size {
    // The batches so far have given every offset before `from`, and no other.
    invariant every text: List<u8> {
      if io.holds(log.name, text) { visited == starts_between(text, 0, from, lone_cr) }
    }

    to = min(from + batch_size, size)
    for i, starts in scan_batch(log, from, to, chunk_size, lone_cr) {
      visit(starts)
      spec visited = visited + starts
      spec start = boundary(from, to, chunk_size, i)
      spec end = boundary(from, to, chunk_size, i + 1)
      prove every text: List<u8> {
        if io.holds(log.name, text) { visited == starts_between(text, 0, end, lone_cr) }
      } by {
        starts_join(text, 0, start, end, lone_cr)
      }
    }

    from = to
  }

  proof_only(visited)
}

// Where chunk `i` of `from..to` begins, and the one before it ends.
spec fn boundary(from: Int, to: Int, chunk_size: Int, i: Int) -> Int {
  min(from + i * chunk_size, to)
}

// Returns a list of offsets for each chunk of `from..to`.
fn scan_batch(
  log: io.File,
  from: Size,
  to: Size,
  chunk_size: ChunkSize,
  lone_cr: Bool,
) -> List<List<Int>> {
  require from < to
  claim never uses files except [files.read]
  claim if succeeds { boundary(from, to, chunk_size, result.size) == to }
  claim every text: List<u8> {
    if succeeds and io.holds(log.name, text) {
      every i in 0..result.size {
        result[i] == starts_between(
          text,
          boundary(from, to, chunk_size, i),
          boundary(from, to, chunk_size, i + 1),
          lone_cr,
        )
      }
    }
  }

  chunk_starts = List.filled_by((to - from).ceil_div(chunk_size), i => from + i * chunk_size)
  cores.map(chunk_starts, at => scan_chunk(log, at, min(at + chunk_size, to), lone_cr))
}

// Returns the offsets in `from..to` at which a line starts.
fn scan_chunk(log: io.File, from: Size, to: Size, lone_cr: Bool) -> List<Int> {
  require from < to
  claim every text: List<u8> {
    if succeeds and io.holds(log.name, text) { result == starts_between(text, from, to, lone_cr) }
  }

  window_start = max(from - 1, 0)
  window = log.read_exact(window_start, to - window_start) else fail log.error(:changed)
  starts = fast.line_starts(window, lone_cr)
  if from == 0 { return starts }

  // The window's first byte seems to start a line, but it belongs to the chunk before.
  own_starts = starts[1..].map(start => window_start + start)
  proof starts_join(window, 0, 1, window.size, lone_cr)
  prove every text: List<u8> {
    if appears_at(text, window, window_start) {
      own_starts == starts_between(text, from, to, lone_cr)
    }
  } by {
    window_has_same_starts(text, window, window_start, window.size, lone_cr)
  }

  own_starts
}
